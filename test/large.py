#!/usr/bin/env python3
# Converts a spectrum far larger than any detector's, and checks it with Python's own CSV reader
# and decimal arithmetic.
import csv
import io
import os
import subprocess
from decimal import Decimal

POINTS = 200_000
OFFSET, STEP = "-4.7512E+02", "0.0100001"


def convert(command, text, *options):
    done = subprocess.run(
        [os.environ["PROGRAM"], command, "--required", "NPOINTS", *options],
        input=text.encode(), capture_output=True, check=True, timeout=120)
    return done.stdout.decode()


def points_in(sheet):
    rows = list(csv.reader(io.StringIO(sheet)))
    assert all(len(row) == 2 for row in rows)
    return [(Decimal(energy), count) for energy, count in rows[rows.index(["energy", "count"]) + 1:]]


counts = [f"{position * 7919 % 100003}." for position in range(POINTS)]
lines = [f"#NPOINTS: {POINTS}", "#DATATYPE: Y", f"#XPERCHAN: {STEP}", f"#OFFSET: {OFFSET}",
         "#SPECTRUM:", *(count + "," for count in counts), "#ENDOFDATA:"]
original = "".join(line + "\r\n" for line in lines)

sheet = convert("to-csv", original)
expected = [(Decimal(OFFSET) + Decimal(STEP) * position, count) for position, count in enumerate(counts)]
assert points_in(sheet) == expected
assert convert("from-csv", sheet) == original

# One more digit on the very last energy makes the whole spectrum uneven.
start, _, last_count = sheet.rpartition(",")
uneven = f"{start}1,{last_count}"
pairs = convert("from-csv", uneven)
assert "#DATATYPE: XY\r\n" in pairs
assert points_in(convert("to-csv", pairs)) == points_in(uneven)

# Cropped to two columns, the points get their header back from the original, in either layout.
with open("original.msa", "w", newline="") as file:
    file.write(original)
for whole, datatype in (sheet, "Y"), (uneven, "XY"):
    cropped = "energy,count\n" + "".join(whole.splitlines(keepends=True)[-(POINTS - 10):])
    restored = convert("from-csv", cropped, "--header", "original.msa", "--set", "TITLE=cropped")
    assert restored.splitlines()[:9] == [
        "#FORMAT      : EMSA/MAS Spectral Data File", "#VERSION     : 1.0", "#TITLE       : cropped",
        f"#NPOINTS: {POINTS - 10}", "#NCOLUMNS    : 1", f"#DATATYPE: {datatype}",
        f"#XPERCHAN: {STEP}", f"#OFFSET: {expected[10][0]}", "#SPECTRUM:"]
    assert points_in(convert("to-csv", restored)) == points_in(whole)[10:]

# In the other unit, every energy is the same quantity in its shortest form, and reads back.
for file in original, pairs:
    points = points_in(convert("to-csv", file))
    for own, unit, power in ("eV", "keV", -3), ("keV", "eV", 3):
        rescaled = convert("to-csv", f"#XUNITS: {own}\r\n{file}", "--unit", unit)
        assert rescaled.startswith(f"#XUNITS,: {unit}\n")
        assert rescaled.splitlines()[-POINTS - 1:] == [f"energy ({unit}),count"] + [
            f"{energy.scaleb(power).normalize():f},{count}" for energy, count in points]
        assert ("#DATATYPE: Y\r\n" in convert("from-csv", rescaled)) == (file is original)
