# Notes

## Rules that must always hold
1. A round trip never changes, drops or reorders an energy or a count. What `from-csv` writes has
   exactly the CSV's energies and counts, never a borrowed file's. With `--unit`, every energy is
   exactly the same quantity as in the file, and every count keeps its spelling and its place.
2. With counts alone, each energy is exactly the offset plus the step times its position, from zero.
3. CSV is written back as Y-only just when its energies are evenly spaced.
4. A file is refused if a required keyword is missing or out of order, after any settings and
   additions.
5. A file is refused if its declared point count disagrees with its own data.
6. No header line is lost or taken for another. An optional line never stands in for another
   keyword, and `--set` never drops a line whose name differs from that of the line it keeps, apart
   from case and blanks. A line whose keyword isn't set, corrected or converted comes through byte
   for byte and in order, except that checksums don't come through.
7. A refused file produces no output, and `--out` never overwrites the input's file, whether that's
   named or given with `<`, nor the file that `--header` names. This stops where the system doesn't
   show which file is being read: at a pipe, for either file, and at a standard input that's partly
   read already or is opened with `<>`.
8. Energy units are never mixed up.
   - A file that states both eV and keV for its energies, after any settings, is never converted.
     Nor is one that states either, and has a unit on OFFSET or XPERCHAN that states neither.
   - `--unit` never changes the unit of an OFFSET or XPERCHAN value that has a digit without
     rescaling it.
   - A CSV that `--unit` rescaled, and that keeps its row of names, is never written under a header
     that states the other unit.
9. Whatever the program writes, it accepts back with the same required list, with every energy and
   count.

## Other rules
### Keywords
- A user-defined `##NAME` isn't `#NAME`, and a name starts right after its `#`.
- The blanks inside a keyword count, so `TIME  ZONE` with two spaces isn't `TIME ZONE`.
- Only the required keywords' order among themselves counts. Others may come between them.
- A keyword may be repeated, as a long TITLE is, but not NPOINTS, NCOLUMNS, DATATYPE, XPERCHAN or OFFSET.
- NCOLUMNS must be a whole number of 1 or more. It sets the points on each line that's written, and
  isn't checked against the lines that are read. It becomes 1 when counts alone turn into pairs.

### Reading and writing files
- An EMSA/MAS file may end its lines with CR LF, LF or CR, and is written with CR LF. A CSV may use
  CR LF or LF, and is written with LF. Blank lines and a byte-order mark are dropped.
- A header line's indent is dropped in an EMSA/MAS file, borrowed or not, and refused in a CSV. A
  SPECTRUM or ENDOFDATA line with no colon is given one.
- Data is separated by commas or spaces. An empty field is refused, and so is a pair that spans lines.
- Only blank lines and a checksum (CHECKSUM or CRC32C) may follow ENDOFDATA.
- Any row that starts with `#` is a header row of the CSV's own, even a checksum or SPECTRUM.
- In a CSV, the SPECTRUM and ENDOFDATA rows may be left out, even if they're required, and the last
  of each is the one that's kept. A required one has to be in order both where its row is and at the
  end of the header, where it will be written.
- Blanks around a column's name don't count.
- The output has the encoding of the file that its header is from: the borrowed one, or a CSV with
  header rows. With neither, it's UTF-8. A setting that isn't UTF-8 itself is always exit 1.

### Numbers
- A number's exponent must be within ±999. NaN and infinities are refused.
- Counts, and the energies of pairs, keep their spelling. Rebuilt energies are plain decimals with as
  many places as the offset or the step has.
- Fewer than three points are evenly spaced, and so are falling energies with equal gaps.
- A corrected XPERCHAN has as many places as the energy that has the most, for pairs too.

### Lines that are added or set
- With `--required ''` and no `--header` or `--set`, a CSV with no header gets just the keywords that
  its data can't be read without.
- If a CSV with header rows lacks a DATATYPE, XPERCHAN or OFFSET that its data needs and that isn't
  required, the line is added last, after any settings.
- With fewer than two points a missing XPERCHAN becomes 1, and with none a missing OFFSET becomes 0.
- A missing FORMAT or VERSION that's also set is placed as an addition, and has the set value.
- A setting's VALUE is written as it's given, even if it's empty or has blanks around it. Its KEYWORD
  can't have a comma, since one in `--required` can't.
- When `--set` compares names, it ignores every blank, even inside a unit, and the case of just the
  letters A to Z. A dash counts, so `#BEAMKV kV` isn't `#BEAMKV -kV`, and `#TITLE -` isn't `#TITLE`.

### Units
- Mixed units are the reason for a refusal only if the file has no other fault.
- A borrowed file is checked before the settings, so `--set` can't put its own mixed units right.
- For `--unit`, any XUNITS line may state the file's unit, and each one that does is changed. A unit
  on OFFSET or XPERCHAN alone isn't enough. A file's other faults are reported first.
