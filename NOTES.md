# Notes

## Open questions
None.

## Rules that must always hold
1. A round trip never changes, drops or reorders an energy or a count.
2. With counts alone, each energy is exactly the offset plus the step times its position, from zero.
3. CSV is written back as Y-only just when its energies are evenly spaced.
4. A file is refused if a required keyword is missing or out of order.
5. A file is refused if its declared point count disagrees with its data.
6. An optional line never stands in for another keyword. Optional lines come through untouched and
   in order, and checksums don't come through.
7. A refused file produces no output, and `--out` never overwrites the input's file, whether that's
   named or given with `<`.
8. A file that states both eV and keV for its energies is never converted.
9. Whatever the program writes, it accepts back, with every energy and count.

## Other rules
- A user-defined `##NAME` isn't `#NAME`, and a name starts right after its `#`.
- The blanks inside a keyword count, so `TIME  ZONE` with two spaces isn't `TIME ZONE`.
- A name has one unit at most, so `#OFFSET eV -x` is the optional keyword OFFSET EV.
- Only the letters A to Z make up a word, so `µeV` states eV, and `energykeV` states no unit.
- Mixed units are the reason for a refusal only if the file has no other fault.
- A CSV's column names aren't carried along, so a unit that's stated only there is lost.
- CHOFFSET is carried along untouched, even when OFFSET is corrected.
- Only the required keywords' order among themselves counts. Others may come between them.
- A CSV with no header is refused for its missing keywords, and no date, owner or units are made up.
  With `--required ''` it's converted, and gets just the keywords that its data can't be read without.
- Added keywords aren't reported, and with fewer than two points a missing XPERCHAN becomes 1.
- In a CSV, the SPECTRUM and ENDOFDATA rows may be left out, even if they're required, and the last
  of each is the one that's kept. A required one has to be in order both where its row is and at the
  end of the header, where it will be written.
- A keyword may be repeated, as a long TITLE is, but not NPOINTS, NCOLUMNS, DATATYPE, XPERCHAN or OFFSET.
- The point count is checked whenever NPOINTS is there. Rows that are added to a CSV or removed from
  it need a new NPOINTS.
- NCOLUMNS must be a whole number of 1 or more. It sets the points on each line that's written, and
  isn't checked against the lines that are read. It becomes 1 when counts alone turn into pairs.
- Data is separated by commas or spaces. An empty field is refused, and so is a pair that spans lines.
- Only blank lines and a checksum (CHECKSUM or CRC32C) may follow ENDOFDATA.
- A number's exponent must be within ±999. NaN and infinities are refused.
- Counts, and the energies of pairs, keep their spelling. Rebuilt energies are plain decimals with as
  many places as the offset or the step has.
- Fewer than three points are evenly spaced, and so are falling or identical energies with equal gaps.
- A CSV's `energy,count` row may be left out, and its names need only start with those words.
- An EMSA/MAS file may end its lines with CR LF, LF or CR, and is written with CR LF. A CSV may use
  CR LF or LF, and is written with LF. Blank lines and a byte-order mark are dropped.
- A header line's indent is dropped in an EMSA/MAS file, and refused in a CSV.
- Header text keeps its bytes, whether it's UTF-8 or an 8-bit encoding. UTF-16 is refused, as a
  missing keyword or a bad number.
- `--out` replaces an existing file. That can be the input's if standard input doesn't show where
  it's from: a pipe, a file that's partly read already, or one that's opened with `<>`.
