# Notes

## Open questions
- **May a round trip change the layout?** SPEC.md asks for Y-only whenever the energies are evenly
  spaced, and also for every value to be preserved. A file of evenly spaced pairs can't have both:
  its DATATYPE has to become Y, and an OFFSET or XPERCHAN that disagrees with the pairs has to be
  corrected, or the energies would change. The energies win, and each header value that changes is
  reported on standard error.
- **Is "leaving out checksums" about scope, or about the output?** It's taken as both: a checksum is
  neither verified nor carried along, since it would be wrong for the rewritten file.

## Rules that must always hold
1. A round trip never changes, drops or reorders an energy or a count.
2. With counts alone, each energy is exactly the offset plus the step times its position, from zero.
3. CSV is written back as Y-only just when its energies are evenly spaced.
4. A file is refused if a required keyword is missing or out of order.
5. A file is refused if its declared point count disagrees with its data.
6. Optional keywords come through untouched and in order, and checksums don't come through.
7. A refused file produces no output, and the input is never overwritten.
