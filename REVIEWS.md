# Reviews

## 2027-01-06, at a604be2
**No bug found.** The gaps below follow the rules as they're written, and are for the owner to decide.

### What was tried, on the built program
- 3,000 generated files against an exact model: both layouts, 0 to 9 points, odd spellings of numbers,
  every line ending, and UTF-8 or arbitrary bytes in the header. Each went there and back, through
  `--unit`, and through `--header` with `--set`. All agreed.
- 12,000 damaged files. None caused a panic, none that was refused gave output, and all that was
  written was accepted back.
- A file given twice over, each format given as the other, decimal commas, lookalike keywords and
  units, and `--required` in unusual orders.
- `--out` on the input and on the borrowed file, through links and /dev/stdin, and full, closed or
  missing outputs.
- A million points (also on one line), 100,000 header lines, a number of 100,000 digits and a step of
  `1e-999`. None took much over a second.

### Gaps for the owner to decide, worst first
Each was seen with exit 0, and with nothing on standard error unless it says so. The files are those
in samples/, with the lines shown put in.

1. **`--unit` can leave energies in another unit than the one asked for.** With `#XUNITS: µeV` in
   pairs.msa, `--unit eV` gives `8020.0`, where 0.00802 eV is right, and `--unit keV` gives `8.02` in
   `µkeV`. `kilo-eV` and `k eV` are read as eV too. `meV` is refused. Should these be?
2. **`--unit` relabels an OFFSET or XPERCHAN that it doesn't rescale.** In pairs.msa,
   `#OFFSET -eV: 8020,0` becomes `#OFFSET -keV: 8020,0` with `--unit keV`. That's 1000 times too
   large, and from-csv keeps it. `8.02D+03` and `about 10` go the same way. The points are right.
   Refuse the file?
3. **A CSV from `--unit` takes back the old unit with `--header`.**
   `to-csv counts.msa --unit keV | grep -v '^#' | from-csv --header counts.msa` writes a spectrum that
   starts at 0.5318 eV, not 531.8 eV, since `energy,count` states no unit. Standard error reports
   only that OFFSET and XPERCHAN were changed. Both steps are jobs that README.md shows.
4. **Anything after a dash is a unit, so a line can be taken for another keyword.**
   - With `#OFFSET-VOLTAGE: 5` in place of counts.msa's OFFSET, the energies start at 5.0, and the
     file isn't refused for a missing OFFSET.
   - `--set TIME=10:00` deletes a `#TIME-ZONE` line after TIME, and `--set '##ALPHA=9'` deletes
     `##ALPHA-2` after `##ALPHA-1`. Any conversion drops `#CHECKSUM-TYPE`.
5. **Units other than eV and keV aren't compared.** With `#XPERCHAN -meV: 100` in counts.msa, the
   energies are 531.8, 631.8, … eV, not 531.8, 531.9, …. A unit on XUNITS's own name isn't looked at
   either, so `--unit keV` turns `#XUNITS -eV: eV` into `#XUNITS -eV: keV`.
6. **Some swapped columns pass.** `Counts/eV,Loss (eV)` with `--header counts.msa` writes the counts
   as energies. Only the corrections to the header are reported.
7. **A CSV that's cut short can pass.** counts.csv less its last three bytes gives a last count of
   503, not 5034. With `--header`, an empty CSV, as from a step that failed, gives a spectrum of no
   points, and only the new NPOINTS is reported.
8. **`--out` can replace the input** in `cat a | emsa to-csv -o a`, in `emsa to-csv -o a <> a`, and in
   `{ read x; emsa to-csv -o a; } < a`, where `a` has a line before the spectrum.
9. **Header values can go stale.** Add 1000 to each energy in pairs.msa's CSV, and from-csv keeps
   `#OFFSET: 8020` over pairs that start at 9020.0, though README.md says that a header that doesn't
   suit the energies is corrected. CHOFFSET also stays as it was when OFFSET is corrected.
10. **A unit that only a column's name states is lost.** counts.csv with `#XUNITS,: Energy` and the
    names `keV,count` gives a file that has no energy unit anywhere.
