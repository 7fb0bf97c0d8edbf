# Reviews

## 2027-01-06, at a604be2
**No bug found.** The gaps below follow the rules as they're written, and are for the owner to decide.

### What was tried, on the built program
- 3,000 generated files against an exact model: both layouts, 0 to 9 points, odd spellings of numbers,
  every line ending, and UTF-8 or arbitrary bytes in the header. Each went there and back, through
  `--unit`, and through `--header` with `--set`. All agreed.
- 12,000 damaged files. None caused a panic, none that was refused gave output, and all that was
  written was accepted back.
- A file given twice over, each format given as the other, decimal commas, lookalike keywords and
  units, and `--required` in unusual orders.
- `--out` on the input and on the borrowed file, through links and /dev/stdin, and full, closed or
  missing outputs.
- A million points (also on one line), 100,000 header lines, a number of 100,000 digits and a step of
  `1e-999`. None took much over a second.

### Gaps for the owner to decide, worst first
Each was seen with exit 0, and with nothing on standard error unless it says so. The files are those
in samples/, with the lines shown put in.

1. **`--unit` can leave energies in another unit than the one asked for.** With `#XUNITS: µeV` in
   pairs.msa, `--unit eV` gives `8020.0`, where 0.00802 eV is right, and `--unit keV` gives `8.02` in
   `µkeV`. `kilo-eV` and `k eV` are read as eV too. `meV` is refused. Should these be?
2. **`--unit` relabels an OFFSET or XPERCHAN that it doesn't rescale.** In pairs.msa,
   `#OFFSET -eV: 8020,0` becomes `#OFFSET -keV: 8020,0` with `--unit keV`. That's 1000 times too
   large, and from-csv keeps it. `8.02D+03` and `about 10` go the same way. The points are right.
   Refuse the file?
3. **A CSV from `--unit` takes back the old unit with `--header`.**
   `to-csv counts.msa --unit keV | grep -v '^#' | from-csv --header counts.msa` writes a spectrum that
   starts at 0.5318 eV, not 531.8 eV, since `energy,count` states no unit. Standard error reports
   only that OFFSET and XPERCHAN were changed. Both steps are jobs that README.md shows.
4. **Anything after a dash is a unit, so a line can be taken for another keyword.**
   - With `#OFFSET-VOLTAGE: 5` in place of counts.msa's OFFSET, the energies start at 5.0, and the
     file isn't refused for a missing OFFSET.
   - `--set TIME=10:00` deletes a `#TIME-ZONE` line after TIME, and `--set '##ALPHA=9'` deletes
     `##ALPHA-2` after `##ALPHA-1`. Any conversion drops `#CHECKSUM-TYPE`.
5. **Units other than eV and keV aren't compared.** With `#XPERCHAN -meV: 100` in counts.msa, the
   energies are 531.8, 631.8, … eV, not 531.8, 531.9, …. A unit on XUNITS's own name isn't looked at
   either, so `--unit keV` turns `#XUNITS -eV: eV` into `#XUNITS -eV: keV`.
6. **Some swapped columns pass.** `Counts/eV,Loss (eV)` with `--header counts.msa` writes the counts
   as energies. Only the corrections to the header are reported.
7. **A CSV that's cut short can pass.** counts.csv less its last three bytes gives a last count of
   503, not 5034. With `--header`, an empty CSV, as from a step that failed, gives a spectrum of no
   points, and only the new NPOINTS is reported.
8. **`--out` can replace the input** in `cat a | emsa to-csv -o a`, in `emsa to-csv -o a <> a`, and in
   `{ read x; emsa to-csv -o a; } < a`, where `a` has a line before the spectrum.
9. **Header values can go stale.** Add 1000 to each energy in pairs.msa's CSV, and from-csv keeps
   `#OFFSET: 8020` over pairs that start at 9020.0, though README.md says that a header that doesn't
   suit the energies is corrected. CHOFFSET also stays as it was when OFFSET is corrected.
10. **A unit that only a column's name states is lost.** counts.csv with `#XUNITS,: Energy` and the
    names `keV,count` gives a file that has no energy unit anywhere.

## 2027-01-06, at 80d847f
**No bug found.** This review looked where the one above didn't. Its ten gaps are still open.

### What was tried, on the built program
- 2,000 generated mixes of a borrowed header, settings and a required list, against a model of where
  added lines go and of what's then accepted. All agreed.
- `--out` with 120 interrupts and kills, four runs at once and a limit on file size. The output was
  always the old file or a whole new one, and nothing was left beside it.
- An input that's replaced or rewritten while it's read, and counts.msa cut at every byte. Each run
  gave a whole spectrum or failed.
- Pipes and named pipes that stall for 70 s, pipes that don't block, a terminal and a socket.
- Odd, very long and non-UTF-8 file names, `..` after a link, and dangling or looping links.
- CSVs in other tools' styles (semicolons, tabs, an index column, a row of units, UTF-16, long
  floats), malformed numbers, and headers with Shift-JIS, control characters or a second SPECTRUM.
- Five million points (under 3 s and about 2 GB), and 4,096 points with a step of 5,000 digits.

### More gaps for the owner to decide, worst first
As above, each was seen with exit 0, and with nothing on standard error unless it says so.

11. **A second `--required` silently cancels the first.** `to-csv counts.msa -r SIGNALTYPE -r TITLE`
    converts a file that has no SIGNALTYPE, which `-r SIGNALTYPE,TITLE` refuses. Since `--set` adds
    up, a user may expect this to. The last `--unit`, `--header` or `--out` wins too. Make it exit 2?
12. **`--unit` can leave the CSV's own labels wrong by 1000.** With `--unit keV` on counts.msa,
    `#XLABEL: Energy (eV)` stays over energies in keV, and would mislabel a plot.
    `#XUNITS: 10 eV/channel` becomes `10 keV/channel`. Both follow the ticket. Warn of them?
13. **Column names that are numbers become a point.** With `0,1` as the row of names, as a tool may
    write for unnamed columns, `from-csv --header counts.msa` adds a count of 1 at 0 eV. Only the
    corrections to the header are reported. Likewise a single column of counts with decimal commas
    (`12,5`, then `1031,0`) is read as energies of 12 and 1031, with counts of 5 and 0.
14. **`--out` can replace a borrowed file that comes through a pipe.**
    `from-csv net.csv --header <(cat a) -o a` loses the spectrum in `a`, and reports only the
    corrections. As in gap 8, the program can't tell. But README.md and NOTES.md give that limit only
    for the input, and rule 7 says that the borrowed file is never overwritten.
15. **A unit in OFFSET's value isn't compared.** pairs.msa with `#OFFSET: 8.02 keV` converts under
    `#XUNITS: eV`, since a value isn't one of the four places. The points are right.
16. **A step of zero passes.** With `#XPERCHAN: 0` in counts.msa, as from a detector that wasn't
    calibrated, all six counts are put at 531.8 eV.
