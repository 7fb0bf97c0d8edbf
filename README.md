# emsa

An electron microscope can record a spectrum, which is a count of signals at each energy, and save it
as an EMSA/MAS text file. `emsa` is a command that turns such a file into CSV, so that you can open it
in a spreadsheet or an analysis tool, and turns the CSV back again. It never rounds a number.

An EMSA/MAS file starts with a header, whose lines each have a keyword and a value. Then come either
pairs of an energy and a count, or counts alone, which are called Y-only data. For counts alone,
`emsa` works out each energy from the header's OFFSET, which is the first energy, and its XPERCHAN,
which is the step from one energy to the next.

This page shows the main job first, and then two others. After those come
[what's proved and what's only tested](#whats-proved-and-whats-only-tested), the [limits](#limits)
and the [exact rules](#the-exact-rules).

## Converting a file to CSV and back
Run these commands in the project's folder. The first one builds the program.

    stet release -o out/emsa

Convert one of the samples to CSV, and look at its points:

    $ out/emsa to-csv samples/counts.msa -o /tmp/counts.csv
    $ tail -n 7 /tmp/counts.csv
    energy,count
    531.8,4066.
    531.9,3996.
    532.0,5015.
    532.1,7809.
    532.2,6694.
    532.3,5034.

The header travels in the rows above those, which start with `#`. Now convert the CSV back, and check
that you have the file that you started with:

    $ out/emsa from-csv /tmp/counts.csv -o /tmp/counts.msa
    $ cmp /tmp/counts.msa samples/counts.msa && echo same
    same

A CSV is written back as counts alone if its energies are evenly spaced, and otherwise as pairs. You
can edit its points first, but if you add or remove some, change its NPOINTS row to match.

If you name no file, `emsa` reads standard input. Without `-o` or `--out`, it prints its result. With
that option, it saves the result in place of any file of that name, unless it can see that this is a
file that it's reading.

A file is refused, with a reason and no output, if it's malformed, if a
[required keyword](#required-keywords) is missing or out of order, if its NPOINTS isn't the number of
its points, or if its energy units disagree. The exit code is then 1. It's 2 for a wrong command line
or an unreadable file, and 3 if the output can't be written.

## Giving the energies in eV or keV
To plot spectra together, give them all the same unit with `to-csv --unit eV` or `--unit keV`:

    $ out/emsa to-csv samples/counts.msa --unit keV
    ...
    #XUNITS      ,: keV
    #YUNITS      ,: counts
    #DATATYPE    ,: Y
    #XPERCHAN    ,: 0.0001
    #OFFSET      ,: 0.5318
    ...
    energy (keV),count
    0.5318,4066.
    0.5319,3996.
    ...

## Giving a processed CSV its header back
Say that another tool has cropped samples/counts.msa, subtracted its background and saved just two
columns, as [samples/net.csv](samples/net.csv):

    eV,Net
    531.9,12.5
    532.0,1031.0
    532.1,3825.5
    532.2,2710.0

Borrow the original's header, and give it a new title:

    $ out/emsa from-csv samples/net.csv --header samples/counts.msa \
        --set 'TITLE=Nickel oxide, net' -o /tmp/net.msa
    emsa: samples/net.csv: changed #NPOINTS from "6." to "4" to suit the data
    emsa: samples/net.csv: changed #OFFSET from "531.8" to "531.9" to suit the data
    $ cat /tmp/net.msa
    #FORMAT      : EMSA/MAS Spectral Data File
    #VERSION     : 1.0
    #TITLE       : Nickel oxide, net
    #DATE        : 06-JAN-2027
    #TIME        : 09:30
    #OWNER       : Microscopy Lab
    #NPOINTS     : 4
    #NCOLUMNS    : 4.
    #XUNITS      : eV
    #YUNITS      : counts
    #DATATYPE    : Y
    #XPERCHAN    : 0.1
    #OFFSET      : 531.9
    #BEAMKV   -kV: 120.0
    ##STAGE      : holder "B"
    #SPECTRUM    : Spectral Data Starts Here
    12.5, 1031.0, 3825.5, 2710.0,
    #ENDOFDATA   :

With no file to borrow from, set the six keywords that the points can't tell:

    out/emsa from-csv samples/net.csv --set TITLE=NiO --set DATE=06-JAN-2027 --set TIME=09:30 \
      --set OWNER=lab --set XUNITS=eV --set YUNITS=counts

## What's proved and what's only tested
The Stet compiler proves the rules below for every input that they cover, where a test tries only some.

Without `--header`, `--set` or `--unit`, these are proved for every UTF-8 file, which includes plain
ASCII, and for every list of required keywords:
- **A round trip keeps every point.** Starting from either format, what's written is accepted back.
  It has the same points in the same order, with each energy's exact value and each count's spelling.
- **A round trip keeps the header lines,** byte for byte and in order. But DATATYPE, OFFSET, XPERCHAN
  and NCOLUMNS may be corrected or added, and checksums are dropped.
- **Counts alone get the right energies.** Each is exactly the header's OFFSET plus its XPERCHAN
  times that count's position, as those numbers are written.
- **CSV is written as Y-only just when all its gaps are equal.** DATATYPE is then Y, and the OFFSET
  and XPERCHAN that are written give back every energy. Otherwise DATATYPE is XY.
- **A file is accepted just when it should be:** it's well formed, it has the required keywords in
  order, any NPOINTS agrees with its data, and its energy units aren't mixed.
- **No line stands in for another keyword.** A line has a keyword only if its name is that keyword,
  followed by nothing but blanks and a unit. Anything after a dash counts as a unit.

With `--header` or `--set`, these are proved for every UTF-8 CSV and borrowed file, and for every
list and setting:
- **What's written has exactly the CSV's energies and counts,** and is accepted back with the same
  required list.
- **Header lines come through byte for byte and in order,** and none is added. The exceptions are
  checksums, the keywords that you set, and DATATYPE, OFFSET, XPERCHAN and NCOLUMNS. If the CSV has no
  header rows, NPOINTS may change too, and a missing NPOINTS, FORMAT or VERSION may be added.
- **A setting never drops a line whose name differs from that of the line it keeps,** apart from case
  and blanks. Every name in the header but a checksum's is still there in what's written.
- **The header's energy units aren't mixed** after the settings, counting the column's name.
- A file can be borrowed from just when `to-csv --required ''` accepts it, and never for a CSV that
  has header rows.

With `--unit`, these are proved for every UTF-8 file, both units and every list:
- **Every energy is exactly the same quantity as in the file,** going by XUNITS before and after. The
  CSV's XUNITS states the unit that you asked for.
- **Every count keeps its spelling and its place.**
- **An OFFSET or XPERCHAN value that has a digit never changes its unit without being rescaled.** It's
  exactly the same quantity too, going by XUNITS.
- **A rescaled CSV that keeps its row of names is never written under a header that states the other
  unit.** That row states the new unit, and whatever options `from-csv` has, the header that it writes
  agrees with the row.
- A file is accepted just when it would be without the option, and its XUNITS states eV or keV, only
  ever by a word that's the whole value or alone in brackets. If it's in the unit already, the output
  is the same as without the option. If not, any OFFSET or XPERCHAN with a digit has to be a number.
- The CSV is accepted back with the same list. Its header lines keep their keywords and their order,
  and all but XUNITS, OFFSET and XPERCHAN come through byte for byte. That those three keep their
  keywords is checked on every call.

These are proved of the command, whatever its input:
- The output is saved or printed only after the whole conversion has succeeded.
- `--out` is written only after the system has said that it isn't the input's file or the borrowed
  file. No other code writes a file. The input's file is known if it's named or given with `<`, and
  the borrowed file is known by the name that you give.

These proofs say nothing of a run that stops with a panic or runs out of memory. They judge the code
by this project's own account of the formats, which hasn't been compared with the EMSA/MAS standard
or with an instrument's files. That account is in src/numeral.stet, src/header_text.stet,
src/unit_text.stet, src/emsa_text.stet and src/sheet_text.stet, and the round trip is in
src/round_trip.stet.

The rest is only tested, on the samples, on generated and damaged files, and on 200,000 points:
- Files in an 8-bit encoding. They go through the same readers and writers, but decoding and
  encoding them isn't proved.
- The standard list of keywords, reading `--required` and the rest of the command line, and passing
  the input and the converted bytes along unchanged.
- The rest of `--header` and `--set`: which settings are allowed, that a good CSV is accepted, the
  values that are set or filled in, OFFSET and XPERCHAN for pairs, and where added lines go.
- The rest of `--unit`: that numbers are as short as can be, the exact row of names, and that the text
  around a unit's word stays, as does an OFFSET or XPERCHAN value with no digit.
- Which reason is given for a refusal, the reports of corrected values, and the exit codes.
- The text on the SPECTRUM and ENDOFDATA lines, how many points go on a line, and leaving a header
  value alone when it's already right.
- Saving the output all or nothing, and recognizing the input or the borrowed file under another name.

## Limits
Unless it says otherwise, none of these stops a conversion or gets a warning.

### Files and options
- **`--out` can replace the input or the borrowed file if it comes through a pipe,** as in
  `cat a | emsa to-csv -o a` or `emsa from-csv net.csv --header <(cat a) -o a`. It can also replace a
  standard input that's opened with `<>`, or is partly read already.
- If `--required`, `--unit`, `--header` or `--out` is given twice, the last one wins.
- A file in UTF-16 is refused, but the reason doesn't name the encoding. It speaks of a missing keyword
  or a bad number.
- Checksums are neither verified nor carried along.

### Points
- Even spacing has **a tolerance of zero,** since any more would change an energy. So 0.1, 0.2,
  0.30000000000000004 is written as pairs.
- A step of zero passes, and puts every count at the same energy. Identical energies in a CSV are
  evenly spaced too.
- **Swapped columns can go unnoticed,** as with the names `counts per eV,E` or with no row of names.
  The counts are then read as energies.
- A CSV needn't end with a line break, so a cut inside its last count can't be seen. If only 503 is
  left of 5034, the count is 503.
- With `--header`, an empty CSV gives a file of no points, and column names such as `0,1` become a
  point. Only the corrections to the header are reported.

### Header lines
- A CSV with its own header rows that's written as pairs keeps its OFFSET and XPERCHAN, even if
  they're stale.
- CHOFFSET is never corrected or rescaled, even when OFFSET is.
- A dash always starts a unit, so `##ALPHA-1` is the keyword `##ALPHA`. `#OFFSET-VOLTAGE` is taken for
  OFFSET, unless the file is refused because it states eV or keV elsewhere.
- `--set` changes a line that's alone with its keyword, whatever follows its dash. So
  `--set TIME=10:00` replaces the value of `#TIME-ZONE` if there's no `#TIME`.

### Units
- A unit is known only by the word `eV` or `keV`, even in the proofs. So `µeV` and `kilo-eV` both count
  as eV. Only `--unit` refuses them, and only in XUNITS, so **a step in `#XPERCHAN -µeV` is read
  as eV.**
- Other units aren't compared with each other. A file that's all in meV converts, but so does one with
  a step in meV and an offset in nm. Another unit in XUNITS or in a column's name goes unnoticed, as
  with `#XUNITS: meV` beside `#OFFSET -eV`.
- A unit in OFFSET's or XPERCHAN's value isn't compared, so a file of pairs converts with
  `#OFFSET: 8.02 keV` under `#XUNITS: eV`.
- A CSV's column names aren't carried along, so a unit that's stated only there is lost.
- `from-csv` converts no unit, so `--set XUNITS=keV` only relabels the energies.
- `--unit` doesn't read the text outside the brackets in XUNITS, so `10 (eV)` becomes `10 (keV)`.
- `--unit` leaves `#XLABEL: Energy (eV)` alone, like any optional line. It leaves a unit on XUNITS's own
  name too, so `#XUNITS -eV: eV` becomes `#XUNITS -eV: keV`.
- `--unit` leaves an OFFSET or XPERCHAN value with no digit as it is, though it changes a unit on that
  line's name. That suits `varies` or an empty value, but not `ten`.
- A rescaled CSV is refused under its original's header if that has the old unit on OFFSET or XPERCHAN,
  since no setting can change those. Keep the CSV's `#` rows, or do without `--header`.
- **A rescaled CSV that has lost both its `#` rows and its row of names** states no unit, and takes that
  of any header that it's given.

## The exact rules
NOTES.md has the rules that must always hold, and some finer points.

### The CSV
The header travels at the top, with each line split just before its colon. Analysis tools can skip
those rows as `#` comments, unless a keyword has a comma or a quote in it and so has to be quoted.
The colon keeps a spreadsheet from reformatting the values.
[samples/counts.csv](samples/counts.csv) is a whole example, to copy a header from.

    #TITLE       ,": Nickel oxide, grain 4"
    #NPOINTS     ,: 6.
    #BEAMKV   -kV,: 120.0
    energy,count
    531.8,4066.
    531.9,3996.

A CSV is written back as Y-only just when its energies are evenly spaced, even if it came from pairs.
For Y-only data, DATATYPE, OFFSET and XPERCHAN are corrected if they don't suit the energies. For
pairs, a DATATYPE that isn't XY is corrected, and NCOLUMNS then becomes 1. Standard error reports each
value that's corrected, but not a line that's added. Optional keywords are carried along untouched,
and header text keeps its bytes, whether it's in UTF-8 or an 8-bit encoding.

The row of column names may be left out. It can be any two cells that start with letters from A to Z,
if the first starts with `energy` or states eV or keV. So `keV,Intensity` and `Energy,Net` pass, and
`channel,counts` is refused. The columns are refused as swapped if the second name starts with `energy`
and the first doesn't, in any case. So `Intensity (counts/eV),Energy (eV)` is refused, and
`Energy (eV),Energy deposited` passes.

### Required keywords
A file in either format is refused if its NPOINTS disagrees with its data, or unless it has these
keywords in this order. `--required` replaces the list, and `--required ''` empties it.

    FORMAT,VERSION,TITLE,DATE,TIME,OWNER,NPOINTS,NCOLUMNS,XUNITS,YUNITS,DATATYPE,XPERCHAN,OFFSET

For example, this asks for just three keywords:

    out/emsa to-csv --required TITLE,NPOINTS,SIGNALTYPE < samples/pairs.msa

Whatever the list says, an EMSA/MAS file can't be read without DATATYPE, SPECTRUM and ENDOFDATA, nor
Y-only data without OFFSET and XPERCHAN.

### Keywords and units
A keyword is a line's whole name, in any case, less its unit and the blanks around it. The unit is
everything from the first dash on. In a name with no dash, it's a last word, after a space or a tab,
that's one of these, in any case, bare or in round brackets:

    eV keV kV nA uA s ms nm um mm cm dg mR

So `#OFFSET -eV`, `#OFFSET eV` and `#OFFSET (eV)` are all OFFSET, while `#OFFSET VOLTAGE -kV` is the
optional keyword OFFSET VOLTAGE. A name has one unit at most, so `#OFFSET eV -x` is OFFSET EV.
SPECTRUM and ENDOFDATA have no unit. `--required` takes keywords of several words, such as
`TIME ZONE`, but no units.

A file can state its energy unit in four places: the value of any XUNITS line, the unit on OFFSET,
the unit on XPERCHAN, and the name of a CSV's energy column. A place states the first of its words
that is `eV` or `keV`, in any case, where a word is a whole run of the letters A to Z. If one place
states eV and another keV, the file is refused for mixed units, whatever `--required` says. So it is
if any place states eV or keV, and OFFSET or XPERCHAN has a unit that states neither, as in
`#XPERCHAN -meV` or `#OFFSET-VOLTAGE`. A dash with only blanks after it doesn't count as a unit. That
goes for both commands, both layouts and a borrowed file.

### Changing the unit with `--unit`
`--unit` takes eV or keV, in any case, and exits with 2 for any other unit. The file's own unit is the
one that its XUNITS value states, and the file is refused if that's neither. A file that's already in
the unit comes out just as it does without the option.

In each XUNITS value that states a unit, the word that states it must be the whole value, or stand
alone in a pair of round or square brackets. Blanks around the word don't count. Otherwise the file is
refused, even if nothing would be rescaled. So `KEV`, `Energy Loss (eV)` and `Energy [eV]` pass, while
`µeV`, `kilo-eV`, `10 eV/channel` and `Energy in eV` are refused, though they convert without `--unit`.

In a file that's in the other unit, each energy is multiplied or divided by 1000, exactly, and so are
OFFSET and XPERCHAN if they're numbers. They're written as the shortest plain decimal, so `1.5E+01` eV
is `0.015` keV. The word that states the unit is changed in XUNITS, as in `Energy Loss (keV)`, and in
any unit on OFFSET or XPERCHAN, as in `#OFFSET -keV`. Counts and optional keywords aren't rescaled.

Such a file is refused if its OFFSET or XPERCHAN value has a digit from 0 to 9 but isn't a
number, whether or not its name has a unit. So `8020,0`, `about 10` and `10 eV` are refused.

A rescaled CSV's row of names is `energy (keV),count` or `energy (eV),count`. So if its `#` rows are
dropped, `from-csv --header` with the original is refused for mixed units, until you add
`--set XUNITS=keV` or `--set XUNITS=eV`.

### Borrowing and setting with `--header` and `--set`
**`--header FILE`** borrows a file's header, with its SPECTRUM and ENDOFDATA lines, but never its data
or checksums. The command exits with 1 if `to-csv --required ''` would refuse FILE, or if the CSV has
header rows. It exits with 2 if FILE is unreadable, is `-` or is the same file as `--out`.

**`--set KEYWORD=VALUE`** may be repeated, and works on a CSV's own header rows too. KEYWORD is written
as in `--required`. The first line with that keyword keeps its name, unit and place, and gets the
value. Later ones are dropped, and if there's none, a line is added. The command exits with 2 if you
leave out the `=`, set a keyword twice, include a line break, or set NPOINTS, NCOLUMNS, DATATYPE,
XPERCHAN, OFFSET, SPECTRUM, ENDOFDATA or a checksum. It exits with 1 if a setting isn't ASCII and the
header's file isn't UTF-8.

It also exits with 1 unless the lines with a set keyword all have the same name, unit included,
ignoring case and blanks. So several TITLE lines become one, but `##ALPHA` can't be set over
`##ALPHA-1` and `##ALPHA-2`, nor TIME over `#TIME` and `#TIME-ZONE`. That goes for a borrowed header
and for a CSV's own.

With either option, a CSV that has no header rows gets a header that describes its points. NPOINTS is
their number, and DATATYPE and NCOLUMNS are chosen as for any CSV. OFFSET is the first energy and
XPERCHAN is the second less the first, even for pairs. A missing FORMAT, VERSION or NCOLUMNS is filled
in, and nothing else is made up. Corrections are reported, but settings and additions aren't.

Those lines are added first, in the standard order, and then the settings, in the order given. Each
goes just before the first line whose keyword follows it in the required list, or in the standard
list if it isn't required, or else last. Required keywords, their order and the energy units are
checked after that.

## Working on the code
src/command.stet reads the command line, src/main.stet handles the files, and src/convert.stet joins
the readers and writers into whole conversions. Each module's tests are beside it, the tests of the
whole command are in src/main.tests and src/end_to_end/, and test/ has scripts that run the built
program. To check a change, run `stet prove --thorough` and then `stet test --thorough --scripts`.
