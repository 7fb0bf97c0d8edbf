# emsa

Converts EMSA/MAS microscope spectrum files to CSV and back. It rebuilds the energies of Y-only
data, and checks the header's order and the point count.

    stet release -o out/emsa    # builds it

    out/emsa to-csv samples/counts.msa -o /tmp/counts.csv
    out/emsa from-csv /tmp/counts.csv -o /tmp/counts.msa
    out/emsa to-csv --required TITLE,NPOINTS,SIGNALTYPE < samples/pairs.msa

With no file it reads standard input, and with no `-o` it prints. It exits with 1 if the file is
refused, 2 for a wrong command line or an unreadable file, and 3 if the output can't be written.

## The CSV
The header travels at the top, with each line split just before its colon. Analysis tools can skip
those rows as `#` comments, and the colon keeps a spreadsheet from reformatting the values.
[samples/counts.csv](samples/counts.csv) is a whole example, to copy a header from.

    #TITLE       ,": Nickel oxide, grain 4"
    #NPOINTS     ,: 6.
    #BEAMKV   -kV,: 120.0
    energy,count
    531.8,4066.
    531.9,3996.

Numbers are exact decimals, and are never rounded. CSV is written back as Y-only just when its
energies are evenly spaced, with **a tolerance of zero**, since any more would change an energy. So
0.1, 0.2, 0.30000000000000004 is written as pairs. If the header doesn't suit the energies, its
DATATYPE, OFFSET, XPERCHAN or NCOLUMNS is corrected, and standard error says so. Optional keywords
are carried along untouched, and checksums are left out.

## Required keywords
A file in either format is refused if its NPOINTS disagrees with its data, or unless it has these
keywords in this order. `--required` replaces the list, and `--required ''` empties it.

    FORMAT,VERSION,TITLE,DATE,TIME,OWNER,NPOINTS,NCOLUMNS,XUNITS,YUNITS,DATATYPE,XPERCHAN,OFFSET

Whatever the list says, an EMSA/MAS file can't be read without DATATYPE, SPECTRUM and ENDOFDATA, nor
Y-only data without OFFSET and XPERCHAN.

## What's proved and what's tested
Proved for every input, once its text has been read into numbers and keywords:
- Each rebuilt energy is exactly the offset plus the step times its position.
- Y-only is chosen just when all the gaps between energies are equal. The first energy and the step
  that's found then rebuild every energy exactly.
- The keyword check passes just when the required keywords are all there and in order. Neither
  format is accepted without passing it, or with an NPOINTS that differs from the points read.
- Choosing a layout changes no header line but DATATYPE, OFFSET, XPERCHAN and NCOLUMNS.
- The output is saved or printed only after the whole conversion has succeeded.

Only tested: reading and writing the text of numbers, headers and both formats, and putting the
right values in a corrected header. So the whole round trip is only tested, on samples, generated and
damaged files, and 200,000 points. So is saving the output all or nothing, and never over the input.
