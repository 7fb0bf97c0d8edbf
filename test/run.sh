#!/bin/sh
# Runs the built program, $PROGRAM, on real files and pipes. It starts in an empty folder.
set -eu
samples=$(dirname "$0")/../samples

"$PROGRAM" to-csv "$samples/counts.msa" | cmp - "$samples/counts.csv"
for name in counts pairs; do
  "$PROGRAM" to-csv "$samples/$name.msa" | "$PROGRAM" from-csv | cmp - "$samples/$name.msa"
done

code=0
sed /OWNER/d "$samples/counts.msa" | "$PROGRAM" to-csv > out 2> err || code=$?
test "$code" = 1
test ! -s out
grep -q 'required keyword #OWNER is missing' err

# A link to the input is still the input.
cp "$samples/counts.msa" in.msa
ln -s in.msa link.csv
code=0
"$PROGRAM" to-csv in.msa -o link.csv 2> err || code=$?
test "$code" = 2
cmp in.msa "$samples/counts.msa"

"$PROGRAM" to-csv in.msa -o out.csv
cmp out.csv "$samples/counts.csv"
