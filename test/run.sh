#!/bin/sh
# Runs the built program, $PROGRAM, on real files and pipes. It starts in an empty folder.
set -eu
samples=$(dirname "$0")/../samples

"$PROGRAM" to-csv "$samples/counts.msa" | cmp - "$samples/counts.csv"
for name in counts pairs; do
  "$PROGRAM" to-csv "$samples/$name.msa" | "$PROGRAM" from-csv | cmp - "$samples/$name.msa"
done

code=0
sed /OWNER/d "$samples/counts.msa" | "$PROGRAM" to-csv > out 2> err || code=$?
test "$code" = 1
test ! -s out
grep -q 'required keyword #OWNER is missing' err
