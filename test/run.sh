#!/bin/sh
# Runs the built program, $PROGRAM, on real files and pipes. It starts in an empty folder.
set -eu
samples=$(dirname "$0")/../samples

"$PROGRAM" to-csv "$samples/counts.msa" | cmp - "$samples/counts.csv"
for name in counts pairs; do
  "$PROGRAM" to-csv "$samples/$name.msa" | "$PROGRAM" from-csv | cmp - "$samples/$name.msa"
done

code=0
sed /OWNER/d "$samples/counts.msa" | "$PROGRAM" to-csv > out 2> err || code=$?
test "$code" = 1
test ! -s out
grep -q 'required keyword #OWNER is missing' err

# A link to the input is still the input.
cp "$samples/counts.msa" in.msa
ln -s in.msa link.csv
code=0
"$PROGRAM" to-csv in.msa -o link.csv 2> err || code=$?
test "$code" = 2
cmp in.msa "$samples/counts.msa"

# So is the file that standard input is redirected from.
for arguments in "-o in.msa" "- -o in.msa" "-o link.csv"; do
  code=0
  "$PROGRAM" to-csv $arguments < in.msa 2> err || code=$?
  cmp in.msa "$samples/counts.msa"
  test "$code" = 2
  grep -q 'names the input file' err
done

"$PROGRAM" to-csv in.msa -o out.csv
cmp out.csv "$samples/counts.csv"

# Any other file is written, whether or not it's there already, and so is a stream.
echo stale > old.csv
for target in old.csv new.csv; do
  "$PROGRAM" to-csv -o "$target" < in.msa
  cmp "$target" "$samples/counts.csv"
done

"$PROGRAM" to-csv -o /dev/stdout < in.msa | cmp - "$samples/counts.csv"
"$PROGRAM" from-csv --required '' -o /dev/null < /dev/null

# The README's job, from two columns to a valid file.
"$PROGRAM" from-csv "$samples/net.csv" --header in.msa --set 'TITLE=Nickel oxide, net' -o net.msa
"$PROGRAM" to-csv net.msa > net.csv
grep -q 'Nickel oxide, net' net.csv
test "$(tail -n 4 net.csv)" = "$(tail -n 4 "$samples/net.csv")"

# The borrowed file isn't overwritten under any name.
ln in.msa hard.msa
for arguments in "in.msa -o link.csv" "link.csv -o in.msa" "in.msa -o hard.msa"; do
  code=0
  "$PROGRAM" from-csv "$samples/net.csv" --header $arguments 2> err || code=$?
  cmp in.msa "$samples/counts.msa"
  test "$code" = 2
  grep -q 'names the --header file' err
done
