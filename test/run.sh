#!/bin/sh
# Tries each command of the built program, $PROGRAM. It runs in an empty folder.
set -eu

expect_text() {
  grep -qF -- "$2" "$1" || { echo "expected '$2' in $1, but got: $(cat "$1")"; exit 1; }
}

"$PROGRAM" read 'late seventeenth century' > out
expect_text out '1667–1699'

"$PROGRAM" conventions > ours.txt
echo '"Victorian" = 1837-1901' >> ours.txt
printf 'date,digitized\nVictorian,yes\nc. 1820,no\n<Ming & \001Qing>,no\n' > catalog.csv
"$PROGRAM" table catalog.csv --conventions ours.txt --bin 100 > out 2> err
expect_text out '1800–1899,1800,1899,1.969230769,1,'
expect_text err '3 records: 2 dated, 0 undated, 1 not understood'

# The picture is well-formed whatever the catalog holds, and is the same on each run.
"$PROGRAM" draw catalog.csv --conventions ours.txt --out first.svg 2> err
"$PROGRAM" draw - --conventions ours.txt < catalog.csv > second.svg 2> err
cmp first.svg second.svg
python3 -c 'import xml.dom.minidom; xml.dom.minidom.parse("first.svg")'

# --out doesn't overwrite a catalog that's redirected to standard input, by any of its names.
cp catalog.csv kept.csv
ln -s catalog.csv link.csv
for command in draw table peaks; do
  for name in catalog.csv link.csv; do
    status=0
    "$PROGRAM" $command - --out $name < catalog.csv 2> err || status=$?
    cmp catalog.csv kept.csv
    [ $status = 2 ]
    expect_text err '--out would overwrite'
  done
done

# It does replace another file, whether standard input is a file or a pipe.
"$PROGRAM" table catalog.csv > expected 2> err
"$PROGRAM" table - --out first.svg < catalog.csv 2> err
cat catalog.csv | "$PROGRAM" table - --out second.svg 2> err
cmp first.svg expected
cmp second.svg expected
