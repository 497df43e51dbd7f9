#!/bin/sh
# Runs the built program, $PROGRAM, with the Python that ships beside it.
set -eu
examples=$(dirname "$0")/../examples

"$PROGRAM" "$examples/harbor.json" > out
diff "$examples/harbor.txt" out

"$PROGRAM" --help > out
grep -qxF '  --thousands  show amounts of money in whole thousands' out

sed 's/"Harbor": 800/"Harbor": 801/' "$examples/harbor.json" > overheld.json
for option in "" --thousands; do
  code=0
  "$PROGRAM" $option overheld.json > out 2> err || code=$?
  test "$code" = 1
  test ! -s out
  grep -qxF 'crosshold: Mills: holdings of its ordinary shares are above 100%' err
done
