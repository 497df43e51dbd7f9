#!/bin/sh
# Runs the built program, $PROGRAM, with the Python that ships beside it.
set -eu
examples=$(dirname "$0")/../examples

"$PROGRAM" "$examples/harbor.json" > out
diff "$examples/harbor.txt" out

# README.md's example is its first block of JSON and its first block of text.
readme_block() { sed -n '/^```'"$1"'$/,$p' "$examples/../README.md" | sed '1d; /^```$/,$d'; }
readme_block json | diff "$examples/one_loop.json" -
"$PROGRAM" "$examples/one_loop.json" > out
readme_block text | diff out -

"$PROGRAM" --help > out
grep -qxF '  --thousands  show amounts of money in whole thousands' out

sed 's/"Harbor": 800/"Harbor": 801/' "$examples/harbor.json" > overheld.json
for option in "" --thousands; do
  code=0
  "$PROGRAM" $option overheld.json > out 2> err || code=$?
  test "$code" = 1
  test ! -s out
  grep -qxF 'crosshold: Mills: holdings of its ordinary shares are above 100%' err
done
