#!/bin/sh
# Runs the commands in README.md as they're shown, and checks that they print each line that it shows.
set -eu

top=$(dirname "$0")/..
cp -R "$top/examples" examples

# $PROGRAM stands for what `stet build` writes.
mkdir tmp
cp "$PROGRAM" tmp/main
sed -n 's/^    //p' "$top/README.md" | grep -v '^stet build$' > shown

# An indented line is a command, or the rest of one, or else it's output.
command='^(cp |tmp/kennel |  --)'
grep -E "$command" shown > commands
sh -eu commands > printed
if grep -vE "$command" shown | grep -vxFf printed; then
  echo "README.md shows the lines above, but its commands don't print them"
  exit 1
fi

ls tmp/today/animals.csv tmp/today/cards.html tmp/sat/card-changes.txt tmp/sat/new-cards.html
head -n 1 tmp/sat/animals.csv | grep -F 'AGE (hidden)'
