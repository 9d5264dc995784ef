#!/bin/sh
# Runs the example in README.md with the built program, $PROGRAM, and expects just what it shows.
set -eu

project="$(dirname "$0")/.."
mkdir tmp
ln -s "$PROGRAM" tmp/plates
ln -s "$project/example" example

sed -n '/^```console$/,/^```$/p' "$project/README.md" | grep -v '^```' > session
sed -n 's/^\$ //p' session > commands
sh commands > printed 2>&1
grep -v '^\$ ' session | diff - printed
