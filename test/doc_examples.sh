#!/bin/sh
# Runs each program in the docs, in a project of its own, and compares what it prints with the block
# that follows it.
set -eu
package=$PWD
work=$(mktemp -d)
trap 'rm -rf "$work"' EXIT
cd "$work"
cp "$package/package.stet" .
mkdir src shown
stet add "$package" local/spacetable --quiet

awk '
  /^```stet$/ { count++; file = "shown/" count ".program"; next }
  /^```$/ { file = file ? "" : "shown/" count ".output"; next }
  file { print > file }
' "$package/README.md" "$package/docs/rules.md"

for program in shown/*.program; do
  cp "$program" src/main.stet
  stet run src/main.stet --quiet > printed
  diff "${program%.program}.output" printed
done
