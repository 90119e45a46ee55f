#!/bin/sh
# Runs each example in README.md as a caller's program, and expects the text that's shown below it.
set -eu

package=$(pwd)
caller=$(mktemp -d)
trap 'rm -rf "$caller"' EXIT
cd "$caller"

mkdir src
head -n 1 "$package/package.stet" > package.stet
awk '
  /^```stet$/ { count += 1; file = count ".example"; next }
  /^```text$/ { file = count ".expected"; next }
  /^```$/ { file = "" }
  file != "" { print > file }
' "$package/README.md"

stet add "$package" shop/refunds
for example in *.example; do
  cp "$example" src/main.stet
  stet run src/main.stet > printed
  diff "${example%.example}.expected" printed
done
