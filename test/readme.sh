#!/bin/sh
# Runs each program in README.md from an empty folder, and compares its output with the next block.
set -eu

package=$PWD
out=$(mktemp -d)
trap 'rm -rf "$out"' EXIT

awk -v out="$out" '
  /^```/ && is_open { is_open = 0; file = ""; next }
  /^```/ { is_open = 1 }
  /^```stet$/ { file = out "/" ++count ".program"; next }
  /^```$/ { file = out "/" count ".printed"; next }
  file != "" { print > file }
' README.md

mkdir "$out/user"
cd "$out/user"
stet new . tool empty
stet add "$package" local/spancover
for program in "$out"/*.program; do
  cp "$program" src/main.stet
  stet run >"$out/actual"
  diff "${program%.program}.printed" "$out/actual"
done
