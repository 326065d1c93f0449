#!/bin/sh
# Builds the package as JavaScript and as Wasm, and calls each from node.
set -eu
command -v node >/dev/null || { echo "node isn't installed" >"$SKIP_FILE"; exit 0; }

out=$(mktemp -d)
trap 'rm -rf "$out"' EXIT

for kind in js wasm; do
  stet build spancover.stet --lib "$kind" -o "$out/$kind"
  cp tests/hosts/calls.mjs "$out/$kind"
  node "$out/$kind/calls.mjs"
done
