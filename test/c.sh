#!/bin/sh
# Builds the package for C, and calls it from there.
set -eu
command -v cc >/dev/null || { echo "cc isn't installed" >"$SKIP_FILE"; exit 0; }

out=$(mktemp -d)
trap 'rm -rf "$out"' EXIT

stet build spancover.stet --lib c -o "$out"
cc -iquote "$out" tests/hosts/calls.c "$out/libspancover.a" -pthread -o "$out/calls"
"$out/calls"
