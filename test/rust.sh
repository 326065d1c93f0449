#!/bin/sh
# Builds the package for Rust, and calls it from there.
set -eu
cargo --version >/dev/null 2>&1 || { echo "cargo isn't installed" >"$SKIP_FILE"; exit 0; }

out=$(mktemp -d)
trap 'rm -rf "$out"' EXIT

stet build spancover.stet --lib rust -o "$out"
mkdir "$out/tests"
cp tests/hosts/calls.rs "$out/tests"
cd "$out"
cargo test --offline --quiet --test calls
