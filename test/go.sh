#!/bin/sh
# Builds the package for Go, and calls it from there.
set -eu
command -v go >/dev/null || { echo "go isn't installed" >"$SKIP_FILE"; exit 0; }

out=$(mktemp -d)
trap 'rm -rf "$out"' EXIT

stet build spancover.stet --lib go -o "$out/package"
cp tests/hosts/calls_test.go "$out/package"
cd "$out/package"
GOCACHE="$out/cache" GOPROXY=off GOTOOLCHAIN=local go test -vet=off
