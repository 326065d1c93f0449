#!/bin/sh
# Builds the package for Python, and calls it from there.
set -eu
command -v python3 >/dev/null || { echo "python3 isn't installed" >"$SKIP_FILE"; exit 0; }

out=$(mktemp -d)
trap 'rm -rf "$out"' EXIT

stet build spancover.stet --lib python -o "$out/wheel"
python3 -m zipfile -e "$out"/wheel/*.whl "$out/installed"
PYTHONPATH="$out/installed" python3 -B tests/hosts/calls.py
