#!/bin/sh
# Runs the built program, $PROGRAM, on files that example/herd.py writes. It starts in an empty folder.
set -eu
example=$(dirname "$0")/../example
cp "$example/layout.json" .

herd() { python3 "$example/herd.py" HERD.DAT "$@"; }

expect_text() {
  grep -qF -- "$2" "$1" || { echo "expected '$2' in $1, but got: $(cat "$1")"; exit 1; }
}

herd add UK101 Daisy 612
herd add UK102 Rösli 480
"$PROGRAM" check --layout layout.json --herd HERD.DAT > out
expect_text out '"name": "Rösli"'
