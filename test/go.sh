#!/bin/sh
# Builds the package for C, and runs the tests that call it from Go.
set -e

if ! go version >/dev/null 2>&1; then
  echo "this machine has no Go" >"$SKIP_FILE"
  exit 0
fi

work=$(mktemp -d)
trap 'rm -r "$work"' EXIT
stet build --lib c markers.stet -o "$work/lib"
cp test/go/main.go "$work"
cd "$work"
GOCACHE="$work/cache" go run main.go
