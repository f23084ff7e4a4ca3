#!/bin/sh
# Builds the package for Rust, and runs the tests that call it from there.
set -e

if ! cargo --version >/dev/null 2>&1; then
  echo "this machine has no cargo" >"$SKIP_FILE"
  exit 0
fi

work=$(mktemp -d)
trap 'rm -r "$work"' EXIT
stet build --lib rust markers.stet -o "$work"
mkdir -p "$work/tests"
cp test/rust/test_markers.rs "$work/tests"
cargo test --quiet --offline --manifest-path "$work/Cargo.toml" --test test_markers
