#!/bin/sh
# Builds the package for Python, and runs the tests that call it from there.
set -e

work=$(mktemp -d)
trap 'rm -r "$work"' EXIT
stet build --lib python markers.stet -o "$work/wheel"
python3 -m zipfile -e "$work"/wheel/*.whl "$work/site"
PYTHONPATH="$work/site" python3 -B -m unittest discover -s test/python
