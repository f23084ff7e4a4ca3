#!/bin/sh
# Builds the package for C, and runs the tests that call it from there.
set -e

work=$(mktemp -d)
trap 'rm -r "$work"' EXIT
stet build --lib c markers.stet -o "$work"
python3 test/c/check_results.py "$work/markers.json"
cc -g -Wall -Wextra -Werror -iquote "$work" test/c/test_markers.c "$work/markers_rt.c" \
  "$work/libmarkers.a" -pthread -o "$work/test"
valgrind --quiet --error-exitcode=1 --leak-check=full --errors-for-leak-kinds=all "$work/test"
