#!/bin/sh
# Compares 200,000 large and small boxes with the plain version, which takes a few minutes. Run it
# from the package's folder.
set -e

folder=$(mktemp -d)
trap 'rm -r "$folder"' EXIT

stet build tests/large_over_small.stet -o "$folder/large_over_small"
"$folder/large_over_small"
