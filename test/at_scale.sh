#!/bin/sh
# Runs the large checks on real vector instructions, with and without AVX-512.
set -e

folder=$(mktemp -d)
trap 'rm -r "$folder"' EXIT

stet build tests/at_scale.stet -o "$folder/wide"
"$folder/wide"

stet build tests/at_scale.stet --no-avx512 -o "$folder/narrow"
"$folder/narrow"
