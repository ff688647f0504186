#!/bin/sh
# Builds the program that the first argument names, with optimization, and runs it. Any other
# arguments go to `stet build` too. Run it from the package's folder.
set -e

folder=$(mktemp -d)
trap 'rm -r "$folder"' EXIT

stet build "$@" -o "$folder/program"
"$folder/program"
