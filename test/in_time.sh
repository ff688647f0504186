#!/bin/sh
# Times thinning on layouts that don't suit a grid.
set -e

folder=$(mktemp -d)
trap 'rm -r "$folder"' EXIT

stet build tests/in_time.stet -o "$folder/in_time"
"$folder/in_time"
