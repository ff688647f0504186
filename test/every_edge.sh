#!/bin/sh
# Rounds every finite F32 to whole pixels, on real vector instructions.
set -e

folder=$(mktemp -d)
trap 'rm -r "$folder"' EXIT

stet build tests/every_edge.stet -o "$folder/every_edge"
"$folder/every_edge"
