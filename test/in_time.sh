#!/bin/sh
# Times thinning on layouts that don't suit a grid.
exec tests/build_and_run.sh tests/in_time.stet
