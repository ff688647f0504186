#!/bin/sh
# Times thinning on large boxes over small ones.
exec tests/build_and_run.sh tests/in_time.stet
