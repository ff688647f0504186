#!/bin/sh
# Rounds every finite F32 to whole pixels, on real vector instructions.
exec tests/build_and_run.sh tests/every_edge.stet
