#!/bin/sh
# Compares 200,000 large and small boxes with the plain version, which takes a few minutes. Run it
# from the package's folder.
exec tests/build_and_run.sh tests/large_over_small.stet
