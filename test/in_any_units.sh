#!/bin/sh
# Times thinning on the same layouts in different units.
exec tests/build_and_run.sh tests/in_any_units.stet
