#!/bin/sh
# Runs the large checks on real vector instructions, with and without AVX-512.
set -e

tests/build_and_run.sh tests/at_scale.stet
tests/build_and_run.sh tests/at_scale.stet --no-avx512
