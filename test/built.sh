#!/bin/sh
# Runs tests/built.stet on real vector instructions, both with and without AVX-512.
set -e

mkdir -p tmp
stet build tests/built.stet -o tmp/built-wide
tmp/built-wide
stet build --no-avx512 tests/built.stet -o tmp/built-narrow
tmp/built-narrow
