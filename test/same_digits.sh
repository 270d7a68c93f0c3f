#!/bin/sh
# The pinned digits have to come out the same from every kind of build.
set -e
for build in --optimized --wasm --js; do
  stet test tests/digits.tests "$build"
done
