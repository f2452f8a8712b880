#!/bin/sh
# Runs the two Stet scripts on the real vector instructions. `stet test` gives those a development
# build, which has none.
#
# The first build runs the best version that this processor has. On one with AVX-512, the second
# runs the next best, which is for AVX-VNNI or AVX2.
set -eu

for flag in "" --no-avx512; do
  for name in full_size suite_answers; do
    stet build "test/$name.stet" $flag -o "tmp/vector_code/$name"
    "tmp/vector_code/$name"
  done
done
