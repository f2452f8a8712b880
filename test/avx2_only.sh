#!/bin/sh
# Runs full_size.stet on the vector code for AVX2 with no dot-product instructions. No flag picks
# that version, but it's the newest that valgrind's processor has.
set -eu

if [ "$(uname -m)" != x86_64 ] || ! command -v valgrind >/dev/null; then
  echo "it needs valgrind on x86-64" >"$SKIP_FILE"
  exit 0
fi

stet build test/full_size.stet -o tmp/avx2_only/full_size
valgrind --quiet --tool=none tmp/avx2_only/full_size
