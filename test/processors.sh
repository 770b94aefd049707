#!/bin/sh
# Tests run vector code a lane at a time. This runs it as it's really built: once for the best that
# this processor has, and once for a processor without AVX-512.
set -eu

built=$(mktemp -d)
trap 'rm -rf "$built"' EXIT

for option in "" --no-avx512; do
  stet build test/large.stet $option -o "$built/large"
  "$built/large"

  # The checksums are the ones in bench/line.tests.
  stet build bench/line.stet $option -o "$built/line"
  for controller in single grouped; do
    test "$("$built/line" $controller 2000)" = 8954063301292175667
    test "$("$built/line" $controller 2000 protected)" = -1838056822767025281
  done
done
