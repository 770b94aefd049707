#!/bin/sh
# Each of README.md's examples can be released by a user, and prints what README.md shows.
set -eu

example() {
  awk -v wanted="$1" '/^```/ { is_inside = /stet/ && ++count == wanted; next } is_inside' README.md
}

printed=$(example 1 | caller/as_user.sh)
test "$printed" = "4000 doesn't fit speed of drive 1, in axes
[252, 15, 0, 0, 0, 16]"

printed=$(example 2 | caller/as_user.sh)
test "$printed" = "[15, 110, 6, 50]
[15, 110, 128, 49]"

printed=$(example 3 | caller/as_user.sh)
test "$printed" = "0
1"
