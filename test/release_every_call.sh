#!/bin/sh
# A program that makes every call can be released by a user who has no proofs in their cache.
set -eu

program=$(sed 's|^import signalmap|import plant/signalmap|' caller/every_call.stet)
printed=$(echo "$program" | caller/as_user.sh --fresh)
test "$printed" = "[100, 50] [25, 60]
[100, 50] [25, 50]"
