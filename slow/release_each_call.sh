#!/bin/sh
# What a release has to prove depends on the calls that its program makes. So this releases a
# program for each call by itself. Run it from the package's folder.
set -eu

program=$(sed 's|^import signalmap|import plant/signalmap|' caller/every_call.stet)
calls='/^fn make_calls/,/^}/'
lines=$(echo "$program" | sed -n "$calls { /^  /=; }")
test -n "$lines"
for line in $lines; do
  echo "$program" | sed -n "${line}p"
  echo "$program" | sed "$calls { /^  / { $line!d; }; }" | caller/as_user.sh
done
