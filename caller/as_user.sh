#!/bin/sh
# Releases the program on standard input as a user would, from an empty project that has added the
# package, and runs it. Any arguments are options for the release. Run it from the package's folder.
#
# Such a release proves the package's claims again, without proofs/found/, so it can fail though
# `stet prove` passes here.
set -eu

package=$PWD
outside=$(mktemp -d)
trap 'rm -rf "$outside"' EXIT

cd "$outside"
cat > main.stet
stet new controller tool empty >&2
mv main.stet controller/src/main.stet
cd controller
stet add "$package" plant/signalmap >&2
stet release "$@" >&2
out/main
