#!/bin/sh
# The same as test/release.sh, on a machine whose cache has no proofs. Run it from the package's top.
set -eu

STET_CACHE=$(mktemp -d)
export STET_CACHE
trap 'rm -rf "$STET_CACHE"' EXIT
test/release.sh
