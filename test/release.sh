#!/bin/sh
# An importer's release proves some of the package's claims again, and has none of its saved proofs.
# This checks that a new project, which adds the package as README.md says, can be released.
set -eu

package=$PWD
scratch=$(mktemp -d)
trap 'rm -rf "$scratch"' EXIT
javascript=$(command -v nodejs || command -v node)

# Runs a command, and only shows what it printed if it fails.
quietly() {
  "$@" > "$scratch/log" 2>&1 || { echo "failed: $*"; cat "$scratch/log"; exit 1; }
}

# Releases src/main.stet natively and as JavaScript, and expects both to print the given lines.
expect_releases() {
  printf '%s\n' "$@" > expected
  quietly stet release
  out/main > printed
  diff expected printed

  quietly stet release src/main.stet --js js
  "$javascript" js/main.js > printed
  diff expected printed
}

readme_example() {
  awk '/^```/ { if (inside) exit; inside = 1; next } inside' "$package/README.md"
}

quietly stet new "$scratch/controller" tool empty
cd "$scratch/controller"
quietly stet add "$package" shelf/hotplug
echo '  may use tasks' >> package.stet

cycle='limiter on
supply on
supply off
limiter off'

readme_example > src/main.stet
expect_releases "$cycle" "$cycle" 'off' 'unwound: the signals contact broke'

readme_example | grep -vF 'slot.restart(' > src/main.stet
expect_releases "$cycle" 'off' 'unwound: the signals contact broke'
