#!/bin/sh
# An importer can't drop an insertion or a slot, or copy one, so each is ended exactly once.
set -eu

mkdir -p tmp
program=tmp/misuse.stet
trap 'rm -f "$program"' EXIT

# Checks a program that begins an insertion, and goes on with the given lines.
check() {
  {
    echo 'import hotplug { Handlers, Tolerance }'
    echo 'import runs'
    echo 'fn main() {'
    echo '  runs.keeping(() => {'
    echo '    tolerance = Tolerance { target_millivolts: 12_000, margin_millivolts: 600 }'
    echo '    var insertion = Handlers.new(tolerance, () => 12_000).begin()'
    echo '    insertion.feed(:made(:shield))'
    printf '    %s\n' "$@"
    echo '  })'
    echo '}'
  } > "$program"
  stet check "$program" 2>&1
}

# Expects that check to fail with an error code.
refuse() {
  code=$1
  shift
  if report=$(check "$@") || ! echo "$report" | grep -q "error: $code:"; then
    printf 'expected %s for: %s\n%s\n' "$code" "$*" "$report"
    exit 1
  fi
}

check '_ = insertion.finish()'
refuse not-finished '_ = insertion.status()'
refuse use-after-move '_ = insertion.finish()' '_ = insertion.finish()'

open='slot = hotplug.Slot.open(Handlers.new(tolerance, () => 12_000), 10ms, 1s)'
check '_ = insertion.finish()' "$open" '_ = slot.close()'
refuse not-finished '_ = insertion.finish()' "$open" '_ = slot.state()'
refuse use-after-move '_ = insertion.finish()' "$open" '_ = slot.close()' '_ = slot.close()'
