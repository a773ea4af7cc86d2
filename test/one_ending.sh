#!/bin/sh
# `must finish` binds importers, but a type's own module can always take it apart. This checks that
# hotplug.stet and its parts can't be given a way to end an insertion that leaves a card partway on.
set -eu

copy=$(mktemp -d)
trap 'rm -rf "$copy"' EXIT
cp ./*.stet "$copy"

# Checks a copy of the package, with the given lines added to hotplug.stet.
check() {
  { cat hotplug.stet; echo; printf '%s\n' "$@"; } > "$copy/hotplug.stet"
  (cd "$copy" && stet check hotplug.stet 2>&1)
}

# Expects that check to fail with an error code.
refuse() {
  code=$1
  shift
  if report=$(check "$@") || ! echo "$report" | grep -q "error: $code:"; then
    printf 'expected %s for: %s\n%s\n' "$code" "$*" "$report"
    exit 1
  fi
}

check 'pub fn Insertion.release(take self) -> Outcome uses tasks { @finish() }'

refuse not-finished \
  'pub fn Insertion.release(take self) -> Status {' \
  '  status = @status()' \
  '  Insertion { .. } = take self' \
  '  status' \
  '}'

refuse other-route \
  'pub fn release(take insertion: Insertion) -> Cause? {' \
  '  Insertion { plan, .. } = take insertion' \
  '  plan.finish()' \
  '}'

refuse not-finished \
  'pub fn Insertion.release(take self) -> Outcome uses tasks {' \
  '  var insertion = take self' \
  '  insertion.plan = Plan.new(insertion.handlers.tolerance)' \
  '  insertion.finish()' \
  '}'

refuse other-route \
  'pub fn Insertion.release(take self) -> Outcome uses tasks {' \
  '  var insertion = take self' \
  '  insertion.plan.stop(:abandoned)' \
  '  while insertion.plan.next_step() is :undo(stage) { insertion.plan.mark_undone(stage) }' \
  '  insertion.finish()' \
  '}'

# That leaves plan.stet free to take a plan apart, and hotplug.stet to move one to other handlers.
# Given a field that must be finished, a type gets an error at each place that takes it apart.
for file in insertion.stet plan.stet; do
  cp ./*.stet "$copy"
  {
    awk '{ print } /^pub unique type (Insertion|Plan) \{$/ { print "  probe: Probe? = none," }' "$file"
    echo 'unique type Probe {} must finish'
  } > "$copy/$file"
  report=$(cd "$copy" && stet check hotplug.stet 2>&1) || true
  if ! echo "$report" | grep -qF '(not-finished): 1 error.'; then
    printf 'expected only `finish` to take apart the type in %s\n%s\n' "$file" "$report"
    exit 1
  fi
done
