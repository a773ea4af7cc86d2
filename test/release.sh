#!/bin/sh
# An importer's release proves some of the package's claims again, and has none of its saved proofs.
# This checks that a new project, which adds the package as README.md says, can be released.
set -eu
. test/readme_block

package=$PWD
scratch=$(mktemp -d)
trap 'rm -rf "$scratch"' EXIT
javascript=$(command -v nodejs || command -v node)

# Runs a command, and only shows what it printed if it fails.
quietly() {
  "$@" > "$scratch/log" 2>&1 || { echo "failed: $*"; cat "$scratch/log"; exit 1; }
}

# Releases src/main.stet natively and as JavaScript, and expects both to print the given lines.
expect_releases() {
  printf '%s\n' "$@" > expected
  quietly stet release
  out/main > printed
  diff expected printed

  quietly stet release src/main.stet --js js
  "$javascript" js/main.js > printed
  diff expected printed
}

quietly stet new "$scratch/controller" tool empty
cd "$scratch/controller"
quietly stet add "$package" shelf/hotplug
echo '  may use tasks' >> package.stet

# The first example, which has no restart, prints just what README.md shows.
readme_block "$package/README.md" 'Bringing a card up' stet > example
shown=$(readme_block "$package/README.md" 'Bringing a card up' text)
cp example src/main.stet
stet run src/main.stet > printed
echo "$shown" | diff - printed
expect_releases "$shown"

# With README.md's restart before the pull, the card comes up and goes down once more.
readme_block "$package/README.md" 'Restarting a card' stet > restart
sed '/The card comes up/r restart' example > src/main.stet
expect_releases 'limiter on' 'supply on' 'supply off' 'limiter off' "$shown"

# A release only proves what its program reaches, so this one reaches everything.
cat > src/main.stet <<'END'
import runs
import shelf/hotplug { Fault, Handlers, Sample, Slot, Stage, Tolerance }

fn main() {
  runs.keeping(() => {
    tolerance = Tolerance { target_millivolts: 12_000, margin_millivolts: 600 }
    var handlers = Handlers.new(tolerance, () => 11_900)
    handlers.on_pair(:power, () => Console.print("supply on"), () => Console.print("supply off"))
    handlers.on(:signals, () => {})
    handlers.on_undo(:signals, () => fail Fault { reason: "stuck" })

    var slot = Slot.open(handlers, debounce: 0ms, stall_limit: 1s)
    slot.poll(Sample { time: 0ms, closed: [true; 5] })
    slot.eject()
    Console.print(slot.state().name)
    if slot.latest_unwind is some(unwind) { Console.print("{unwind.cause}") }
    slot.clear()
    slot.restart(off_time: 0ms)
    Console.print(slot.state().name)
    Console.print(slot.close().0.name)

    var insertion = handlers.begin()
    for stage in Stage.all { insertion.feed(:made(stage)) }
    Console.print(insertion.status().name)
    insertion.unwind()
    if insertion.finish() is :unwound(_, [failed]) { Console.print("{failed}") }
  })
}
END

for call in $(sed -n 's/^| `\([A-Za-z_.]*\).*/\1/p' "$package/README.md"); do
  grep -qw "$call" src/main.stet || { echo "add $call, from README.md, to this script"; exit 1; }
done

# A proof that needs a release's longer search may be lost in a program that's a little different.
quietly stet prove
if grep 'longer search' "$scratch/log"; then exit 1; fi

expect_releases 'supply on' 'supply off' 'locked' 'the controller gave up on the card' \
  'restarting' 'off' 'supply on' 'mated' 'supply off' 'a signals undo failed: stuck'
