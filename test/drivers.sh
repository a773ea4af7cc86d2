#!/bin/sh
# A host's exception ends a library's call, and no package can catch it. This checks that a driver
# that's written as README.md says gets its card unwound instead.
set -eu
. test/readme_block

mkdir -p tmp
folder=$(mktemp -d tmp/drivers_XXXXXX)
trap 'rm -rf "$folder"' EXIT
javascript=$(command -v nodejs || command -v node)

cat > "$folder/controller.stet" <<'END'
import hotplug { Fault, Handlers, Sample, Slot, Tolerance }
import runs

END
readme_block README.md 'Drivers in a library' stet >> "$folder/controller.stet"
cat >> "$folder/controller.stet" <<'END'

// Brings a card up and ejects it, and returns the slot's state, the cause and the failed undos.
export fn cycle() waits -> List<Text> {
  runs.keeping(() => {
    tolerance = Tolerance { target_millivolts: 12_000, margin_millivolts: 600 }
    var handlers = Handlers.new(tolerance, () => {
      drive("read")
      11_900
    })

    handlers.on_pair(:precharge, () => drive("limiter on"), () => drive("limiter off"))
    handlers.on_pair(:power, () => drive("supply on"), () => drive("supply off"))
    handlers.on_pair(:signals, () => drive("bus up"), () => drive("bus down"))

    var slot = Slot.open(handlers, debounce: 0ms, stall_limit: 1s)
    slot.poll(Sample { time: 0ms, closed: [true; 5] })
    slot.eject()
    (state, some(unwind)) = slot.close() else panic("the card was unwound")
    ["{state.name}", "{unwind.cause}"] + unwind.failed_undos.map(failed => "{failed}")
  })
}
END

readme_block README.md 'Drivers in a library' js > "$folder/host.mjs"
cat >> "$folder/host.mjs" <<'END'

import assert from "node:assert/strict";
import { cycle } from "./library/index.js";

const hardware = {};

// Runs the controller on hardware that throws at one job, and returns its jobs and its report.
async function cycleThrowing(brokenJob, exception) {
  const jobs = [];
  hardware.run = job => {
    jobs.push(job);
    if (job === brokenJob) throw exception;
  };

  const report = await cycle({ Drivers });
  return [jobs.join(", "), ...report];
}

const comesUp = "limiter on, read, supply on, bus up";

assert.deepEqual(await cycleThrowing("bus up", new Error("no link")), [
  `${comesUp}, supply off, limiter off`,
  "off",
  "a signals action failed: no link",
]);

assert.deepEqual(await cycleThrowing("bus down", new Error("stuck")), [
  `${comesUp}, bus down, supply off, limiter off`,
  "locked",
  "the controller gave up on the card",
  "a signals undo failed: stuck",
]);

// Whichever driver throws, and whatever it throws, all that was switched on is switched off.
const pairs = { "limiter on": "limiter off", "supply on": "supply off", "bus up": "bus down" };
const actions = comesUp.split(", ");
const exceptions = [new Error(), new TypeError("bug"), "text", 7, null, undefined, { message: 7 }];
for (const brokenJob of [...actions, ...Object.values(pairs)]) {
  const at = actions.indexOf(brokenJob);
  const succeeded = at < 0 ? actions : actions.slice(0, at);
  const reversals = succeeded.flatMap(job => pairs[job] ?? []).reverse();
  const expected = [...succeeded, ...(at < 0 ? [] : [brokenJob]), ...reversals].join(", ");
  for (const exception of exceptions) {
    const [jobs, state] = await cycleThrowing(brokenJob, exception);
    assert.deepEqual([jobs, state], [expected, at < 0 ? "locked" : "off"]);
  }
}
END

stet build "$folder/controller.stet" --lib js -o "$folder/library"
"$javascript" "$folder/host.mjs"
