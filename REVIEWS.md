# Reviews

## 2027-01-07, at ef46594
One bug was found. Everything was tried from a separate program that adds the package as README.md says.

### Bug: a cancel can end an unwind between two undos, and leave the supply on
It needs a native controller that runs under `tasks.Limits { stop_after_cancel }`, which isn't set by default, and undos that take longer than that in all.

**Input.** This controller is interrupted after 50 ms, and ejects its card. Each reversal takes 200 ms.
```stet
import runs
import tasks
import shelf/hotplug { Handlers, Sample, Slot, Tolerance }

fn step(name: Str) {
  if tasks.sleep(200ms) is :woke { Console.print(name) }
}

fn controller() {
  runs.keeping(() => {
    tolerance = Tolerance { target_millivolts: 12_000, margin_millivolts: 600 }
    var handlers = Handlers.new(tolerance, () => 11_900)
    handlers.on_pair(:precharge, () => Console.print("limiter on"), () => step("limiter off"))
    handlers.on_pair(:power, () => Console.print("supply on"), () => step("supply off"))
    handlers.on_pair(:signals, () => Console.print("bus up"), () => step("bus down"))
    var slot = Slot.open(handlers, debounce: 0s, stall_limit: 1s)
    slot.poll(Sample { time: 0s, closed: [true; 5] })
    _ = tasks.sleep(1h)
    slot.eject()
    _ = slot.close()
  })
}

fn main() {
  limits = tasks.Limits { stop_after_cancel: 100ms }
  tasks.limit_waits(50ms, () => tasks.isolated(limits: limits, controller))
}
```
**The right answer.** After the card comes up, it should print `bus down`, `supply off` and `limiter off`. NOTES.md gives the undos 5 seconds in all after a cancel or a deadline, and says that every remaining one is called even after that. These need 0.6 s. Its rules 2, 6 and 7 also rule out half an unwind. The limit needn't prevent this, as Stet lets cleanup outlast it: all three run if the caller wraps `slot.eject()` in `as_cleanup`.

**What it did.** It printed `bus down`, and was then stopped inside `eject` with "the work was canceled". The supply and the limiter stayed on, and the slot was lost, with no lock and no report of the undos that were missed. With a limit of 300 ms, only `limiter off` was missed. The same happens in a pull, in a restart, and in the unwind after a cancel or a deadline interrupts a stage.

### For the owner to decide
Each of these was seen, and could hurt a user. Nothing named the first two before this review.
1. **In a JavaScript library, an exception from a driver skips the unwind.** When a host's function for "bus up" threw an `Error`, the exception reached the caller, with the supply and the limiter on and no undo run. One from "bus down" skipped the other undos. That's how Stet treats any exception that a port doesn't declare, but README.md says that the package works in JavaScript and survives a handler's panic. Should it tell drivers to catch their exceptions?
2. **A CPU limit around the controller skips the unwind.** Under `cpu: :total(100ms)`, a signals action that spun for a second got the whole controller stopped, with the supply on. A handler that went over a memory limit, or overflowed its stack, only failed, and the card was unwound.
3. **Calling a restart off drops its off time.** With a 2,000 ms off time, contacts that all read open for the 10 ms debounce time, and then closed, had the card powered again within 41 ms. With no debounce time, one all-open sample was enough. So were `eject` and then `restart(0ms)`. Should a slot keep the time that a card needs to discharge?
4. **A slot whose undos were cut short can be off, and not locked.** An action blocked for 5.2 s under a 50 ms deadline, so every undo's wait ended at once. Undos that didn't fail on that were reported as having worked, with only a line in the log.
5. **A lock ends with its slot.** After "supply off" failed, closing and opening the slot ran "supply on" again with no `clear`. A controller that restarts would do the same.
6. **A slow action leaves later stages to start on an old sample.** After a precharge action of 2 s, the supply came on in the same poll. A card that had been pulled meanwhile would get power on its way out.

### What else was tried, with nothing found
- README.md's example, natively and in JavaScript.
- 20,000 random slots of 100 moves each, against a model in Python that was written for this review. They mixed plain and paired handlers, faults, panics, cancels, restarts, ejects and clears, with tied and backward times, times at both ends of their range, zero and negative limits, and voltages at and just past the tolerance. Every call, state and report agreed, and did so for 500 more in JavaScript.
- Undos that set their own time limit, start or race tasks, save a file, or wait 6 s in `tasks.uncanceled`, with and without a cancel or a deadline, natively and in JavaScript.
- Up to a million pairs whose reversals all fail, with as many samples. The time grew in step, to under a second.
