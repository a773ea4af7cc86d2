# Reviews

## 2027-01-07, at ef46594
One bug was found. Everything was tried from a separate program that adds the package as README.md says.

### Bug: a cancel can end an unwind between two undos, and leave the supply on
It needs a native controller that runs under `tasks.Limits { stop_after_cancel }`, which isn't set by default, and undos that take longer than that in all.

**Input.** This controller is interrupted after 50 ms, and ejects its card. Each reversal takes 200 ms.
```stet
import runs
import tasks
import shelf/hotplug { Handlers, Sample, Slot, Tolerance }

fn step(name: Str) {
  if tasks.sleep(200ms) is :woke { Console.print(name) }
}

fn controller() {
  runs.keeping(() => {
    tolerance = Tolerance { target_millivolts: 12_000, margin_millivolts: 600 }
    var handlers = Handlers.new(tolerance, () => 11_900)
    handlers.on_pair(:precharge, () => Console.print("limiter on"), () => step("limiter off"))
    handlers.on_pair(:power, () => Console.print("supply on"), () => step("supply off"))
    handlers.on_pair(:signals, () => Console.print("bus up"), () => step("bus down"))
    var slot = Slot.open(handlers, debounce: 0s, stall_limit: 1s)
    slot.poll(Sample { time: 0s, closed: [true; 5] })
    _ = tasks.sleep(1h)
    slot.eject()
    _ = slot.close()
  })
}

fn main() {
  limits = tasks.Limits { stop_after_cancel: 100ms }
  tasks.limit_waits(50ms, () => tasks.isolated(limits: limits, controller))
}
```
**The right answer.** After the card comes up, it should print `bus down`, `supply off` and `limiter off`. NOTES.md gives the undos 5 seconds in all after a cancel or a deadline, and says that every remaining one is called even after that. These need 0.6 s. Its rules 2, 6 and 7 also rule out half an unwind. The limit needn't prevent this, as Stet lets cleanup outlast it: all three run if the caller wraps `slot.eject()` in `as_cleanup`.

**What it did.** It printed `bus down`, and was then stopped inside `eject` with "the work was canceled". The supply and the limiter stayed on, and the slot was lost, with no lock and no report of the undos that were missed. With a limit of 300 ms, only `limiter off` was missed. The same happens in a pull, in a restart, and in the unwind after a cancel or a deadline interrupts a stage.

### For the owner to decide
Each of these was seen, and could hurt a user. Nothing named the first two before this review.
1. **In a JavaScript library, an exception from a driver skips the unwind.** When a host's function for "bus up" threw an `Error`, the exception reached the caller, with the supply and the limiter on and no undo run. One from "bus down" skipped the other undos. That's how Stet treats any exception that a port doesn't declare, but README.md says that the package works in JavaScript and survives a handler's panic. Should it tell drivers to catch their exceptions?
2. **A CPU limit around the controller skips the unwind.** Under `cpu: :total(100ms)`, a signals action that spun for a second got the whole controller stopped, with the supply on. A handler that went over a memory limit, or overflowed its stack, only failed, and the card was unwound.
3. **Calling a restart off drops its off time.** With a 2,000 ms off time, contacts that all read open for the 10 ms debounce time, and then closed, had the card powered again within 41 ms. With no debounce time, one all-open sample was enough. So were `eject` and then `restart(0ms)`. Should a slot keep the time that a card needs to discharge?
4. **A slot whose undos were cut short can be off, and not locked.** An action blocked for 5.2 s under a 50 ms deadline, so every undo's wait ended at once. Undos that didn't fail on that were reported as having worked, with only a line in the log.
5. **A lock ends with its slot.** After "supply off" failed, closing and opening the slot ran "supply on" again with no `clear`. A controller that restarts would do the same.
6. **A slow action leaves later stages to start on an old sample.** After a precharge action of 2 s, the supply came on in the same poll. A card that had been pulled meanwhile would get power on its way out.

### What else was tried, with nothing found
- README.md's example, natively and in JavaScript.
- 20,000 random slots of 100 moves each, against a model in Python that was written for this review. They mixed plain and paired handlers, faults, panics, cancels, restarts, ejects and clears, with tied and backward times, times at both ends of their range, zero and negative limits, and voltages at and just past the tolerance. Every call, state and report agreed, and did so for 500 more in JavaScript.
- Undos that set their own time limit, start or race tasks, save a file, or wait 6 s in `tasks.uncanceled`, with and without a cancel or a deadline, natively and in JavaScript.
- Up to a million pairs whose reversals all fail, with as many samples. The time grew in step, to under a second.

## 2027-01-07, a second review, at e5526bb
Two more bugs were found, from separate programs that add the package as README.md says. The code hasn't changed since the review above, so its bug is still open.

### Bug 1: README.md's example can't be released
**Input.** In a new project, run `stet add PATH/TO/THIS/FOLDER shelf/hotplug`, and write `may use tasks` below its entry in package.stet. Save README.md's example, unchanged, as src/main.stet, and run `stet release`.

**The right answer.** It should release out/main. SPEC.md asks for a package that other programs import, README.md says that it works in a native program or in JavaScript, and a release is how Stet ships either. The same steps do release a program from 2ca4f8f, which is the package and its example just before restarts were added.

**What it did.** It built nothing, and printed this, among other lines:
```text
deps/shelf.hotplug/slot.stet:314: not proved: the proof obligation on line 197 isn't proved. The search reached its limit where the function ends at line 197.
release: FAILED: the claim at deps/shelf.hotplug/slot.stet:314 isn't proved.
```
- It fails in the same way with an empty cache, with `--js`, and with the call of `restart` taken out. So a controller that never restarts a card can't ship after an upgrade either. The importer's `stet prove` and `stet prove --thorough` stop at the same claim.
- Running `stet prove deps` first, which passes, doesn't help. Nor does copying proofs/ into the importer.
- `stet run` and `stet build` work, and a program that only drives an insertion by hand does release. So does the package in its own folder, so its gate doesn't show this.

### Bug 2: a plain deadline or cancel can stop the controller in the middle of a poll
This one is narrow. It needs a controller in a unit of work, such as `tasks.isolated`, though with no limits set. Over 5 seconds after the deadline or the cancel, more than 1,000 of that task's polls have to find an action or the reader due.

**Input.** 1,500 cards have their limiters on, and are polled past a deadline. Each reversal takes 20 ms.
```stet
import runs
import tasks
import shelf/hotplug { Handlers, Sample, Slot, Tolerance }

fn controller() {
  runs.keeping(() => {
    tolerance = Tolerance { target_millivolts: 12_000, margin_millivolts: 600 }
    var handlers = Handlers.new(tolerance, () => 11_900)
    handlers.on_pair(:precharge, () => Console.print("limiter on"), () => {
      _ = tasks.sleep(20ms)
      Console.print("limiter off")
    })

    var slots = List<Slot>()
    for _ in 0..1_500 { slots.push(Slot.open(handlers, debounce: 0s, stall_limit: 1s)) }
    for edit slot in slots { slot.poll(Sample { time: 0ms, closed: [true, true, true, false, false] }) }
    tasks.limit_waits(0s, () => {
      for edit slot in slots { slot.poll(Sample { time: 1ms, closed: [true; 5] }) }
    })

    for slot in take slots { _ = slot.close() }
  })
}

fn main() { tasks.isolated(controller) }
```
**The right answer.** It should print `limiter off` 1,500 times. README.md says that a card with an action or the reader due after a deadline is unwound instead, and that "a plain cancel or deadline doesn't stop" the controller. NOTES.md says that every remaining undo is called, even after the 5 seconds. All 1,500 are printed if `main` calls `controller` directly, or if the late loop calls `eject` in place of `poll`.

**What it did.** It printed `limiter off` 1,247 times, and was then stopped inside `poll` with "a task kept trying to wait after it was canceled". The other 253 limiters stayed on, and every slot was lost. A cancel left 255 on. When the task blocked for 5.1 s before the loop, 1,000 slots were all unwound, and 1,001 weren't.

### For the owner to decide
README.md or NOTES.md allows each of these, and the review above didn't list them. Each was seen, and could hurt a user.
1. **An action that's interrupted isn't reversed, and the slot doesn't lock.** A paired power action switched a second supply on, and then waited for it to settle. A deadline made that wait fail. The slot was off, with no failed undo, and that supply stayed on.
2. **A slow undo holds up the supply's.** After a pull, a "bus down" that took 3 s kept the supply on for those 3 s. Without a cancel or a deadline, nothing limits that.
3. **An eject during the debounce time is lost.** After one all-closed sample, `eject` did nothing, as the slot was still empty. The card came up 10 ms later.
4. **A second restart can't lengthen the wait.** After `restart(0s)` and then `restart(2s)`, the card was powered at the next sample.
5. **An action that ignores how its wait ended counts as having succeeded.** The last action was a 500 ms wait for the link, written `_ = tasks.sleep(500ms)`. A deadline ended it after 50 ms, and the card was mated.
6. **Two kinds of panic leave the supply on, with no undo run.** One is in the controller's own code. The other is in a handler, inside a method that edits a shared value, such as a driver's copy of its registers.
7. **A clock that jumps defeats the time limits.** A jump back of an hour left a card on, without its signals contact, through 50 minutes of samples under a 1 s stall limit. A jump forward ended a 2 s off time at once. The ticket has already accepted this.

### What else was tried, with nothing found
- After a cancel or a deadline: undos that retry with `backoff`, run a child process, use `cores.compute`, start an isolated task, call `cancel_siblings` or wait 3,000 times. An action or an undo that never gives up, with a second slot polled after it. A poll inside `as_cleanup` or `tasks.uncanceled`.
- A SIGTERM under `sockets.until_signal`, and an `AbortSignal` in a JavaScript library, arriving in an action, in an undo or between calls.
- A child process that an action starts and its reversal stops, and an action that reaches the process's memory limit.
- 50,000 slots in tasks at once, which took 0.6 s, and slots on four cores.
- Losing a slot through a list, a map, a box, an assignment or a failure, and changing a tolerance or a report from outside. The compiler refused each.
