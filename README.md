# hotplug
Sequences a hot-swappable card as it slides into a backplane. You register actions and undos for each mating stage (shield, ground, precharge, power, signals), and give a slot raw readings of the contacts. It debounces them, and each stage's actions run as its contact makes. If one fails, or the card stalls or is pulled, what was done is undone, newest first. A card that's still seated can be restarted.

## Using it
Add the package with `stet add PATH/TO/THIS/FOLDER shelf/hotplug`. Then write `may use tasks` below its entry in package.stet, since it runs each handler in a task of its own. It needs no other grant, as only your own handlers touch the hardware. It works in a native program or in JavaScript, but not in a library that's built for C or Wasm.

```stet
import runs
import shelf/hotplug { Handlers, Sample, Slot, Tolerance }

fn main() {
  // The handlers can only be run inside a scope such as this one.
  runs.keeping(() => {
    tolerance = Tolerance { target_millivolts: 12_000, margin_millivolts: 600 }
    var handlers = Handlers.new(tolerance, () => 11_900)  // Read the real voltage here.
    handlers.on_pair(:precharge, () => Console.print("limiter on"), () => Console.print("limiter off"))
    handlers.on_pair(:power, () => Console.print("supply on"), () => Console.print("supply off"))

    // Read the real contacts at each poll, and take its time as `Clock.monotonic() - start`.
    var slot = Slot.open(handlers, debounce: 10ms, stall_limit: 1s)
    slot.poll(Sample { time: 0ms, closed: [true, true, true, true, true] })
    slot.poll(Sample { time: 10ms, closed: [true, true, true, true, true] })

    slot.restart(off_time: 100ms)  // The card has hung, so cycle its power.
    slot.poll(Sample { time: 20ms, closed: [true, true, true, true, true] })
    slot.poll(Sample { time: 120ms, closed: [true, true, true, true, true] })  // It comes up again.
    slot.poll(Sample { time: 150ms, closed: [true, true, true, true, false] })  // The card is pulled.

    (state, latest_unwind) = slot.close()
    Console.print(state.name)
    if latest_unwind is some(unwind) {
      Console.print("unwound: {unwind.cause}")
      for failed in unwind.failed_undos { Console.print("the slot may be unsafe: {failed}") }
    }
  })
}
```
This prints `limiter on`, `supply on`, `supply off` and `limiter off` twice over, and then `off` and `unwound: the signals contact broke`. demo/main.stet is a longer program, in which cards also bounce, stall and fail.

### A slot
| Call | What it does |
|-|-|
| `Slot.open(handlers, debounce, stall_limit)` | Opens an empty slot, with the handlers as they are now. Either time may be zero. It can't be copied or dropped, so it has to be closed. |
| `slot.poll(Sample { time, closed })` | Takes the time since any fixed start, and whether each contact reads closed, shield first. It deals with a pull or a restart, then the stages that are due, and then a stall. |
| `slot.state()` | Returns `:empty`, `:mating`, `:mated`, `:off`, `:locked` or `:restarting`. |
| `slot.latest_unwind` | Holds the `cause` and the `failed_undos` of the latest unwind, or none. |
| `slot.restart(off_time)` | Unwinds a mated card, with the cause `the controller restarted the card`, and leaves the slot restarting. An off slot with all five contacts made is left restarting too, with no handler run. Otherwise it does nothing. The off time may be zero. |
| `slot.eject()` | Unwinds a mating or mated card, with the cause `the controller gave up on the card`, or calls a restart off. Otherwise it does nothing. |
| `slot.clear()` | Makes a locked slot empty if its card has come out, as below, and otherwise off. It runs no handler, and does nothing in any other state. |
| `slot.close()` | Ejects a mating card, leaves a mated one on, calls a restart off, and returns the final state and the latest unwind. |

- **A contact makes** once it has read closed in every sample since one that's at least the debounce time old. In an empty slot, that begins a card, so one that's already seated comes up.
- **A made contact that reads open is a pull,** at once. If several do, the cause names the one nearest to signals.
- **A mating card stalls,** and is unwound, if the stall limit has passed since one of its contacts last made, and the first contact that isn't made reads open. The cause is `:stalled(contact)`.
- **After any unwind but a restart's, the slot is off,** and starts nothing unless you restart it. It's empty again once all five contacts have read open for the debounce time. **If an undo or reversal failed, it's locked instead,** even in a restart, until you clear it.
- **A restarting slot waits for the off time,** which counts from the first sample after the restart. So take that sample's time after `restart` has returned. At the first sample at which it has passed, the card comes up as a new insertion, with its voltage read afresh. Each restart gives it one try.
- **A contact that reads open calls a restart off,** even in the sample at which it's due, and so does ejecting or closing. No handler runs, the latest unwind stays as it was, and the slot is off.
- **Use a clock that doesn't jump or wrap.** A time that's earlier than the latest so far counts as that latest time. So the slot's time stands still until your clock catches up, which holds up debouncing, stalls and restarts, though a pull still counts. A jump forward counts as time that has passed, so it cuts an off time short.
- **Keep polling.** A pull or a stall is only seen in a sample, and a pull doesn't interrupt a poll that's still running actions.

### Handlers
| Call | What it does |
|-|-|
| `Handlers.new(tolerance, read_precharge)` | Starts one slot's handlers. The reader returns millivolts, and is called just before the power stage. It may wait for the voltage to settle. If it fails or is out of tolerance, the card is unwound. |
| `handlers.on_pair(stage, action, reversal)` | Adds an action and its reversal, as `on` and then `on_undo` would. But if the stage stops halfway, the reversals of its actions that succeeded still run, last to first, before any earlier stage is undone. |
| `handlers.on(stage, action)` | Adds an action. A stage's actions run in the order that they were added, until one fails. |
| `handlers.on_undo(stage, undo)` | Adds an undo, which only runs if its stage completed. A stage's undos, reversals included, run last to first. One that fails is reported, and the rest still run. |

Actions, undos, reversals and the reader may use ports, wait, and `fail Fault { reason }`. One that panics is logged, and counts as having failed with the reason `the work panicked`. An exception from a library's host doesn't, so write its drivers as "Drivers in a library" says, below.

- **Use a pair for anything that you switch on,** since a stage that stops halfway doesn't run the undos from `on_undo`.
- **An action that fails or panics isn't reversed.** So switch on in one action and check the result in the next, as the demo does. Otherwise the action has to put back its own work, which a value with a `cleanup` does even after a panic.
- **After a cancel or a deadline, no action starts and the voltage isn't read.** Where one is due, the card is unwound instead, with the cause `the controller gave up on the card`. That's all that a cancel does, so a mated card stays on, and a stage with no action left to start still completes. An action that fails because it was interrupted is still the cause.
- **After a cancel or a deadline, the undos and reversals have 5 seconds in all.** If the end of those cuts short a wait in one, it has failed with the reason `it ran out of time`, unless it failed or panicked by itself. The rest still run. One that doesn't wait, only reaches a time limit of its own, or takes longer inside `tasks.uncanceled` hasn't failed. Once the time is up, asking about it, as with `tasks.is_canceled`, or reaching the limit of `tasks.uncanceled` also counts as being cut short.
- **Don't put an undo's waits in `as_cleanup`, or in a value's `cleanup`.** It already runs as a cleanup, and the package can't see that a wait inside another was cut short. An undo that has one must fail by itself if that happens.
- **A `stop_after_cancel` limit on your controller doesn't end an unwind that has begun.** It may still stop the controller before one, which leaves the card as it was, or after one, which loses the report and any lock. So make the limit long enough for an interrupted action to return, and for your controller to eject its cards.
- **`poll`, `restart`, `eject`, `close`, `feed`, `unwind` and `finish` may wait,** even if no handler does. So other tasks can run between two handlers.
- **A panic in the controller's own code loses the slot or the insertion,** and runs no undos. So does a handler's panic inside a method that edits a shared value, which ends the process.

#### Drivers in a library
If you build your controller as a library, **an exception from the host's driver ends the whole call.** No package can catch it, so no undo runs, and the card is left on. So have the host catch its own exceptions and answer with a case, and have the handler turn that into a fault. The card is then unwound as for any other failure.

```stet
pub port Drivers {
  run(job: Str) -> done | failed(Text)
}

// Call this from each handler, as in `() => drive("bus up")`.
fn drive(job: Str) fails Fault {
  if Drivers.run(job) is :failed(reason) { fail Fault { reason } }
}
```
The host passes this object to your exports, as `{ Drivers }`.
```js
const Drivers = {
  run(job) {
    try {
      hardware.run(job); // Call the real driver here.
      return "done";
    } catch (error) {
      return { tag: "failed", value: String(error?.message ?? error) };
    }
  },
};
```
Do the same for the reader. If a driver returns a promise, declare its operation with `within`, `await` it inside the `try`, and fail on every answer but `:done`. Such an operation is a wait, so it may not be called once an unwind's 5 seconds are up.

### An insertion by hand
Each card in a slot is an insertion. If your hardware already gives clean events, you can drive one yourself.

| Call | What it does |
|-|-|
| `handlers.begin()` | Starts an insertion, with no contact made. It can't be copied or dropped, so it has to be finished. |
| `insertion.feed(event)` | Takes `:made(stage)` or `:broke(stage)`, and runs all that it calls for. |
| `insertion.status()` | Returns `:mating`, `:mated` or `:unwound`. |
| `insertion.unwind()` | Undoes the completed stages now, as for an eject button or a card that has stalled. |
| `insertion.finish()` | Returns `:mated` or `:unwound(cause, failed_undos)`. A card that's partway in is unwound first. |

- **Keep the insertion for as long as the card is in,** so that pulling it runs the undos. Finishing a mated card leaves it running, with nothing to undo it.
- **Debounce the contacts first.** Any contact that makes and then breaks is a pull, and an unwound insertion ignores all events. To try again, begin a new one, and feed it the contacts that are still made. After a pull, first wait for the card to be seated again or right out, or you'd power up a card that's on its way out.
- **A contact that makes early waits** for the stages before it. There's no time limit, so call `unwind` if a card stalls.
- **A pull is only seen when it's fed.** It doesn't interrupt a call of `feed` that's still running actions. When you poll, feed the open contacts before the made ones, or a stage could start on a contact that has just broken.

## What's proved
These hold for any events, any failures and any number of handlers, as long as no handler hangs, ends the process or calls back into this package.

**They also assume that nothing stops your controller in the middle of a call.** If something does, the remaining undos don't run, and the card may be left on. A plain cancel or deadline doesn't stop it. A `cpu` limit on its task can, and so can an exception that a library's host doesn't catch. A `stop_after_cancel` limit can stop it before an unwind or after one.

slot.stet and contacts.stet have the rules for a slot, and proved.stet has those for a whole insertion, and for the samples that follow a restart.

For a slot, with any samples:
- Any undo or reversal that fails locks the slot, and nothing else does. It then starts no action, and stays locked, until it's cleared.
- A stage starts, or the voltage is read, only when its contact and every earlier one has read closed for the debounce time, and still does. That goes by the latest sample, and by the samples' times.
- If a mating or mated card's made contact reads open, that sample starts no stage, undoes every stage that had completed, and names the broken contact nearest to signals.
- A sample unwinds a card if it's pulled, it stalls, an action or the reader fails, the voltage is bad, or a cancel keeps an action or the reader from starting. It does so for nothing else. A stall is named as the cause if nothing else went wrong.
- Unless the slot is off, locked or restarting, a card is mating once any contact has made, and mated once all five have.
- An off slot starts no action, and is empty just when all five contacts have read open for the debounce time.
- Restarting, ejecting, clearing and closing do what the table under "A slot" says, and start no action.
- A restarting slot starts no action until its off time has passed, counted from the first sample after the restart. Nothing changes that off time while the slot waits.
- At the first sample at which the off time has passed, the card gets its one try. It's only mated if every stage has run and the voltage has been read again.
- An open contact, an eject or a close calls a restart off, and runs no action or undo. No action then starts until the slot has been empty, or is restarted again. Either of those may power the card before the old off time is up.
- The latest unwind lists just the undos and reversals that failed during it. Only another unwind changes it.

For an insertion, whether you drive it or a slot does:
- `on`, `on_undo` and `on_pair` add their handlers to the end of their own stage, and change nothing else. A reversal is tied to the action that it came with. An insertion keeps the handlers that it began with.
- No action starts until every action of every earlier stage has succeeded, so no stage is skipped. The order is shield, ground, precharge, power and signals. A stage's actions start in the order that they were added, and at most once each.
- No action starts before its stage's contact has made, or after a failure or a pull.
- The voltage is read at most once, after precharge has completed and the power contact has made. No power or signals action starts unless that reading was within the registered tolerance.
- An unwind runs every undo of the stages that completed, once each, even if some fail. The newest stage goes first, and a stage's undos run last to first. An undo from `on_undo` never runs for a stage that didn't complete.
- When a card is unwound, every paired action that succeeded has had its reversal run once, newest first, and no other has. A stage that stops halfway has its reversals run before any earlier stage is undone.
- An insertion never forgets a completed stage, counts one as completed or undone without running it, or revives an unwound card.
- An insertion finishes with every action having succeeded or with every completed stage undone, and its outcome says which.
- A pull, a failure or a bad voltage unwinds the card before `feed` returns. So does a cancel that keeps an action or the reader from starting. No action starts after that.
- Otherwise `feed` runs every stage whose own and earlier contacts are made, and unwinds nothing. The card is mated once all five have completed.
- The cause that `finish` returns is the first thing that went wrong, with the right stage, fault or reading. That a slot passes it on after a failure, a bad voltage or a cancel is only tested.
- Every undo or reversal that failed is reported with its stage and fault, and no other is.

The compiler refuses a program that drops an insertion or a slot, or ends one twice, and test/misuse.sh checks that it does. It also refuses a new function in hotplug.stet that ends an insertion other than through `finish`, since the plan inside one has to be finished too. test/one_ending.sh checks that, and fails if anything else in hotplug.stet or plan.stet takes an insertion or a plan apart.

**Where the proofs stop.** A claim can't name a stored handler. So the proofs are about the calls of three one-line functions in hotplug.stet, `run_action`, `run_undo` and `read_voltage`, each of which runs one handler through handler.stet. The compiler refuses any other way to run one from outside that file. The proofs don't say what your handlers do to the hardware, or that an undo works. Nor would anything catch a new function in hotplug.stet that gave a running insertion other handlers, or one in plan.stet that changed what a plan has recorded.

## What's only tested
- That those three functions call the right handler, and pass on its fault or its reading unchanged.
- That no action starts, and the voltage isn't read, after a cancel or a deadline, and that nothing else holds one back in that way.
- That a handler that panics counts as one that failed.
- That the failed undos are listed in the order that they ran, with one entry for each, even if two are alike.
- That undos and reversals can wait after a cancel or a deadline, for the 5 seconds that NOTES.md gives them, and that the rest still run after that.
- That one whose wait is cut short by the end of those 5 seconds counts as one that failed.
- That a `stop_after_cancel` limit doesn't end an unwind partway, and that a plain cancel or deadline doesn't stop a controller, even one with 1,500 slots to unwind.
- That a driver that's written as above gets its card unwound, in a JavaScript library.
- That a new project can release the first example, and a program that makes every call in the tables, natively and as JavaScript.
- That insertions or slots don't affect each other, whether they share their handlers or run in tasks at the same time.
- The wording of a cause and of a failed undo.

The tests also compare each handler call, status and outcome with a plain model of the rules, over generated handlers, pairs, events, ejects, failures, panics, cancels and deadlines. A slot is compared with a model that keeps every sample, over generated readings, times, failures, cancels, restarts, ejects and clears.

Polling a mated card is tested to allocate nothing. That a slot doesn't grow with each card was measured by hand. A program took 1.3 MB for a thousand cards, and the same for ten million.
