# hotplug
This package brings a hot-swappable card up safely as it slides into a backplane. The card's contacts make in five stages: shield, ground, precharge, power and signals. You register actions for each stage, and pass in readings of the contacts. The package runs each stage's actions as its contact makes. If an action fails, or the card stalls or is pulled, it *unwinds* the card, which means that it undoes what was done, newest first.

## Bringing a card up
Add the package with `stet add PATH/TO/THIS/FOLDER shelf/hotplug`. Then write `may use tasks` below its entry in package.stet, since it runs each handler in a task of its own. Save this as src/main.stet, and run it with `stet run src/main.stet`.

```stet
import runs
import shelf/hotplug { Handlers, Sample, Slot, Tolerance }

fn main() {
  // The handlers can only be run inside a scope such as this one.
  runs.keeping(() => {
    tolerance = Tolerance { target_millivolts: 12_000, margin_millivolts: 600 }
    var handlers = Handlers.new(tolerance, () => 11_900)  // Read the real voltage here.
    handlers.on_pair(:precharge, () => Console.print("limiter on"), () => Console.print("limiter off"))
    handlers.on_pair(:power, () => Console.print("supply on"), () => Console.print("supply off"))

    // Read the real contacts at each poll, and take its time as `Clock.monotonic() - start`.
    var slot = Slot.open(handlers, debounce: 10ms, stall_limit: 1s)
    slot.poll(Sample { time: 0ms, closed: [true, true, true, true, true] })
    slot.poll(Sample { time: 10ms, closed: [true, true, true, true, true] })  // The card comes up.
    slot.poll(Sample { time: 500ms, closed: [true, true, true, true, false] })  // It's pulled.

    (state, latest_unwind) = slot.close()
    Console.print("the slot is {state.name}")
    if latest_unwind is some(unwind) {
      Console.print("unwound: {unwind.cause}")
      for failed in unwind.failed_undos { Console.print("the slot may be unsafe: {failed}") }
    }
  })
}
```
It prints this:
```text
limiter on
supply on
supply off
limiter off
the slot is off
unwound: the signals contact broke
```
demo/main.stet is a longer program, in which cards also bounce, stall and fail.

## Handlers
| Call | What it does |
|-|-|
| `Handlers.new(tolerance, read_precharge)` | Starts a set of handlers. The reader returns millivolts, and is called once, just before the power stage. If it fails or is out of tolerance, the card is unwound. |
| `handlers.on_pair(stage, action, reversal)` | Adds an action and its reversal. An unwind runs the reversal if the action succeeded, even if the stage stopped halfway. |
| `handlers.on(stage, action)` | Adds an action. A stage's actions run in the order that they were added, until one fails. |
| `handlers.on_undo(stage, undo)` | Adds an undo, which only runs if its stage completed. A stage's undos and reversals run last to first. |

A handler may use ports, wait, and `fail Fault { reason }`. One that panics counts as having failed. An undo or reversal that fails is reported, and the rest still run.

## Slots
| Call | What it does |
|-|-|
| `Slot.open(handlers, debounce, stall_limit)` | Opens an empty slot, with the handlers as they are now. It has to be closed. |
| `slot.poll(Sample { time, closed })` | Takes the time since any fixed start, and whether each contact reads closed, shield first. It runs whatever is due. |
| `slot.state()` | Returns `:empty`, `:mating`, `:mated`, `:off`, `:locked` or `:restarting`. |
| `slot.latest_unwind` | Holds the `cause` and the `failed_undos` of the latest unwind, or none. |
| `slot.eject()` | Unwinds a mating or mated card. |
| `slot.clear()` | Makes a locked slot empty if its card has come out, and otherwise off. |
| `slot.close()` | Ejects a mating card, leaves a mated one on, and returns the state and the latest unwind. |

A contact makes once it has read closed for the debounce time. If a made contact reads open, the card has been pulled. A mating card stalls once the stall limit has passed since a contact last made, if the first one that isn't made reads open.

After an unwind, the slot is off until all five contacts have read open for the debounce time. If an undo or reversal failed, it's locked instead, until you clear it.

## Restarting a card
`slot.restart(off_time)` unwinds a mated card, and gives it one more try once the off time has passed. It also gives one to a card that's off with all five contacts made. To see it, put these lines before the pull in the example:

```stet
    slot.restart(off_time: 100ms)
    slot.poll(Sample { time: 20ms, closed: [true, true, true, true, true] })
    slot.poll(Sample { time: 120ms, closed: [true, true, true, true, true] })  // It comes up again.
```
The off time counts from the first sample after the restart, so take that sample's time after `restart` has returned. An open contact, an eject or a close calls the restart off, and leaves the slot off.

## Driving an insertion by hand
Each card in a slot is an insertion. If your hardware already gives debounced events, you can drive one yourself.

| Call | What it does |
|-|-|
| `handlers.begin()` | Starts an insertion, with the handlers as they are now. It has to be finished. |
| `insertion.feed(event)` | Takes `:made(stage)` or `:broke(stage)`, and runs whatever is due. |
| `insertion.status()` | Returns `:mating`, `:mated` or `:unwound`. |
| `insertion.unwind()` | Unwinds the card now. There's no stall limit, so call this if a card stalls. |
| `insertion.finish()` | Unwinds a mating card, and returns `:mated` or `:unwound(cause, failed_undos)`. |

Feed the open contacts before the made ones, or a stage could start on a contact that has just broken. To try an unwound card again, begin a new insertion, and feed it the contacts that are still made. After a pull, first wait until the card is seated again or right out, or you'd power it up on its way out.

## What can leave a card on
- **Only a pair is reversed when its stage stops halfway.** So use a pair for anything that you switch on.
- **An action that fails or panics isn't reversed.** So switch on in one action and check the result in the next. Otherwise the action has to put back its own work, which a value with a `cleanup` does even after a panic.
- **An undo can fail or hang.** Look at `failed_undos`, since an unwind only means that each was run. A slow undo holds up the later ones.
- **A lock ends with its slot.** A new slot starts empty, and brings up a seated card even if it was left on.
- **Closing a slot or finishing an insertion leaves a mated card on,** and a later pull then runs no undos.
- **A pull or a stall is only seen when you poll or feed.** It doesn't interrupt a call that's still running actions. A voltage that sags after it was read isn't seen at all.
- **A clock that jumps or wraps upsets the time limits.** After a jump back, the slot's time stands still until your clock catches up, so no card stalls, though a pull still counts. A jump forward cuts an off time short.
- **If your controller is stopped, the remaining undos don't run.** A panic in its own code does that, and so does a handler's panic inside a method that edits a shared value. So can a `cpu` limit on its task.

Cancels and libraries have limits of their own, which the next two sections give.

## Cancels and deadlines
After a cancel or a deadline, no action starts and the voltage isn't read. Where one of those is due, the card is unwound instead. That's all that a cancel does, so **a mated card stays on.**

**The undos and reversals then have 5 seconds in all.** After that the rest still run, but their waits end at once. One whose wait is cut short has failed with the reason `it ran out of time`. So has one that then asks about the cancel, as with `tasks.is_canceled`, or reaches the limit of `tasks.uncanceled`. An undo that needs longer can do its work inside `tasks.uncanceled`.

**An undo that waits inside a cleanup of its own has to report its own failure.** The package can't see that a wait in `as_cleanup`, or in a value's `cleanup`, was cut short.

**A `stop_after_cancel` limit can stop your controller before an unwind or after one,** though never during one. The first leaves the card as it was, and the second loses the report and any lock. So make the limit long enough for an interrupted action to return, and for your controller to eject its cards.

## Drivers in a library
The package works in a native program or in JavaScript, but not in a library that's built for C or Wasm.

In a JavaScript library, **an exception from the host's driver ends the whole call, and leaves the card on.** So have the host catch its own exceptions and answer with a case, and have each handler and the reader turn that into a fault.

```stet
pub port Drivers {
  run(job: Str) -> done | failed(Text)
}

// Call this from each handler, as in `() => drive("bus up")`.
fn drive(job: Str) fails Fault {
  if Drivers.run(job) is :failed(reason) { fail Fault { reason } }
}
```
The host passes this object to your exports, as `{ Drivers }`.
```js
const Drivers = {
  run(job) {
    try {
      hardware.run(job); // Call the real driver here.
      return "done";
    } catch (error) {
      return { tag: "failed", value: String(error?.message ?? error) };
    }
  },
};
```
If a driver returns a promise, declare its operation with `within`, `await` it inside the `try`, and fail on every answer but `:done`. Such an operation is a wait, so it might not be called once an unwind's 5 seconds are up.

## What's proved
These hold for any samples, events, failures and number of handlers. They assume that no handler hangs, ends the process or calls back into this package, and that nothing stops your controller in the middle of a call.

For every insertion, whether you drive it or a slot does:
- Actions start in order, at most once each, and only when their contact has made and every earlier action has succeeded. None starts after a failure or a pull.
- The voltage is read at most once, after precharge has completed and the power contact has made. No power or signals action starts unless it was within the tolerance.
- A pull, a failure, a bad voltage or a cancel that holds back a handler unwinds the card before `feed` returns. Otherwise `feed` runs every stage that's due.
- An unwind runs the undos of just the stages that completed, and the reversals of just the actions that succeeded, newest first and once each.
- An insertion finishes fully mated or fully unwound, and its outcome says which. It gives the first thing that went wrong, and just the undos and reversals that failed.

For a slot:
- A stage only starts when its contact and every earlier one has read closed for the debounce time, and still does.
- A sample unwinds a card for a pull, a stall, a failure, a bad voltage or a cancel that holds back a handler, and for nothing else. The latest unwind lists just the undos and reversals that failed in it.
- A failed undo or reversal locks the slot, and nothing else does. A locked slot starts no action until it's cleared, and an off one starts none until it has been empty or is restarted.
- A restart starts no action before its off time has passed, or once it has been called off. The card is only mated again if every stage has run and the voltage has been read afresh.
- Ejecting, clearing, closing and restarting change the slot's state as this page says, and start no action.

The compiler also refuses a program that drops an insertion or a slot, or ends one twice.

The proofs are about the calls of `run_action`, `run_undo` and `read_voltage`, in running.stet, each of which runs one handler. They don't say what your handlers do to the hardware, or that an undo works.

## What's only tested
- Those three functions call the right handler, and pass on its fault or its reading. A panic counts as a failure.
- No action starts, and the voltage isn't read, after a cancel or a deadline. The 5 seconds and `stop_after_cancel` work as above, and a controller with 1,500 slots still unwinds them all.
- A slot passes on the cause after a failure, a bad voltage or a cancel. Failed undos are listed once each in the order that they ran, and reports have the right wording.
- Insertions and slots don't affect each other, even if they share handlers or run at the same time.
- A driver that's written as above gets its card unwound.
- A new project can release the example, with or without the restart, and a program that makes every call in the tables, natively and as JavaScript.
- Polling a mated card allocates nothing.

Insertions and slots are also compared with plain models of the rules, over generated handlers, readings, failures and cancels. That a slot doesn't grow with each card was only measured by hand.
