# hotplug
Sequences a hot-swappable card as it slides into a backplane. You register actions and undos for each mating stage (shield, ground, precharge, power, signals), and feed in the contact events. Each stage's actions run as its contact makes. If one fails, or the card is pulled, the completed stages are undone, newest first.

## Using it
Add the package with `stet add PATH/TO/THIS/FOLDER shelf/hotplug`. It needs no grants, since only your own handlers touch the hardware.

```stet
import runs
import shelf/hotplug { Event, Handlers, Stage, Tolerance }

fn main() {
  // The handlers can only be run inside a scope such as this one.
  runs.keeping(() => {
    tolerance = Tolerance { target_millivolts: 12_000, margin_millivolts: 600 }
    var handlers = Handlers.new(tolerance, () => 11_900)  // Read the real voltage here.
    handlers.on(:precharge, () => Console.print("limiter on"))
    handlers.on_undo(:precharge, () => Console.print("limiter off"))
    handlers.on(:power, () => Console.print("supply on"))
    handlers.on_undo(:power, () => Console.print("supply off"))

    var insertion = handlers.begin()
    for stage in Stage.all { insertion.feed(:made(stage)) }
    insertion.feed(:broke(:signals))  // The card is pulled.

    match insertion.finish() {
      :mated => Console.print("mated")
      :unwound(cause, failed_undos) => {
        Console.print("unwound: {cause}")
        for failed in failed_undos { Console.print("the slot may be unsafe: {failed}") }
      }
    }
  })
}
```
This prints `limiter on`, `supply on`, `supply off`, `limiter off` and `unwound: the signals contact broke`. demo/main.stet is a longer program, in which cards also fail.

| Call | What it does |
|-|-|
| `Handlers.new(tolerance, read_precharge)` | Starts one slot's handlers. The reader returns millivolts, and is called just before the power stage. It may wait for the voltage to settle. If it fails or is out of tolerance, the card is unwound. |
| `handlers.on(stage, action)` | Adds an action. A stage's actions run in the order that they were added, until one fails. |
| `handlers.on_undo(stage, undo)` | Adds an undo. A stage's undos run last to first. One that fails is reported, and the rest still run. |
| `handlers.begin()` | Starts an insertion, with no contact made. It can't be copied or dropped, so it has to be finished. |
| `insertion.feed(event)` | Takes `:made(stage)` or `:broke(stage)`, and runs all that it calls for. |
| `insertion.status()` | Returns `:mating`, `:mated` or `:unwound`. |
| `insertion.unwind()` | Undoes the completed stages now, as for an eject button or a card that has stalled. |
| `insertion.finish()` | Returns `:mated` or `:unwound(cause, failed_undos)`. A card that's partway in is unwound first. |

Actions, undos and the reader may use ports, wait, and `fail Fault { reason }`.

- **A stage that fails isn't undone.** An action that fails has to put back what its own stage has done, as the demo's `switch_on_supply` does.
- **Keep the insertion for as long as the card is in,** so that pulling it runs the undos. Finishing a mated card leaves it running, with nothing to undo it.
- **Debounce the contacts first.** Any contact that makes and then breaks is a pull, and an unwound insertion ignores all events. To try again, begin a new one, and feed it the contacts that are still made.
- **A contact that makes early waits** for the stages before it. There's no time limit, so call `unwind` if a card stalls.
- **A pull is only seen when it's fed.** It doesn't interrupt a call of `feed` that's still running actions.
- **A handler shouldn't panic,** since that loses the insertion and runs no undos.

## What's proved
These hold for any events and any failures, as long as no handler panics or calls back into this package. proved.stet has the rules for a whole insertion.
- A stage starts at most once, and only after every earlier stage has succeeded, so none is skipped.
- A stage doesn't start before its contact has made, or after a failure or a pull.
- The power stage starts only if the latest precharge reading was within the registered tolerance.
- An unwind undoes exactly the stages that completed, newest first and once each.
- An insertion finishes with every stage complete or with every completed stage undone, and its outcome says which.
- A pull, a failure or a bad voltage unwinds the card before `feed` returns. Otherwise `feed` doesn't unwind it, and runs every stage whose own and earlier contacts are made.

The proofs treat running a stage, and undoing one, as single steps. What happens inside those is only tested: that the handlers registered for that stage are called in order, that a failed action fails its stage, and that undos carry on after a failed undo, a cancel or a deadline. So are the reported cause and list of failed undos. The tests also compare insertions with a plain model of the rules.
