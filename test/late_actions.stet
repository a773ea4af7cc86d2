// An action that blocks, as a driver's call may, keeps its task busy without ever waiting. Time
// doesn't pass for one in the simulator. This checks that a deadline or a cancel that fell due in
// the meantime still keeps the next action from starting.
import hotplug { Handlers, Outcome, Stage, Tolerance }
import runs
import tasks

fn block_for(time: Duration) {
  start = Clock.monotonic()
  while Clock.monotonic() - start < time {}
}

// Slides in a card whose signals stage blocks for 100 ms, and then has one more action.
fn slide_in() -> Outcome {
  runs.keeping(() => {
    tolerance = Tolerance { target_millivolts: 12_000, margin_millivolts: 600 }
    var handlers = Handlers.new(tolerance, () => 12_000)
    handlers.on(:signals, () => block_for(100ms))
    handlers.on(:signals, () => {})

    var insertion = handlers.begin()
    for stage in Stage.all { insertion.feed(:made(stage)) }
    insertion.finish()
  })
}

fn main() {
  if slide_in() != :mated { panic("a card that isn't interrupted has to mate") }

  gave_up = Outcome.unwound(:abandoned, [])
  if tasks.limit_waits(20ms, slide_in) != gave_up { panic("an action started after a deadline") }
  if tasks.cancel_when(slide_in, () => { _ = tasks.sleep(20ms) }) != gave_up {
    panic("an action started after a cancel")
  }
}
