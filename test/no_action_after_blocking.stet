// An action that blocks, as a driver's call may, keeps its task busy without ever waiting. Time
// doesn't pass for one in the simulator. This checks that a deadline or a cancel that fell due in
// the meantime still keeps the next action from starting.
import hotplug { Outcome }
import runs
import tasks
import ./common { block_for, empty_handlers, slide_in }

// Slides in a card whose signals stage blocks for 100 ms, and then has one more action.
fn insert_slow_card() -> Outcome {
  runs.keeping(() => {
    var handlers = empty_handlers()
    handlers.on(:signals, () => block_for(100ms))
    handlers.on(:signals, () => {})
    slide_in(handlers).finish()
  })
}

fn main() {
  if insert_slow_card() != :mated { panic("a card that isn't interrupted has to mate") }

  gave_up = Outcome.unwound(:abandoned, [])
  if tasks.limit_waits(20ms, insert_slow_card) != gave_up {
    panic("an action started after a deadline")
  }

  if tasks.cancel_when(insert_slow_card, () => { _ = tasks.sleep(20ms) }) != gave_up {
    panic("an action started after a cancel")
  }
}
