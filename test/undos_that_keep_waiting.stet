// The runtime stops a task that tries 1,000 waits after its time for cleanup is up, which the
// simulator doesn't count in the same way. This checks that the last undo runs all the same.
import hotplug { Fault }
import runs
import tasks
import ./common { empty_handlers, slide_in }

// Ejects a card in a unit of work that's about to pass its deadline, and returns the faults.
fn eject_late(signals_undos: Int, undo_retries: Int) -> List<Text> {
  tasks.isolated(() => runs.keeping(() => {
    var handlers = empty_handlers()
    handlers.on_undo(:power, () => fail Fault { reason: "the last undo ran" })
    for _ in 0..signals_undos {
      handlers.on_undo(:signals, () => {
        for _ in 0..=undo_retries { _ = tasks.sleep(1h) }
      })
    }

    var insertion = slide_in(handlers)
    tasks.limit_waits(10ms, () => insertion.unwind())
    match insertion.finish() {
      :mated => panic("an ejected card is unwound")
      :unwound(_, failed_undos) => failed_undos.map(failed => failed.fault.reason)
    }
  }))
}

fn main() {
  (after_many, after_stubborn) = tasks.all(
    () => eject_late(signals_undos: 3_000, undo_retries: 0),
    () => eject_late(signals_undos: 1, undo_retries: 1_000_000),
  )

  if after_many != List<Text>.filled(3_000, "it ran out of time") + ["the last undo ran"] {
    panic("many late undos each have to run")
  }

  if after_stubborn != ["the work panicked", "the last undo ran"] {
    panic("an undo that won't give up has to be stopped, and the next one run")
  }
}
