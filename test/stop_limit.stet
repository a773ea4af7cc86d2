// Only the built program shows when the runtime really stops a task under `stop_after_cancel`. This
// checks that it doesn't between a halfway stage's reversal and the earlier stages' undos.
import hotplug { Fault }
import runs
import tasks
import ./common { empty_handlers, slide_in }

shared port Done = Jobs { add, all }

type Jobs { names: List<Text> = [] }

fn Jobs.add(edit self, name: Str) { @names.push(name) }
fn Jobs.all(self) -> List<Text> { @names }

fn after_a_wait(name: Str) {
  if tasks.sleep(200ms) is :woke { Done.add(name) }
}

fn controller() {
  runs.keeping(() => {
    var handlers = empty_handlers()
    handlers.on_pair(:precharge, () => {}, () => after_a_wait("limiter off"))
    handlers.on_pair(:power, () => {}, () => after_a_wait("supply off"))
    handlers.on_pair(:signals, () => {}, () => after_a_wait("bus down"))
    handlers.on(:signals, () => {
      if tasks.sleep(1h) is not :woke { fail Fault { reason: "no link" } }
    })

    _ = slide_in(handlers).finish()
  })
}

fn main() {
  with Done = Jobs {} {
    limits = tasks.Limits { stop_after_cancel: 100ms }
    tasks.limit_waits(500ms, () => {
      tasks.isolated(limits: limits, controller) catch tasks.StopReport { reason: :canceled, .. } {}
    })

    if Done.all() != ["bus down", "supply off", "limiter off"] { panic("the unwind has to end") }
  }
}
