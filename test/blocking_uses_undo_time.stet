// Time doesn't pass in the simulator for an action that blocks. This checks that when one has used
// up the undos' 5 seconds, each reversal that then tries to wait is reported, and locks the slot.
import hotplug { Fault, Sample }
import runs
import tasks
import ./common { block_for, empty_handlers, open_slot }

fn expect_locked(supply_can_stick: Bool, failed_undos: [Text]) {
  runs.keeping(() => {
    var handlers = empty_handlers()
    handlers.on_pair(:precharge, () => {}, () => { _ = tasks.sleep(20ms) })
    handlers.on_pair(
      :power,
      () => block_for(5200ms),
      () => {
        if tasks.sleep(20ms) is not :woke and supply_can_stick { fail Fault { reason: "stuck" } }
      },
    )
    handlers.on_pair(:signals, () => panic("it's too late"), () => { _ = tasks.sleep(20ms) })

    var slot = open_slot(handlers)
    tasks.limit_waits(50ms, () => slot.poll(Sample { time: 0ms, closed: [true; 5] }))
    (:locked, some(unwind)) = slot.close() else panic("the slot has to be locked")
    if unwind.cause != :abandoned { panic("no action starts after the deadline") }
    if unwind.failed_undos.map(failed => "{failed}") != failed_undos {
      panic("each reversal that was cut short has to be reported")
    }
  })
}

fn main() {
  limiter: Text = "a precharge undo failed: it ran out of time"
  expect_locked(supply_can_stick: false, ["a power undo failed: it ran out of time", limiter])
  expect_locked(supply_can_stick: true, ["a power undo failed: stuck", limiter])
}
