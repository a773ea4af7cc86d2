// Polls a big shelf past a deadline, so that the undos' 5 seconds end partway along it. This checks
// that every card is still unwound, and that just the slots whose reversals were late are locked.
import hotplug { Handlers, Slot }
import runs
import tasks
import ./common { big_shelf_size, open_slot, seated, twelve_volts, up_to_precharge }

shared port Reversals = Record { add, take_all }

// Whether each reversal so far had its wait run in full.
type Record { in_time: List<Bool> = [] }

fn Record.add(edit self, is_in_time: Bool) { @in_time.push(is_in_time) }
fn Record.take_all(edit self) -> List<Bool> { replace(edit @in_time, []) }

fn poll_past_deadline() {
  runs.keeping(() => {
    var handlers = Handlers.new(twelve_volts, () => panic("the voltage isn't read"))
    handlers.on_pair(:precharge, () => {}, () => Reversals.add(tasks.sleep(20ms) is :woke))

    var slots = List<Slot>()
    for _ in 0..big_shelf_size { slots.push(open_slot(handlers)) }
    for edit slot in slots { slot.poll(up_to_precharge) }
    tasks.limit_waits(0s, () => {
      for edit slot in slots { slot.poll(seated) }
    })

    in_time = Reversals.take_all()
    if in_time.size != big_shelf_size { panic("every limiter has to be switched off") }
    if not in_time.has(true) or not in_time.has(false) { panic("only some have time to wait") }
    for at, slot in take slots {
      (state, latest_unwind) = slot.close()
      if latest_unwind?.cause != :abandoned { panic("the controller gave up on each card") }
      if state != if in_time[at] { :off } else { :locked } { panic("just the late ones lock") }
    }
  })
}

fn main() {
  with Reversals = Record {} { tasks.isolated(poll_past_deadline) }
}
