// The runtime stops a task that tries 1,000 waits after its time for cleanup is up, which the
// simulator doesn't count in the same way. This checks that a big shelf doesn't add up to that.
import hotplug { Handlers, Sample, Slot, Tolerance }
import runs
import tasks

const slot_count = 1_500
const tolerance = Tolerance { target_millivolts: 12_000, margin_millivolts: 600 }
const up_to_precharge = Sample { time: 0ms, closed: [true, true, true, false, false] }
const seated = Sample { time: 1ms, closed: [true; 5] }

shared port Reversals = Record { add, take_all }

// Whether each reversal so far had its wait run in full.
type Record { in_time: List<Bool> = [] }

fn Record.add(edit self, is_in_time: Bool) { @in_time.push(is_in_time) }
fn Record.take_all(edit self) -> List<Bool> { replace(edit @in_time, []) }

fn poll_past_deadline() {
  runs.keeping(() => {
    var handlers = Handlers.new(tolerance, () => panic("the voltage isn't read"))
    handlers.on_pair(:precharge, () => {}, () => Reversals.add(tasks.sleep(20ms) is :woke))

    var slots = List<Slot>()
    for _ in 0..slot_count {
      slots.push(Slot.open(handlers, debounce: 0s, stall_limit: 1s))
    }

    for edit slot in slots { slot.poll(up_to_precharge) }
    tasks.limit_waits(0s, () => {
      for edit slot in slots { slot.poll(seated) }
    })

    in_time = Reversals.take_all()
    if in_time.size != slot_count { panic("every limiter has to be switched off") }
    if not in_time.has(true) or not in_time.has(false) { panic("only some have time to wait") }
    for at, slot in take slots {
      (state, latest_unwind) = slot.close()
      if latest_unwind?.cause != :abandoned { panic("the controller gave up on each card") }
      if state != if in_time[at] { :off } else { :locked } { panic("just the late ones lock") }
    }
  })
}

fn main() {
  with Reversals = Record {} { tasks.isolated(poll_past_deadline) }
}
