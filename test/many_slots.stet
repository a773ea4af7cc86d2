// The runtime stops a task that tries 1,000 waits after its time for cleanup is up, which the
// simulator doesn't count in the same way. This checks that a big shelf doesn't add up to that.
import hotplug { Fault, Handlers, Insertion, Sample, Slot, Stage, Tolerance }
import runs
import tasks

const slot_count = 1_500
const tolerance = Tolerance { target_millivolts: 12_000, margin_millivolts: 600 }
const up_to_precharge = Sample { time: 0ms, closed: [true, true, true, false, false] }
const seated = Sample { time: 1ms, closed: [true; 5] }

shared port Reversals = Record { add, take_all }

// Whether each reversal so far had its wait run in full.
type Record { in_time: List<Bool> = [] }

fn Record.add(edit self, is_in_time: Bool) { @in_time.push(is_in_time) }
fn Record.take_all(edit self) -> List<Bool> { replace(edit @in_time, []) }

fn poll_past_deadline() {
  runs.keeping(() => {
    var handlers = Handlers.new(tolerance, () => panic("the voltage isn't read"))
    handlers.on_pair(:precharge, () => {}, () => Reversals.add(tasks.sleep(20ms) is :woke))

    var slots = List<Slot>()
    for _ in 0..slot_count {
      slots.push(Slot.open(handlers, debounce: 0s, stall_limit: 1s))
    }

    for edit slot in slots { slot.poll(up_to_precharge) }
    tasks.limit_waits(0s, () => {
      for edit slot in slots { slot.poll(seated) }
    })

    in_time = Reversals.take_all()
    if in_time.size != slot_count { panic("every limiter has to be switched off") }
    if not in_time.has(true) or not in_time.has(false) { panic("only some have time to wait") }
    for at, slot in take slots {
      (state, latest_unwind) = slot.close()
      if latest_unwind?.cause != :abandoned { panic("the controller gave up on each card") }
      if state != if in_time[at] { :off } else { :locked } { panic("just the late ones lock") }
    }
  })
}

type Interruption = deadline | cancel

// Runs the work once the time for cleanup is up, so that each wait of the package's would count.
fn long_after(interruption: Interruption, work: fn()) {
  match interruption {
    :deadline => tasks.limit_waits(0s, () => use_up_time_for(work))
    :cancel => tasks.cancel_when(() => use_up_time_for(work), () => {})
  }
}

fn use_up_time_for(work: fn()) {
  _ = as_cleanup(() => tasks.sleep(1h))
  work()
}

// Each way to unwind a card.
type Call =
  | poll_to_action
  | poll_to_reader
  | pull
  | stall
  | eject
  | restart
  | close
  | feed
  | unwind
  | finish

// Makes the call for each card of a big shelf, and returns how many had their reversal run.
fn count_unwound(call: Call, interruption: Interruption) -> Int {
  runs.keeping(() => {
    var handlers = Handlers.new(tolerance, () => 12_000)
    handlers.on_pair(:precharge, () => {}, () => fail Fault { reason: "it ran" })
    handlers.on(:signals, () => {})
    if call is :feed | :unwind | :finish {
      count_unwound_by_hand(handlers, call, interruption)
    } else {
      count_unwound_in_slots(handlers, call, interruption)
    }
  })
}

fn count_unwound_in_slots(handlers: Handlers, call: Call, interruption: Interruption) -> Int {
  first = match call {
    :poll_to_action => Sample { time: 0ms, closed: [true, true, true, true, false] }
    :restart => seated
    else => up_to_precharge
  }

  var slots = List<Slot>(), count = 0
  for _ in 0..slot_count {
    slots.push(Slot.open(handlers, debounce: 0s, stall_limit: 1s))
  }

  for edit slot in slots { slot.poll(first) }
  long_after(interruption, () => {
    for _ in 0..slot_count {
      var slot = slots.pop() else panic("there are that many")
      match call {
        :poll_to_action | :poll_to_reader => slot.poll(seated)
        :pull => slot.poll(Sample { time: 1ms, closed: [false; 5] })
        :stall => slot.poll(Sample { ..first, time: 1s })
        :eject => slot.eject()
        :restart => slot.restart(0s)
        else => {}
      }

      if call is not :close and slot.state() is not :locked { panic("the call has to unwind it") }
      if slot.close().0 is :locked { count += 1 }
    }
  })

  for slot in take slots { _ = slot.close() }
  count
}

fn count_unwound_by_hand(handlers: Handlers, call: Call, interruption: Interruption) -> Int {
  var insertions = List<Insertion>(), count = 0
  for _ in 0..slot_count { insertions.push(handlers.begin()) }
  for edit insertion in insertions {
    for stage in Stage.all[..3] { insertion.feed(:made(stage)) }
  }

  long_after(interruption, () => {
    for _ in 0..slot_count {
      var insertion = insertions.pop() else panic("there are that many")
      if call is :unwind { insertion.unwind() }
      if call is :feed {
        for stage in Stage.all { insertion.feed(:made(stage)) }
      }

      if insertion.finish() is :unwound(_, [_]) { count += 1 }
    }
  })

  for insertion in take insertions { _ = insertion.finish() }
  count
}

fn main() {
  ways = Call.all.flat_map(call => Interruption.all.map(interruption => (call, interruption)))
  counts = tasks.map(ways, ((call, interruption)) => {
    tasks.isolated(() => count_unwound(call, interruption)) catch tasks.StopReport(_) { 0 }
  })

  for at, way in ways {
    if counts[at] != slot_count { Console.print("cards were left on by {way}") }
  }

  if counts.any(count => count != slot_count) { panic("every card has to be unwound") }

  with Reversals = Record {} { tasks.isolated(poll_past_deadline) }
}
