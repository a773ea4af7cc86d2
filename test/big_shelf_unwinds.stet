// Unwinds a big shelf in each way, once the time for cleanup is up. This checks that the package's
// own waits don't get the controller stopped. The simulator doesn't count them in the same way.
import hotplug { Fault, Handlers, Insertion, Sample, Slot, Stage }
import runs
import tasks
import ./common { big_shelf_size, empty_handlers, open_slot, seated, slide_in, up_to_precharge }

type Interruption = deadline | cancel

// Runs the work once the time for cleanup is up, so that each wait of the package's would count.
fn long_after(interruption: Interruption, work: fn()) {
  match interruption {
    :deadline => tasks.limit_waits(0s, () => use_up_time_for(work))
    :cancel => tasks.cancel_when(() => use_up_time_for(work), () => {})
  }
}

fn use_up_time_for(work: fn()) {
  _ = as_cleanup(() => tasks.sleep(1h))
  work()
}

// Each way to unwind a card.
type Call =
  | poll_to_action
  | poll_to_reader
  | pull
  | stall
  | eject
  | restart
  | close
  | feed
  | unwind
  | finish

type Card = in_slot(Slot) | by_hand(Insertion)

// Brings a card far enough in for the call to unwind it.
fn card_for(call: Call, handlers: Handlers) -> Card {
  if call is :feed | :unwind | :finish {
    return :by_hand(slide_in(handlers, as_far_as: :precharge))
  }

  var slot = open_slot(handlers)
  slot.poll(match call {
    :poll_to_action => Sample { time: 0ms, closed: [true, true, true, true, false] }
    :restart => seated
    else => up_to_precharge
  })

  :in_slot(slot)
}

// Makes the call and ends the card, and returns whether its reversal was run.
fn Card.end_with(take self, call: Call) -> Bool {
  match take self {
    :in_slot(slot) => end_slot(slot, call)
    :by_hand(insertion) => end_insertion(insertion, call)
  }
}

fn end_slot(take slot: Slot, call: Call) -> Bool {
  match call {
    :poll_to_action | :poll_to_reader => slot.poll(seated)
    :pull => slot.poll(Sample { time: 1ms, closed: [false; 5] })
    :stall => slot.poll(Sample { ..up_to_precharge, time: 1s })
    :eject => slot.eject()
    :restart => slot.restart(0s)
    else => {}
  }

  if call is not :close and slot.state() is not :locked { panic("the call has to unwind it") }
  slot.close().0 is :locked
}

fn end_insertion(take insertion: Insertion, call: Call) -> Bool {
  if call is :unwind { insertion.unwind() }
  if call is :feed {
    for stage in Stage.all { insertion.feed(:made(stage)) }
  }

  insertion.finish() is :unwound(_, [_])
}

// Makes the call for each card of a big shelf, and returns how many had their reversal run.
fn count_unwound(call: Call, interruption: Interruption) -> Int {
  runs.keeping(() => {
    var handlers = empty_handlers()
    handlers.on_pair(:precharge, () => {}, () => fail Fault { reason: "it ran" })
    handlers.on(:signals, () => {})

    var cards = List<Card>(), count = 0
    for _ in 0..big_shelf_size { cards.push(card_for(call, handlers)) }
    long_after(interruption, () => {
      for card in take replace(edit cards, []) {
        if card.end_with(call) { count += 1 }
      }
    })

    for card in take cards { _ = card.end_with(call) }  // It's empty, but has to be finished.
    count
  })
}

fn main() {
  ways = Call.all.flat_map(call => Interruption.all.map(interruption => (call, interruption)))
  counts = tasks.map(ways, ((call, interruption)) => {
    tasks.isolated(() => count_unwound(call, interruption)) catch tasks.StopReport(_) { 0 }
  })

  for at, way in ways {
    if counts[at] != big_shelf_size { Console.print("cards were left on by {way}") }
  }

  if counts.any(count => count != big_shelf_size) { panic("every card has to be unwound") }
}
