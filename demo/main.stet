// A controller for one slot of a storage shelf, on pretend hardware. It polls a slot as cards come
// and go, restarting one of them, and then drives four insertions by hand.
import hotplug { Event, Fault, Handlers, Outcome, Sample, Slot, Stage, Tolerance }
import runs

data Card {
  title: Text,
  events: List<Event> = [],
  millivolts: Int = 11_900,
  is_shorted: Bool = false,
}

fn say(line: Str) { Console.print("  {line}") }

fn check_current(card: Card) {
  if card.is_shorted { fail Fault { reason: "overcurrent" } }
}

fn slot_handlers(card: Card) -> Handlers {
  tolerance = Tolerance { target_millivolts: 12_000, margin_millivolts: 600 }
  var handlers = Handlers.new(tolerance, () => card.millivolts)
  handlers.on_pair(:precharge, () => say("current limiter on"), () => say("current limiter off"))
  handlers.on_pair(:power, () => say("supply on"), () => say("supply off"))

  // The check is an action of its own, so that the supply is switched off again if it fails.
  handlers.on(:power, () => check_current(card))
  handlers.on_pair(:signals, () => say("bus up"), () => say("bus down"))
  handlers
}

const card_hangs_at = 100

// The time of each poll in ms, and a digit for each contact, shield first, with 1 for closed.
const readings: List<(Int, Text)> = [
  // A card bounces on its way in, is restarted, and is later pulled.
  (0, "11100"),
  (2, "11000"),
  (3, "11111"),
  (13, "11111"),
  (card_hangs_at, "11111"),
  (110, "11111"),
  (310, "11111"),
  (500, "11100"),
  (510, "00000"),
  (520, "00000"),

  // The next one is left halfway in.
  (900, "11100"),
  (910, "11100"),
  (1910, "11100"),
]

fn watch_slot(card: Card) {
  // The handlers can only be run inside a scope such as this one.
  runs.keeping(() => {
    var slot = Slot.open(slot_handlers(card), debounce: 10ms, stall_limit: 1s)
    for (ms, digits) in readings {
      var closed = [false; 5]
      for at in 0..5 { closed[at] = digits[at] == '1' }

      earlier = slot.state()
      slot.poll(Sample { time: ms * 1ms, closed })
      if ms == card_hangs_at { slot.restart(off_time: 200ms) }
      if slot.state() == earlier { continue }

      say("{slot.state().name} at {ms} ms")
      if slot.state() is :off | :locked | :restarting and slot.latest_unwind is some(unwind) {
        say("unwound: {unwind.cause}")
        for failed in unwind.failed_undos { say("the slot may be unsafe: {failed}") }
      }
    }

    (state, _) = slot.close()
    say("closed while {state.name}")
  })
}

fn insert(card: Card) -> Outcome {
  runs.keeping(() => {
    var insertion = slot_handlers(card).begin()
    for event in card.events { insertion.feed(event) }
    insertion.finish()
  })
}

fn main() {
  good = Card { title: "Good cards in a slot" }
  Console.print(good.title)
  watch_slot(good)

  all_the_way = Stage.all.map(Event.made)
  cards = [
    Card { title: "A good card", events: all_the_way },
    Card { title: "A card that's pulled", events: all_the_way[..4] + [Event.broke(:power)] },
    Card { title: "A card that won't precharge", events: all_the_way, millivolts: 7_200 },
    Card { title: "A card with a short", events: all_the_way, is_shorted: true },
  ]

  for card in cards {
    Console.print(card.title)
    match insert(card) {
      :mated => say("mated")
      :unwound(cause, failed_undos) => {
        say("unwound: {cause}")
        for failed in failed_undos { say("the slot may be unsafe: {failed}") }
      }
    }
  }
}
