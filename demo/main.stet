// A controller for one slot of a storage shelf, on pretend hardware. It's given four cards in turn.
import hotplug { Event, Fault, Handlers, Outcome, Stage, Tolerance }
import runs

data Card { title: Text, events: List<Event>, millivolts: Int = 11_900, is_shorted: Bool = false }

fn say(line: Str) { Console.print("  {line}") }

fn check_current(card: Card) {
  if card.is_shorted { fail Fault { reason: "overcurrent" } }
}

fn slot_handlers(card: Card) -> Handlers {
  tolerance = Tolerance { target_millivolts: 12_000, margin_millivolts: 600 }
  var handlers = Handlers.new(tolerance, () => card.millivolts)
  handlers.on_pair(:precharge, () => say("current limiter on"), () => say("current limiter off"))
  handlers.on_pair(:power, () => say("supply on"), () => say("supply off"))

  // The check is an action of its own, so that the supply is switched off again if it fails.
  handlers.on(:power, () => check_current(card))
  handlers.on_pair(:signals, () => say("bus up"), () => say("bus down"))
  handlers
}

fn insert(card: Card) -> Outcome {
  // The handlers can only be run inside a scope such as this one.
  runs.keeping(() => {
    var insertion = slot_handlers(card).begin()
    for event in card.events { insertion.feed(event) }
    insertion.finish()
  })
}

fn main() {
  all_the_way = Stage.all.map(Event.made)
  cards = [
    Card { title: "A good card", events: all_the_way },
    Card { title: "A card that's pulled", events: all_the_way[..4] + [Event.broke(:power)] },
    Card { title: "A card that won't precharge", events: all_the_way, millivolts: 7_200 },
    Card { title: "A card with a short", events: all_the_way, is_shorted: true },
  ]

  for card in cards {
    Console.print(card.title)
    match insert(card) {
      :mated => say("mated")
      :unwound(cause, failed_undos) => {
        say("unwound: {cause}")
        for failed in failed_undos { say("the slot may be unsafe: {failed}") }
      }
    }
  }
}
