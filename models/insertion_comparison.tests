// Compares an insertion with its model, over generated handlers, events, failures and cancels.
import runs
import sim
import tasks
import ../fixtures/insertions { Extra, handlers_with }
import ../fixtures/interruptions { Interruption, interrupt_after }
import ../fixtures/shelf { FakeShelf, Shelf }
import ../hotplug { Event, Stage }
import ./insertion_model { InsertionModel }

with Shelf = FakeShelf.new()

// Feeds the events to an insertion and to the model, and compares what they do after each one.
// The controller calls `unwind` just after the event at `eject_at`, if there is one. The
// `hanging` job, or the wait for the `hanging` event, lasts until the task is interrupted.
fn compare_with_model(
  events: [Event],
  broken: [Text],
  millivolts: Int,
  extras: [Extra] = [],
  eject_at: Int? = none,
  buggy: [Text] = [],
  hanging: Text? = none,
) {
  for job in broken { Shelf.break_job(job) }
  for job in buggy { Shelf.add_bug(job) }
  if hanging is some(job) { Shelf.linger_after(job, 1h) }
  sim.allow_panics(buggy.size)
  Shelf.set_voltage(millivolts)
  runs.keeping(() => {
    var insertion = handlers_with(extras).begin()
    var model = InsertionModel { extras, broken, buggy, millivolts, hanging }
    for at, event in events {
      if hanging == "event {at}" {
        _ = tasks.sleep(1h)
        model.is_canceled = true
      }

      insertion.feed(event)
      model.feed(event)
      expect Shelf.take_jobs() == replace(edit model.jobs, []).join(", ")
      expect insertion.status() == model.status()

      if eject_at == at {
        insertion.unwind()
        model.unwind(:abandoned)
        expect Shelf.take_jobs() == replace(edit model.jobs, []).join(", ")
        expect insertion.status() == :unwound
      }
    }

    expect insertion.finish() == model.finish()
    expect Shelf.take_jobs() == model.jobs.join(", ")
  })
}

// A position among the extra handlers, or among the events.
type Position = Int where 0 <= it <= 12

type Job = action(Stage) | undo(Stage) | reading | extra(Position) | reversal(Position)
type Jobs = List<Job> where it.size <= 3
type Millivolts = Int where 11_000 <= it <= 13_000

fn Job.text(self) -> Text {
  match self {
    :action(stage) => "{stage.name}"
    :undo(stage) => "undo {stage.name}"
    :reading => "read"
    :extra(at) => "extra {at}"
    :reversal(at) => "undo extra {at}"
  }
}

test "any events and failures agree with the model" (
  first: List<Stage>,
  rest: List<Event>,
  broken: Jobs,
  millivolts: Millivolts,
) {
  // Random events soon pull the card, so some contacts are made first.
  compare_with_model(first.map(Event.made) + rest, broken.map(job => job.text()), millivolts)
}

test "any handlers, and an eject at any time, agree with the model" (
  extras: List<Extra>,
  broken: List<Job>,
  rest: List<Event>,
  eject_at: Position?,
) {
  events = Stage.all.map(Event.made) + rest
  compare_with_model(events, broken.map(job => job.text()), 12_000, extras, eject_at)
}

test "any handlers that panic agree with the model" (
  extras: List<Extra>,
  broken: Jobs,
  buggy: List<Job>,
  rest: List<Event>,
  eject_at: Position?,
) {
  events = Stage.all.map(Event.made) + rest
  compare_with_model(
    events,
    broken.map(job => job.text()),
    12_000,
    extras,
    eject_at,
    buggy.map(job => job.text()),
  )
}

test "a panic in any one or two handlers, of a card that's pulled, agrees with the model" {
  jobs = Stage.all.map(Job.action) + Stage.all.map(Job.undo) + [Job.reading]
  events = Stage.all.map(Event.made) + [Event.broke(:signals)]
  compare_with_model(events, [], 12_000, buggy: [each(jobs).text(), each(jobs).text()])
}

// Any three handlers for one stage.
fn each_mix(stage: Stage) -> List<Extra> {
  List.filled_by(3, _ => each(Extra.action(stage), :undo(stage), :pair(stage)))
}

test "any mix of handlers, in a stage that stops at any of them, agrees with the model" {
  extras = each_mix(each(Stage.shield, :power))
  stop = "extra {each(0..3)}"
  events = Stage.all.map(Event.made) + [Event.broke(:signals)]
  if each(true, false) {
    compare_with_model(events, [stop, "undo extra 1"], 12_000, extras)
  } else {
    compare_with_model(events, [], 12_000, extras, buggy: [stop, "undo extra 1"])
  }
}

test "a pull at any depth, with any one failure, agrees with the model" {
  stages = Stage.all.first_items(each(0..=5))
  made = if each(true, false) { stages.list() } else { stages.reversed() }
  events = made.map(Event.made) + [Event.broke(each(Stage.all))] + Stage.all.map(Event.made)
  broken = each("", "shield", "ground", "precharge", "read", "power", "signals", "undo ground")
  compare_with_model(events, [broken], each(12_000, 0))
}

test "any set of failed undos, after an eject at any depth, agrees with the model" {
  var broken = List<Text>()
  for stage in Stage.all {
    if each(false, true) { broken.push("undo {stage.name}") }
  }

  compare_with_model(Stage.all.map(Event.made), broken, 12_000, eject_at: each(0..5))
}

type Hang = job(Job) | event(Position)

fn Hang.text(self) -> Text {
  match self {
    :job(job) => job.text()
    :event(at) => "event {at}"
  }
}

test "any handlers, in a task that's interrupted at any point, agree with the model" (
  extras: List<Extra>,
  broken: Jobs,
  buggy: Jobs,
  first: List<Stage>,
  rest: List<Event>,
  millivolts: Millivolts,
  hang: Hang,
  interruption: Interruption,
) {
  interrupt_after(
    10m,
    interruption,
    () => compare_with_model(
      (first + Stage.all).map(Event.made) + rest,
      broken.map(job => job.text()),
      millivolts,
      extras,
      buggy: buggy.map(job => job.text()),
      hanging: hang.text(),
    ),
  )
}

test "an interruption at each job or event, of a card that's pulled, agrees with the model" {
  jobs = Stage.all.map(Job.action) + [Job.reading, :extra(0), :extra(2), :reversal(0)]
  hanging = each(jobs.map(Hang.job) + List.filled_by(6, at => Hang.event(at))).text()
  extras = [Extra.pair(:power), :undo(:power), :pair(:power)]
  events = Stage.all.map(Event.made) + [Event.broke(:signals)]
  broken = each("", hanging)
  interrupt_after(10m, each(Interruption.all), () => {
    compare_with_model(events, [broken], 12_000, extras, hanging: hanging)
  })
}
