import runs
import sim
import tasks
import ./fixtures/insertions { Extra, failed_undo, panicked, shelf_handlers, slide_in }
import ./fixtures/interruptions { Interruption, interrupt_after }
import ./fixtures/shelf {
  FakeShelf, Shelf, handlers_that_read, twelve_volts, work, work_or_fail_after, work_or_skip_after,
}

with Shelf = FakeShelf.new()

test "each stage's actions run as its contact makes" {
  runs.keeping(() => {
    var insertion = shelf_handlers().begin()
    for stage in Stage.all {
      expect insertion.status() == :mating
      insertion.feed(:made(stage))
      expect Shelf.take_jobs() == if stage is :power { "read, power" } else { stage.name }
    }

    expect insertion.status() == :mated
    expect insertion.finish() == :mated
    expect Shelf.take_jobs() == ""
  })
}

test "a stage needs no actions" {
  runs.keeping(() => {
    expect slide_in(Handlers.new(twelve_volts, () => 12_000)) == :mated
  })
}

test "a failed action unwinds the stages before it, and not its own" {
  Shelf.break_job("precharge")
  outcome = runs.keeping(() => slide_in(shelf_handlers()))
  expect outcome == :unwound(:action_failed(:precharge, Fault { reason: "precharge" }), [])
  expect Shelf.take_jobs() == "shield, ground, precharge, undo ground, undo shield"
}

test "actions run first to last until one fails, and undos run last to first" {
  Shelf.break_job("ground")
  runs.keeping(() => {
    var handlers = shelf_handlers()
    handlers.on(:shield, () => work("lamp"))
    handlers.on_undo(:shield, () => work("undo lamp"))
    handlers.on(:ground, () => work("latch"))
    _ = slide_in(handlers)
  })

  expect Shelf.take_jobs() == "shield, lamp, ground, undo lamp, undo shield"
}

// Handlers with a number of actions and undos for one stage, as for the rails of a supply.
fn rail_handlers(stage: Stage, count: Int) -> Handlers {
  var handlers = Handlers.new(twelve_volts, () => 12_000)
  for rail in 0..count {
    handlers.on(stage, () => work("rail {rail}"))
    handlers.on_undo(stage, () => work("undo rail {rail}"))
  }

  handlers
}

test "all of a stage's actions and undos run, however many there are" {
  count = each(3, 300)
  rails = List.filled_by(count, rail => "rail {rail}")
  runs.keeping(() => {
    var insertion = rail_handlers(each(Stage.all), count).begin()
    for stage in Stage.all { insertion.feed(:made(stage)) }
    expect insertion.status() == :mated
    expect Shelf.take_jobs() == rails.join(", ")

    insertion.unwind()
    expect Shelf.take_jobs() == rails.reversed().map(rail => "undo {rail}").join(", ")
    expect insertion.finish() == :unwound(:abandoned, [])
  })
}

test "any one of a stage's actions can fail it" {
  stage = each(Stage.all)
  broken = each(0..5)
  Shelf.break_job("rail {broken}")
  outcome = runs.keeping(() => slide_in(rail_handlers(stage, 5)))
  expect outcome == :unwound(:action_failed(stage, Fault { reason: "rail {broken}" }), [])
  expect Shelf.take_jobs() == List.filled_by(broken + 1, rail => "rail {rail}").join(", ")
}

const unwound_at_reading =
  "shield, ground, precharge, read, undo precharge, undo ground, undo shield"

test "power stays off if the voltage is out of tolerance" {
  millivolts =
    each(11_399, 12_601, 0, -12_000, 12_000 + (1 << 32), Int.min_value(), Int.max_value())
  Shelf.set_voltage(millivolts)
  expect runs.keeping(() => slide_in(shelf_handlers()))
    == :unwound(:out_of_tolerance(millivolts), [])
  expect Shelf.take_jobs() == unwound_at_reading
}

test "a negative rail gets power at either end of its tolerance, and not if it's reversed" {
  telecom = Tolerance { target_millivolts: -48_000, margin_millivolts: 2_000 }
  outcomes = runs.keeping(() => [-50_000, -46_000, 48_000].map(millivolts => {
    slide_in(Handlers.new(telecom, () => millivolts))
  }))

  expect outcomes == [:mated, :mated, :unwound(:out_of_tolerance(48_000), [])]
}

test "any reading is judged and reported just as the reader gave it" (
  tolerance: Tolerance,
  millivolts: Int,
) {
  outcome = runs.keeping(() => slide_in(Handlers.new(tolerance, () => millivolts)))
  error = i128(millivolts) - tolerance.target_millivolts
  is_good = -i128(tolerance.margin_millivolts) <= error <= tolerance.margin_millivolts
  expect outcome == if is_good { :mated } else { :unwound(:out_of_tolerance(millivolts), []) }
}

test "power stays off if the voltage can't be read" {
  Shelf.break_job("read")
  outcome = runs.keeping(() => slide_in(shelf_handlers()))
  expect outcome == :unwound(:voltage_unreadable(Fault { reason: "read" }), [])
  expect Shelf.take_jobs() == unwound_at_reading
}

test "a mated card that's pulled is unwound once" {
  runs.keeping(() => {
    var insertion = shelf_handlers().begin()
    for stage in Stage.all { insertion.feed(:made(stage)) }
    _ = Shelf.take_jobs()

    insertion.feed(:broke(:signals))
    expect insertion.status() == :unwound
    expect Shelf.take_jobs() == "undo signals, undo power, undo precharge, undo ground, undo shield"

    for stage in reverse Stage.all { insertion.feed(:broke(stage)) }
    insertion.unwind()
    expect insertion.finish() == :unwound(:pulled(:signals), [])
    expect Shelf.take_jobs() == ""
  })
}

test "a pull is reported at the contact that broke first" {
  pulled = each(Stage.all)
  runs.keeping(() => {
    var insertion = shelf_handlers().begin()
    for stage in Stage.all { insertion.feed(:made(stage)) }
    insertion.feed(:broke(pulled))
    for stage in Stage.all { insertion.feed(:broke(stage)) }
    expect insertion.finish() == :unwound(:pulled(pulled), [])
  })
}

test "finishing partway in unwinds the card" {
  runs.keeping(() => {
    var insertion = shelf_handlers().begin()
    insertion.feed(:made(:shield))
    insertion.feed(:made(:ground))
    expect insertion.finish() == :unwound(:abandoned, [])
  })

  expect Shelf.take_jobs() == "shield, ground, undo ground, undo shield"
}

test "an undo that fails is reported, and the others still run" {
  for job in ["precharge", "undo latch"] { Shelf.break_job(job) }
  outcome = runs.keeping(() => {
    var handlers = shelf_handlers()
    handlers.on_undo(:ground, () => work("undo latch"))
    slide_in(handlers)
  })

  expect outcome is :unwound(_, failed_undos)
    and failed_undos == [FailedUndo { stage: :ground, fault: Fault { reason: "undo latch" } }]
  expect Shelf.take_jobs() == "shield, ground, precharge, undo latch, undo ground, undo shield"
}

test "handlers that are added after begin only apply to later insertions" {
  runs.keeping(() => {
    var handlers = shelf_handlers()
    var first = handlers.begin()
    handlers.on(:shield, () => work("lamp"))
    first.feed(:made(:shield))
    handlers.on_undo(:shield, () => work("undo lamp"))
    expect first.finish() == :unwound(:abandoned, [])
    expect Shelf.take_jobs() == "shield, undo shield"

    var second = handlers.begin()
    second.feed(:made(:shield))
    expect second.finish() == :unwound(:abandoned, [])
    expect Shelf.take_jobs() == "shield, lamp, undo lamp, undo shield"
  })
}

test "a second insertion doesn't rely on the first one's voltage" {
  runs.keeping(() => {
    handlers = shelf_handlers()
    expect slide_in(handlers) == :mated
    _ = Shelf.take_jobs()

    Shelf.set_voltage(0)
    expect slide_in(handlers) == :unwound(:out_of_tolerance(0), [])
    expect Shelf.take_jobs() == unwound_at_reading
  })
}

test "a second insertion starts afresh after one that failed" {
  Shelf.break_job("undo ground")
  Shelf.set_voltage(0)
  runs.keeping(() => {
    handlers = shelf_handlers()
    expect slide_in(handlers)
      == :unwound(:out_of_tolerance(0), [failed_undo(:ground, "undo ground")])
    _ = Shelf.take_jobs()

    Shelf.set_voltage(12_000)
    var second = handlers.begin()
    second.feed(:made(:shield))
    expect Shelf.take_jobs() == "shield"
    expect second.finish() == :unwound(:abandoned, [])
    expect Shelf.take_jobs() == "undo shield"

    expect slide_in(handlers) == :mated
    expect Shelf.take_jobs() == "shield, ground, precharge, read, power, signals"
  })
}

test "two open insertions from the same handlers keep their own stages" {
  runs.keeping(() => {
    handlers = shelf_handlers()
    var first = handlers.begin(), second = handlers.begin()
    first.feed(:made(:shield))
    second.feed(:made(:ground))
    expect Shelf.take_jobs() == "shield"

    second.feed(:broke(:ground))
    first.feed(:made(:ground))
    expect second.finish() == :unwound(:pulled(:ground), [])
    expect Shelf.take_jobs() == "ground"
    expect first.finish() == :unwound(:abandoned, [])
    expect Shelf.take_jobs() == "undo ground, undo shield"
  })
}

test "polling a mated card runs nothing, and doesn't read the voltage again" {
  runs.keeping(() => {
    var insertion = shelf_handlers().begin()
    for stage in Stage.all { insertion.feed(:made(stage)) }
    _ = Shelf.take_jobs()

    Shelf.set_voltage(0)
    for stage in Stage.all { insertion.feed(:made(stage)) }
    expect insertion.finish() == :mated
    expect Shelf.take_jobs() == ""
  })
}

test "every undo that fails is reported, in the order that they ran" {
  for job in ["signals", "undo power", "undo fan", "undo relay", "undo ground"] {
    Shelf.break_job(job)
  }

  outcome = runs.keeping(() => {
    var handlers = shelf_handlers()
    for part in ["fan", "lamp", "relay"] { handlers.on_undo(:power, () => work("undo {part}")) }
    slide_in(handlers)
  })

  expect outcome == :unwound(:action_failed(:signals, Fault { reason: "signals" }), [
    failed_undo(:power, "undo relay"),
    failed_undo(:power, "undo fan"),
    failed_undo(:power, "undo power"),
    failed_undo(:ground, "undo ground"),
  ])
}

test "undos that fail in the same way are each reported" {
  for job in ["ground", "undo shield"] { Shelf.break_job(job) }
  outcome = runs.keeping(() => {
    var handlers = shelf_handlers()
    handlers.on_undo(:shield, () => work("undo shield"))
    slide_in(handlers)
  })

  failed = failed_undo(:shield, "undo shield")
  expect outcome is :unwound(_, failed_undos) and failed_undos == [failed, failed]
}

test "a report reads as a sentence" {
  fault = Fault { reason: "no answer" }
  expect "{FailedUndo { stage: :power, fault }}" == "a power undo failed: no answer"
  expect "{Cause.voltage_unreadable(fault)}" == "the precharge voltage couldn't be read: no answer"
  expect "{Cause.abandoned}" == "the controller gave up on the card"
}

test "undos can still wait once a deadline has interrupted an action" {
  outcome = runs.keeping(() => {
    var handlers = Handlers.new(twelve_volts, () => 12_000)
    for stage in Stage.all {
      handlers.on(stage, () => work_or_fail_after(10ms, stage.name))
      handlers.on_undo(stage, () => work_or_fail_after(10ms, "undo {stage.name}"))
    }

    tasks.limit_waits(25ms, () => slide_in(handlers))
  })

  expect outcome == :unwound(:action_failed(:precharge, Fault { reason: "interrupted" }), [])
  expect Shelf.take_jobs() == "shield, ground, undo ground, undo shield"
}

// Handlers whose undos each wait for a time, and whose signals action hangs until it's interrupted.
// They have a last undo that doesn't wait.
fn hanging_handlers(undo_time: Duration) -> Handlers {
  var handlers = Handlers.new(twelve_volts, () => 12_000)
  handlers.on(:signals, () => work_or_fail_after(1h, "signals"))
  handlers.on_undo(:shield, () => work("undo lamp"))
  for stage in Stage.all {
    handlers.on_undo(stage, () => work_or_fail_after(undo_time, "undo {stage.name}"))
  }

  handlers
}

// Slides a card in, in a task that's interrupted after a second.
fn slide_in_interrupted(handlers: Handlers, interruption: Interruption) -> Outcome {
  interrupt_after(1s, interruption, () => slide_in(handlers))
}

const signals_interrupted = Cause.action_failed(:signals, Fault { reason: "interrupted" })

test "undos can wait for nearly 5 seconds after a cancel or a deadline" {
  interruption = each(Interruption.all)
  outcome = runs.keeping(() => slide_in_interrupted(hanging_handlers(1245ms), interruption))
  expect outcome == :unwound(signals_interrupted, [])
  expect Shelf.take_jobs() == "undo power, undo precharge, undo ground, undo shield, undo lamp"
}

test "the undos share those 5 seconds, and the rest still run once they're up" {
  interruption = each(Interruption.all)
  start = Clock.monotonic()
  outcome = runs.keeping(() => slide_in_interrupted(hanging_handlers(2s), interruption))
  expect 6s <= Clock.monotonic() - start <= 6s + 10ms
  expect outcome == :unwound(signals_interrupted, [
    failed_undo(:ground, "interrupted"),
    failed_undo(:shield, "interrupted"),
  ])

  expect Shelf.take_jobs() == "undo power, undo precharge, undo lamp"
}

test "the 5 seconds count from the deadline, and not from the first undo" {
  outcome = runs.keeping(() => {
    var handlers = Handlers.new(twelve_volts, () => 12_000)
    handlers.on_undo(:shield, () => work_or_fail_after(1500ms, "undo shield"))
    handlers.on_undo(:ground, () => work_or_fail_after(1500ms, "undo ground"))
    handlers.on(:precharge, () => {
      // It puts back its own work for 3 of those seconds.
      work_or_fail_after(1h, "precharge") catch fault {
        as_cleanup(() => work_or_fail_after(3s, "discharge"))
        fail fault
      }
    })

    slide_in_interrupted(handlers, :deadline)
  })

  expect outcome is :unwound(_, failed_undos)
    and failed_undos == [failed_undo(:shield, "interrupted")]
  expect Shelf.take_jobs() == "discharge, undo ground"
}

test "an undo that's already waiting isn't interrupted by a cancel or a deadline" {
  interruption = each(Interruption.all)
  Shelf.break_job("ground")
  outcome = runs.keeping(() => {
    var handlers = shelf_handlers()
    handlers.on_undo(:shield, () => work_or_fail_after(3s, "discharge"))
    slide_in_interrupted(handlers, interruption)
  })

  expect outcome == :unwound(:action_failed(:ground, Fault { reason: "ground" }), [])
  expect Shelf.take_jobs() == "shield, ground, discharge, undo shield"
}

test "undos have no time limit unless their task is interrupted" {
  Shelf.break_job("ground")
  outcome = runs.keeping(() => {
    var handlers = shelf_handlers()
    handlers.on_undo(:shield, () => work_or_fail_after(1h, "discharge"))
    slide_in(handlers)
  })

  expect outcome == :unwound(:action_failed(:ground, Fault { reason: "ground" }), [])
  expect Shelf.take_jobs() == "shield, ground, discharge, undo shield"
}

test "power stays off if the reader is interrupted while the voltage settles" {
  interruption = each(Interruption.all)
  outcome = runs.keeping(() => {
    var handlers = Handlers.new(twelve_volts, () => {
      work_or_fail_after(2s, "settle")
      12_000
    })

    handlers.on(:power, () => work("power"))
    handlers.on_undo(:precharge, () => work_or_fail_after(10ms, "undo precharge"))
    slide_in_interrupted(handlers, interruption)
  })

  expect outcome == :unwound(:voltage_unreadable(Fault { reason: "interrupted" }), [])
  expect Shelf.take_jobs() == "undo precharge"
}

test "an action that panics unwinds the stages before it, and not its own" {
  sim.allow_panics(1)
  outcome = runs.keeping(() => {
    var handlers = shelf_handlers()
    handlers.on(:signals, () => panic("a bug in the bus driver"))
    slide_in(handlers)
  })

  expect outcome == :unwound(:action_failed(:signals, panicked), [])
  expect Shelf.take_jobs()
    == "shield, ground, precharge, read, power, signals, "
      + "undo power, undo precharge, undo ground, undo shield"
}

test "an undo that's stopped for retrying past its 5 seconds doesn't hold back the others" {
  interruption = each(Interruption.all)
  outcome = runs.keeping(() => {
    var handlers = hanging_handlers(10ms)
    handlers.on_undo(:power, () => work("undo supply"))
    handlers.on_undo(:power, () => {
      while tasks.sleep(1h) is not :woke {}
    })

    // The runtime only stops a unit of work, such as a request or a worker's job.
    tasks.isolated(() => slide_in_interrupted(handlers, interruption))
  })

  too_late =
    [Stage.power, :precharge, :ground, :shield].map(stage => failed_undo(stage, "interrupted"))
  expect outcome == :unwound(signals_interrupted, [failed_undo(:power, panicked.reason)] + too_late)
  expect Shelf.take_jobs() == "undo supply, undo lamp"
}

unique type Supply {} cleanup Shelf.attempt("supply off")

test "an action that panics has its cleanups run before the earlier stages are undone" {
  sim.allow_panics(1)
  Shelf.add_bug("ramp")
  runs.keeping(() => {
    var handlers = Handlers.new(twelve_volts, () => 12_000)
    handlers.on_undo(:precharge, () => work("undo precharge"))
    handlers.on(:power, () => {
      supply = Supply {}
      work("ramp")
      supply.cancel_cleanup()
    })

    expect slide_in(handlers) == :unwound(:action_failed(:power, panicked), [])
  })

  expect Shelf.take_jobs() == "ramp, supply off, undo precharge"
}

// Handlers that mix pairs with plain actions and undos.
fn card_handlers() -> Handlers {
  var handlers = handlers_that_read()
  handlers.on(:ground, () => work("ground check"))
  handlers.on_undo(:ground, () => work("ground undo"))
  handlers.on_pair(:precharge, () => work("limiter on"), () => work("limiter off"))
  handlers.on_pair(:power, () => work("fan on"), () => work("fan off"))
  handlers.on_pair(:power, () => work("supply on"), () => work("supply off"))
  handlers.on(:power, () => work("power good"))
  handlers.on_undo(:power, () => work("lamp off"))
  handlers.on_pair(:signals, () => work("bus up"), () => work("bus down"))
  handlers
}

const up_to_fan = "ground check, limiter on, read, fan on"
const from_fan = "fan off, limiter off, ground undo"

test "a completed stage's reversals take their places among its undos" {
  runs.keeping(() => {
    var insertion = card_handlers().begin()
    for stage in Stage.all { insertion.feed(:made(stage)) }
    expect Shelf.take_jobs() == "{up_to_fan}, supply on, power good, bus up"

    insertion.feed(:broke(:signals))
    expect Shelf.take_jobs() == "bus down, lamp off, supply off, {from_fan}"
    expect insertion.finish() == :unwound(:pulled(:signals), [])
  })
}

const no_power_good = Cause.action_failed(:power, Fault { reason: "no power good" })

test "a stage that fails halfway has its pairs reversed, and its own undos left alone" {
  Shelf.break_job_with("power good", "no power good")
  expect runs.keeping(() => slide_in(card_handlers())) == :unwound(no_power_good, [])
  expect Shelf.take_jobs() == "{up_to_fan}, supply on, power good, supply off, {from_fan}"
  expect "{no_power_good}" == "a power action failed: no power good"
}

test "a reversal that fails is reported as an undo of its stage, and the rest still run" {
  Shelf.break_job_with("power good", "no power good")
  Shelf.break_job_with("supply off", "stuck")
  stuck = failed_undo(:power, "stuck")
  expect runs.keeping(() => slide_in(card_handlers())) == :unwound(no_power_good, [stuck])
  expect Shelf.take_jobs() == "{up_to_fan}, supply on, power good, supply off, {from_fan}"
  expect "{stuck}" == "a power undo failed: stuck"
}

test "an action that panics isn't reversed, but those before it are" {
  sim.allow_panics(1)
  Shelf.add_bug("supply on")
  expect runs.keeping(() => slide_in(card_handlers()))
    == :unwound(:action_failed(:power, panicked), [])
  expect Shelf.take_jobs() == "{up_to_fan}, supply on, {from_fan}"
}

const gave_up = Outcome.unwound(:abandoned, [])

test "no action starts after one that slept past the deadline" {
  Shelf.linger_after("ground check", 1s)
  expect runs.keeping(() => tasks.limit_waits(50ms, () => slide_in(card_handlers()))) == gave_up
  expect Shelf.take_jobs() == "ground check, ground undo"
}

test "no action starts in a task that was already past its deadline" {
  expect runs.keeping(() => tasks.limit_waits(0s, () => slide_in(card_handlers()))) == gave_up
  expect Shelf.take_jobs() == ""
}

test "a stage that's canceled halfway has its pairs reversed, and they can wait" {
  sim.set_max_delay(0ms)
  Shelf.linger_after("fan on", 1h)
  Shelf.linger_after("fan off", 100ms)
  start = Clock.monotonic()
  interruption = each(Interruption.all)
  expect runs.keeping(() => slide_in_interrupted(card_handlers(), interruption)) == gave_up
  expect Shelf.take_jobs() == "{up_to_fan}, {from_fan}"
  expect Clock.monotonic() - start == 1s + 100ms
}

test "a card whose last action succeeds after a cancel is mated" {
  Shelf.linger_after("bus up", 1h)
  interruption = each(Interruption.all)
  expect runs.keeping(() => slide_in_interrupted(card_handlers(), interruption)) == :mated
  expect Shelf.take_jobs() == "{up_to_fan}, supply on, power good, bus up"
}

test "a cancel doesn't hold up a stage with no actions, but keeps the voltage from being read" {
  runs.keeping(() => {
    var handlers = handlers_that_read()
    for stage in Stage.all { handlers.on_undo(stage, () => work("undo {stage.name}")) }
    expect tasks.limit_waits(0s, () => slide_in(handlers)) == gave_up
  })

  expect Shelf.take_jobs() == "undo precharge, undo ground, undo shield"
}

test "a card with no action left to start is mated after a cancel, and stays mated" {
  Shelf.linger_after("read", 1h)
  runs.keeping(() => {
    var handlers = handlers_that_read()
    for stage in Stage.all { handlers.on_undo(stage, () => work("undo {stage.name}")) }
    interrupt_after(1s, each(Interruption.all), () => {
      var insertion = handlers.begin()
      for stage in Stage.all[..] + Stage.all { insertion.feed(:made(stage)) }
      expect insertion.finish() == :mated
    })
  })

  expect Shelf.take_jobs() == "read"
}

test "a deadline on one event doesn't unwind the card, or hold up the next event" {
  Shelf.linger_after("ground check", 1s)
  runs.keeping(() => {
    var insertion = card_handlers().begin()
    for stage in Stage.all { tasks.limit_waits(500ms, () => insertion.feed(:made(stage))) }
    expect insertion.finish() == :mated
  })
}

// Handlers that all wait before they do their jobs. Each stage begins with a pair.
fn waiting_handlers(extras: [Extra]) -> Handlers {
  var handlers = Handlers.new(twelve_volts, () => 12_000)
  for at, extra in Stage.all.map(Extra.pair) + extras {
    match extra {
      :action(stage) => handlers.on(stage, () => work_or_fail_after(10ms, "extra {at}"))
      :undo(stage) => handlers.on_undo(stage, () => work_or_skip_after(10ms, "undo extra {at}"))
      :pair(stage) => handlers.on_pair(
        stage,
        () => work_or_fail_after(10ms, "extra {at}"),
        () => work_or_skip_after(10ms, "undo extra {at}"),
      )
    }
  }

  handlers
}

type ExtraPosition = Int where 0 <= it <= 12
type InterruptionMillis = Int where 0 <= it <= 200
type StopMillis = Int where 0 <= it <= 12

test "any unwind that begins runs to its end, whenever a limit is to stop the controller" (
  extras: List<Extra>,
  broken: ExtraPosition?,
  is_pulled: Bool,
  interruption: Interruption,
  interrupted_at: InterruptionMillis,
  stopped_after: StopMillis,
) {
  sim.set_max_delay(0ms)
  if broken is some(at) { Shelf.break_job("extra {at}") }
  [unlimited, limited] = [forever, stopped_after * 1ms].map(stop_after_cancel => {
    interrupt_after(interrupted_at * 1ms, interruption, () => {
      tasks.isolated(limits: tasks.Limits { stop_after_cancel }, () => runs.keeping(() => {
        var insertion = waiting_handlers(extras).begin()
        for stage in Stage.all { insertion.feed(:made(stage)) }
        if is_pulled { insertion.feed(:broke(:signals)) } else { insertion.unwind() }
        _ = insertion.finish()
      })) catch tasks.StopReport { reason: :canceled, .. } {}
    })

    Shelf.take_jobs()
  }) else panic("there are two runs")

  // The limit either changes nothing, or stops the controller before its first undo.
  expect limited == unlimited or (unlimited.starts_with(limited) and not limited.contains("undo"))
}

// A wait lasts this many times 300 ms, so that none ends just as the 5 seconds do.
type Beats = Int where 1 <= it <= 12
type Wait = plain | to_own_limit | in_another_task | with_fresh_time

data WaitingUndo { waits: List<(Wait, Beats)>, is_broken: Bool }

// It makes its waits, and takes no notice of how they end.
fn WaitingUndo.run(self, job: Str) {
  for (wait, beats) in @waits {
    time = beats * 300ms
    _ = match wait {
      :plain => tasks.sleep(time)
      :to_own_limit => tasks.limit_waits(time, () => tasks.sleep(1h))
      :in_another_task => tasks.all(() => 0, () => tasks.sleep(time)).1
      :with_fresh_time => tasks.uncanceled(1h, () => tasks.sleep(time))
    }
  }

  work(job)
}

// What has to be reported of undos that run in this order, straight after a cancel or a deadline.
fn expected_failures(undos: [WaitingUndo]) -> List<FailedUndo> {
  var failures = List<FailedUndo>(), elapsed = 0s
  for at, undo in undos {
    var is_cut_short = false
    for (wait, beats) in undo.waits {
      elapsed += beats * 300ms
      if elapsed > 5s and wait is not :with_fresh_time { is_cut_short = true }
    }

    if undo.is_broken {
      failures.push(failed_undo(:signals, "undo {at}"))
    } else if is_cut_short {
      failures.push(failed_undo(:signals, "it ran out of time"))
    }
  }

  failures
}

test "just the undos and reversals that fail or run out of time are reported, and all are run" (
  undos: List<WaitingUndo>,
  is_halfway: Bool,
  interruption: Interruption,
) {
  sim.set_max_delay(0ms)
  outcome = runs.keeping(() => {
    var handlers = Handlers.new(twelve_volts, () => 12_000)
    for at, undo in reverse undos {
      if undo.is_broken { Shelf.break_job("undo {at}") }
      handlers.on_pair(:signals, () => {}, () => undo.run("undo {at}"))
    }

    // This lasts until the interruption, and then the stage either stops halfway or completes.
    handlers.on(:signals, () => if is_halfway {
      work_or_fail_after(1h, "")
    } else {
      work_or_skip_after(1h, "")
    })

    interrupt_after(1s, interruption, () => {
      var insertion = handlers.begin()
      for stage in Stage.all { insertion.feed(:made(stage)) }
      insertion.unwind()
      insertion.finish()
    })
  })

  cause = if is_halfway { signals_interrupted } else { :abandoned }
  expect outcome == :unwound(cause, expected_failures(undos))
  expect Shelf.take_jobs() == List.filled_by(undos.size, at => "undo {at}").join(", ")
}

test "no action starts after a cancel, whichever order the tasks run in" {
  turns = each(0..12)
  _ = simulate(only: [], () => runs.keeping(() => {
    tasks.cancel_when(
      () => slide_in(shelf_handlers()),
      () => {
        for _ in 0..turns { _ = tasks.sleep(0s) }
        _ = Shelf.attempt("cancel")
      },
    )
  }))

  jobs = Shelf.take_jobs().split_text(", ").list()
  canceled_at = jobs.find("cancel") else panic("the other task always ends")
  expect jobs[canceled_at + 1..].all(job => job.starts_with("undo"))
}

test "slots that mate at the same time don't affect each other" {
  Shelf.break_job("1 power")
  outcomes = simulate(only: [], () => runs.keeping(() => tasks.map_index(3, slot => {
    var handlers = Handlers.new(twelve_volts, () => 12_000)
    for stage in Stage.all {
      handlers.on(stage, () => work_or_fail_after(10ms, "{slot} {stage.name}"))
      handlers.on_undo(stage, () => work_or_fail_after(10ms, "{slot} undo {stage.name}"))
    }

    slide_in(handlers)
  })))

  expect outcomes
    == [:mated, :unwound(:action_failed(:power, Fault { reason: "1 power" }), []), :mated]
  undos = Shelf.take_jobs().split_text(", ").filter(job => job.contains("undo")).join(", ")
  expect undos == "1 undo precharge, 1 undo ground, 1 undo shield"
}
