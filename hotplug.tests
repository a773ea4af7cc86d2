// Examples of an insertion that's driven by hand. cancels.tests has those that are interrupted.
import runs
import sim
import tasks
import ./fixtures/insertions {
  card_handlers, failed_undo, from_fan, panicked, shelf_handlers, slide_in, up_to_fan,
}
import ./fixtures/shelf { FakeShelf, Shelf, twelve_volts, work, work_or_fail_after }

with Shelf = FakeShelf.new()

// ---- The order of actions and undos ----

test "each stage's actions run as its contact makes" {
  runs.keeping(() => {
    var insertion = shelf_handlers().begin()
    for stage in Stage.all {
      expect insertion.status() == :mating
      insertion.feed(:made(stage))
      expect Shelf.take_jobs() == if stage is :power { "read, power" } else { stage.name }
    }

    expect insertion.status() == :mated
    expect insertion.finish() == :mated
    expect Shelf.take_jobs() == ""
  })
}

test "a stage needs no actions" {
  runs.keeping(() => {
    expect slide_in(Handlers.new(twelve_volts, () => 12_000)) == :mated
  })
}

test "a failed action unwinds the stages before it, and not its own" {
  Shelf.break_job("precharge")
  outcome = runs.keeping(() => slide_in(shelf_handlers()))
  expect outcome == :unwound(:action_failed(:precharge, Fault { reason: "precharge" }), [])
  expect Shelf.take_jobs() == "shield, ground, precharge, undo ground, undo shield"
}

test "actions run first to last until one fails, and undos run last to first" {
  Shelf.break_job("ground")
  runs.keeping(() => {
    var handlers = shelf_handlers()
    handlers.on(:shield, () => work("lamp"))
    handlers.on_undo(:shield, () => work("undo lamp"))
    handlers.on(:ground, () => work("latch"))
    _ = slide_in(handlers)
  })

  expect Shelf.take_jobs() == "shield, lamp, ground, undo lamp, undo shield"
}

// Handlers with a number of actions and undos for one stage, as for the rails of a supply.
fn rail_handlers(stage: Stage, count: Int) -> Handlers {
  var handlers = Handlers.new(twelve_volts, () => 12_000)
  for rail in 0..count {
    handlers.on(stage, () => work("rail {rail}"))
    handlers.on_undo(stage, () => work("undo rail {rail}"))
  }

  handlers
}

test "all of a stage's actions and undos run, however many there are" {
  count = each(3, 300)
  rails = List.filled_by(count, rail => "rail {rail}")
  runs.keeping(() => {
    var insertion = rail_handlers(each(Stage.all), count).begin()
    for stage in Stage.all { insertion.feed(:made(stage)) }
    expect insertion.status() == :mated
    expect Shelf.take_jobs() == rails.join(", ")

    insertion.unwind()
    expect Shelf.take_jobs() == rails.reversed().map(rail => "undo {rail}").join(", ")
    expect insertion.finish() == :unwound(:abandoned, [])
  })
}

test "any one of a stage's actions can fail it" {
  stage = each(Stage.all)
  broken = each(0..5)
  Shelf.break_job("rail {broken}")
  outcome = runs.keeping(() => slide_in(rail_handlers(stage, 5)))
  expect outcome == :unwound(:action_failed(stage, Fault { reason: "rail {broken}" }), [])
  expect Shelf.take_jobs() == List.filled_by(broken + 1, rail => "rail {rail}").join(", ")
}

// ---- The precharge voltage ----

const unwound_at_reading =
  "shield, ground, precharge, read, undo precharge, undo ground, undo shield"

test "power stays off if the voltage is out of tolerance" {
  millivolts =
    each(11_399, 12_601, 0, -12_000, 12_000 + (1 << 32), Int.min_value(), Int.max_value())
  Shelf.set_voltage(millivolts)
  expect runs.keeping(() => slide_in(shelf_handlers()))
    == :unwound(:out_of_tolerance(millivolts), [])
  expect Shelf.take_jobs() == unwound_at_reading
}

test "a negative rail gets power at either end of its tolerance, and not if it's reversed" {
  telecom = Tolerance { target_millivolts: -48_000, margin_millivolts: 2_000 }
  outcomes = runs.keeping(() => [-50_000, -46_000, 48_000].map(millivolts => {
    slide_in(Handlers.new(telecom, () => millivolts))
  }))

  expect outcomes == [:mated, :mated, :unwound(:out_of_tolerance(48_000), [])]
}

test "any reading is judged and reported just as the reader gave it" (
  tolerance: Tolerance,
  millivolts: Int,
) {
  outcome = runs.keeping(() => slide_in(Handlers.new(tolerance, () => millivolts)))
  error = i128(millivolts) - tolerance.target_millivolts
  is_good = -i128(tolerance.margin_millivolts) <= error <= tolerance.margin_millivolts
  expect outcome == if is_good { :mated } else { :unwound(:out_of_tolerance(millivolts), []) }
}

test "power stays off if the voltage can't be read" {
  Shelf.break_job("read")
  outcome = runs.keeping(() => slide_in(shelf_handlers()))
  expect outcome == :unwound(:voltage_unreadable(Fault { reason: "read" }), [])
  expect Shelf.take_jobs() == unwound_at_reading
}

test "polling a mated card runs nothing, and doesn't read the voltage again" {
  runs.keeping(() => {
    var insertion = shelf_handlers().begin()
    for stage in Stage.all { insertion.feed(:made(stage)) }
    _ = Shelf.take_jobs()

    Shelf.set_voltage(0)
    for stage in Stage.all { insertion.feed(:made(stage)) }
    expect insertion.finish() == :mated
    expect Shelf.take_jobs() == ""
  })
}

// ---- Pulls and endings ----

test "a mated card that's pulled is unwound once" {
  runs.keeping(() => {
    var insertion = shelf_handlers().begin()
    for stage in Stage.all { insertion.feed(:made(stage)) }
    _ = Shelf.take_jobs()

    insertion.feed(:broke(:signals))
    expect insertion.status() == :unwound
    expect Shelf.take_jobs() == "undo signals, undo power, undo precharge, undo ground, undo shield"

    for stage in reverse Stage.all { insertion.feed(:broke(stage)) }
    insertion.unwind()
    expect insertion.finish() == :unwound(:pulled(:signals), [])
    expect Shelf.take_jobs() == ""
  })
}

test "a pull is reported at the contact that broke first" {
  pulled = each(Stage.all)
  runs.keeping(() => {
    var insertion = shelf_handlers().begin()
    for stage in Stage.all { insertion.feed(:made(stage)) }
    insertion.feed(:broke(pulled))
    for stage in Stage.all { insertion.feed(:broke(stage)) }
    expect insertion.finish() == :unwound(:pulled(pulled), [])
  })
}

test "finishing partway in unwinds the card" {
  runs.keeping(() => {
    var insertion = shelf_handlers().begin()
    insertion.feed(:made(:shield))
    insertion.feed(:made(:ground))
    expect insertion.finish() == :unwound(:abandoned, [])
  })

  expect Shelf.take_jobs() == "shield, ground, undo ground, undo shield"
}

// ---- Undos that fail ----

test "an undo that fails is reported, and the others still run" {
  for job in ["precharge", "undo latch"] { Shelf.break_job(job) }
  outcome = runs.keeping(() => {
    var handlers = shelf_handlers()
    handlers.on_undo(:ground, () => work("undo latch"))
    slide_in(handlers)
  })

  expect outcome is :unwound(_, failed_undos)
    and failed_undos == [FailedUndo { stage: :ground, fault: Fault { reason: "undo latch" } }]
  expect Shelf.take_jobs() == "shield, ground, precharge, undo latch, undo ground, undo shield"
}

test "every undo that fails is reported, in the order that they ran" {
  for job in ["signals", "undo power", "undo fan", "undo relay", "undo ground"] {
    Shelf.break_job(job)
  }

  outcome = runs.keeping(() => {
    var handlers = shelf_handlers()
    for part in ["fan", "lamp", "relay"] { handlers.on_undo(:power, () => work("undo {part}")) }
    slide_in(handlers)
  })

  expect outcome == :unwound(:action_failed(:signals, Fault { reason: "signals" }), [
    failed_undo(:power, "undo relay"),
    failed_undo(:power, "undo fan"),
    failed_undo(:power, "undo power"),
    failed_undo(:ground, "undo ground"),
  ])
}

test "undos that fail in the same way are each reported" {
  for job in ["ground", "undo shield"] { Shelf.break_job(job) }
  outcome = runs.keeping(() => {
    var handlers = shelf_handlers()
    handlers.on_undo(:shield, () => work("undo shield"))
    slide_in(handlers)
  })

  failed = failed_undo(:shield, "undo shield")
  expect outcome is :unwound(_, failed_undos) and failed_undos == [failed, failed]
}

test "a report reads as a sentence" {
  fault = Fault { reason: "no answer" }
  expect "{FailedUndo { stage: :power, fault }}" == "a power undo failed: no answer"
  expect "{Cause.voltage_unreadable(fault)}" == "the precharge voltage couldn't be read: no answer"
  expect "{Cause.abandoned}" == "the controller gave up on the card"
}

// ---- Pairs ----

test "a completed stage's reversals take their places among its undos" {
  runs.keeping(() => {
    var insertion = card_handlers().begin()
    for stage in Stage.all { insertion.feed(:made(stage)) }
    expect Shelf.take_jobs() == "{up_to_fan}, supply on, power good, bus up"

    insertion.feed(:broke(:signals))
    expect Shelf.take_jobs() == "bus down, lamp off, supply off, {from_fan}"
    expect insertion.finish() == :unwound(:pulled(:signals), [])
  })
}

const no_power_good = Cause.action_failed(:power, Fault { reason: "no power good" })

test "a stage that fails halfway has its pairs reversed, and its own undos left alone" {
  Shelf.break_job_with("power good", "no power good")
  expect runs.keeping(() => slide_in(card_handlers())) == :unwound(no_power_good, [])
  expect Shelf.take_jobs() == "{up_to_fan}, supply on, power good, supply off, {from_fan}"
  expect "{no_power_good}" == "a power action failed: no power good"
}

test "a reversal that fails is reported as an undo of its stage, and the rest still run" {
  Shelf.break_job_with("power good", "no power good")
  Shelf.break_job_with("supply off", "stuck")
  stuck = failed_undo(:power, "stuck")
  expect runs.keeping(() => slide_in(card_handlers())) == :unwound(no_power_good, [stuck])
  expect Shelf.take_jobs() == "{up_to_fan}, supply on, power good, supply off, {from_fan}"
  expect "{stuck}" == "a power undo failed: stuck"
}

// ---- Panics ----

test "an action that panics unwinds the stages before it, and not its own" {
  sim.allow_panics(1)
  outcome = runs.keeping(() => {
    var handlers = shelf_handlers()
    handlers.on(:signals, () => panic("a bug in the bus driver"))
    slide_in(handlers)
  })

  expect outcome == :unwound(:action_failed(:signals, panicked), [])
  expect Shelf.take_jobs()
    == "shield, ground, precharge, read, power, signals, "
      + "undo power, undo precharge, undo ground, undo shield"
}

test "an action that panics isn't reversed, but those before it are" {
  sim.allow_panics(1)
  Shelf.add_bug("supply on")
  expect runs.keeping(() => slide_in(card_handlers()))
    == :unwound(:action_failed(:power, panicked), [])
  expect Shelf.take_jobs() == "{up_to_fan}, supply on, {from_fan}"
}

unique type Supply {} cleanup Shelf.attempt("supply off")

test "an action that panics has its cleanups run before the earlier stages are undone" {
  sim.allow_panics(1)
  Shelf.add_bug("ramp")
  runs.keeping(() => {
    var handlers = Handlers.new(twelve_volts, () => 12_000)
    handlers.on_undo(:precharge, () => work("undo precharge"))
    handlers.on(:power, () => {
      supply = Supply {}
      work("ramp")
      supply.cancel_cleanup()
    })

    expect slide_in(handlers) == :unwound(:action_failed(:power, panicked), [])
  })

  expect Shelf.take_jobs() == "ramp, supply off, undo precharge"
}

// ---- Several insertions ----

test "handlers that are added after begin only apply to later insertions" {
  runs.keeping(() => {
    var handlers = shelf_handlers()
    var first = handlers.begin()
    handlers.on(:shield, () => work("lamp"))
    first.feed(:made(:shield))
    handlers.on_undo(:shield, () => work("undo lamp"))
    expect first.finish() == :unwound(:abandoned, [])
    expect Shelf.take_jobs() == "shield, undo shield"

    var second = handlers.begin()
    second.feed(:made(:shield))
    expect second.finish() == :unwound(:abandoned, [])
    expect Shelf.take_jobs() == "shield, lamp, undo lamp, undo shield"
  })
}

test "a second insertion doesn't rely on the first one's voltage" {
  runs.keeping(() => {
    handlers = shelf_handlers()
    expect slide_in(handlers) == :mated
    _ = Shelf.take_jobs()

    Shelf.set_voltage(0)
    expect slide_in(handlers) == :unwound(:out_of_tolerance(0), [])
    expect Shelf.take_jobs() == unwound_at_reading
  })
}

test "a second insertion starts afresh after one that failed" {
  Shelf.break_job("undo ground")
  Shelf.set_voltage(0)
  runs.keeping(() => {
    handlers = shelf_handlers()
    expect slide_in(handlers)
      == :unwound(:out_of_tolerance(0), [failed_undo(:ground, "undo ground")])
    _ = Shelf.take_jobs()

    Shelf.set_voltage(12_000)
    var second = handlers.begin()
    second.feed(:made(:shield))
    expect Shelf.take_jobs() == "shield"
    expect second.finish() == :unwound(:abandoned, [])
    expect Shelf.take_jobs() == "undo shield"

    expect slide_in(handlers) == :mated
    expect Shelf.take_jobs() == "shield, ground, precharge, read, power, signals"
  })
}

test "two open insertions from the same handlers keep their own stages" {
  runs.keeping(() => {
    handlers = shelf_handlers()
    var first = handlers.begin(), second = handlers.begin()
    first.feed(:made(:shield))
    second.feed(:made(:ground))
    expect Shelf.take_jobs() == "shield"

    second.feed(:broke(:ground))
    first.feed(:made(:ground))
    expect second.finish() == :unwound(:pulled(:ground), [])
    expect Shelf.take_jobs() == "ground"
    expect first.finish() == :unwound(:abandoned, [])
    expect Shelf.take_jobs() == "undo ground, undo shield"
  })
}

test "insertions that mate at the same time don't affect each other" {
  Shelf.break_job("1 power")
  outcomes = simulate(only: [], () => runs.keeping(() => tasks.map_index(3, slot => {
    var handlers = Handlers.new(twelve_volts, () => 12_000)
    for stage in Stage.all {
      handlers.on(stage, () => work_or_fail_after(10ms, "{slot} {stage.name}"))
      handlers.on_undo(stage, () => work_or_fail_after(10ms, "{slot} undo {stage.name}"))
    }

    slide_in(handlers)
  })))

  expect outcomes
    == [:mated, :unwound(:action_failed(:power, Fault { reason: "1 power" }), []), :mated]
  undos = Shelf.take_jobs().split_text(", ").filter(job => job.contains("undo")).join(", ")
  expect undos == "1 undo precharge, 1 undo ground, 1 undo shield"
}
