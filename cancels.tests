// What a cancel, a deadline or a stop limit does to an insertion.
import runs
import sim
import tasks
import ./fixtures/insertions {
  Extra, card_handlers, failed_undo, from_fan, panicked, shelf_handlers, slide_in, up_to_fan,
}
import ./fixtures/interruptions { Interruption, interrupt_after }
import ./fixtures/shelf {
  FakeShelf, Shelf, handlers_that_read, twelve_volts, work, work_or_fail_after, work_or_skip_after,
}
import ./hotplug { Cause, FailedUndo, Fault, Handlers, Outcome, Stage }

with Shelf = FakeShelf.new()

// Slides a card in, in a task that's interrupted after a second.
fn slide_in_interrupted(handlers: Handlers, interruption: Interruption) -> Outcome {
  interrupt_after(1s, interruption, () => slide_in(handlers))
}

const gave_up = Outcome.unwound(:abandoned, [])

const signals_interrupted = Cause.action_failed(:signals, Fault { reason: "interrupted" })

// ---- Actions and the reader ----

test "no action starts after one that slept past the deadline" {
  Shelf.linger_after("ground check", 1s)
  expect runs.keeping(() => tasks.limit_waits(50ms, () => slide_in(card_handlers()))) == gave_up
  expect Shelf.take_jobs() == "ground check, ground undo"
}

test "no action starts in a task that was already past its deadline" {
  expect runs.keeping(() => tasks.limit_waits(0s, () => slide_in(card_handlers()))) == gave_up
  expect Shelf.take_jobs() == ""
}

test "no action starts after a cancel, whichever order the tasks run in" {
  turns = each(0..12)
  _ = simulate(only: [], () => runs.keeping(() => {
    tasks.cancel_when(
      () => slide_in(shelf_handlers()),
      () => {
        for _ in 0..turns { _ = tasks.sleep(0s) }
        _ = Shelf.attempt("cancel")
      },
    )
  }))

  jobs = Shelf.take_jobs().split_text(", ").list()
  canceled_at = jobs.find("cancel") else panic("the other task always ends")
  expect jobs[canceled_at + 1..].all(job => job.starts_with("undo"))
}

test "a stage that's canceled halfway has its pairs reversed, and they can wait" {
  sim.set_max_delay(0ms)
  Shelf.linger_after("fan on", 1h)
  Shelf.linger_after("fan off", 100ms)
  start = Clock.monotonic()
  interruption = each(Interruption.all)
  expect runs.keeping(() => slide_in_interrupted(card_handlers(), interruption)) == gave_up
  expect Shelf.take_jobs() == "{up_to_fan}, {from_fan}"
  expect Clock.monotonic() - start == 1s + 100ms
}

test "power stays off if the reader is interrupted while the voltage settles" {
  interruption = each(Interruption.all)
  outcome = runs.keeping(() => {
    var handlers = Handlers.new(twelve_volts, () => {
      work_or_fail_after(2s, "settle")
      12_000
    })

    handlers.on(:power, () => work("power"))
    handlers.on_undo(:precharge, () => work_or_fail_after(10ms, "undo precharge"))
    slide_in_interrupted(handlers, interruption)
  })

  expect outcome == :unwound(:voltage_unreadable(Fault { reason: "interrupted" }), [])
  expect Shelf.take_jobs() == "undo precharge"
}

test "a cancel doesn't hold up a stage with no actions, but keeps the voltage from being read" {
  runs.keeping(() => {
    var handlers = handlers_that_read()
    for stage in Stage.all { handlers.on_undo(stage, () => work("undo {stage.name}")) }
    expect tasks.limit_waits(0s, () => slide_in(handlers)) == gave_up
  })

  expect Shelf.take_jobs() == "undo precharge, undo ground, undo shield"
}

test "a card whose last action succeeds after a cancel is mated" {
  Shelf.linger_after("bus up", 1h)
  interruption = each(Interruption.all)
  expect runs.keeping(() => slide_in_interrupted(card_handlers(), interruption)) == :mated
  expect Shelf.take_jobs() == "{up_to_fan}, supply on, power good, bus up"
}

test "a card with no action left to start is mated after a cancel, and stays mated" {
  Shelf.linger_after("read", 1h)
  runs.keeping(() => {
    var handlers = handlers_that_read()
    for stage in Stage.all { handlers.on_undo(stage, () => work("undo {stage.name}")) }
    interrupt_after(1s, each(Interruption.all), () => {
      var insertion = handlers.begin()
      for stage in Stage.all[..] + Stage.all { insertion.feed(:made(stage)) }
      expect insertion.finish() == :mated
    })
  })

  expect Shelf.take_jobs() == "read"
}

test "a deadline on one event doesn't unwind the card, or hold up the next event" {
  Shelf.linger_after("ground check", 1s)
  runs.keeping(() => {
    var insertion = card_handlers().begin()
    for stage in Stage.all { tasks.limit_waits(500ms, () => insertion.feed(:made(stage))) }
    expect insertion.finish() == :mated
  })
}

// ---- The undos' 5 seconds ----

// Handlers whose undos each wait for a time, and whose signals action hangs until it's interrupted.
// They have a last undo that doesn't wait.
fn hanging_handlers(undo_time: Duration) -> Handlers {
  var handlers = Handlers.new(twelve_volts, () => 12_000)
  handlers.on(:signals, () => work_or_fail_after(1h, "signals"))
  handlers.on_undo(:shield, () => work("undo lamp"))
  for stage in Stage.all {
    handlers.on_undo(stage, () => work_or_fail_after(undo_time, "undo {stage.name}"))
  }

  handlers
}

test "undos can still wait once a deadline has interrupted an action" {
  outcome = runs.keeping(() => {
    var handlers = Handlers.new(twelve_volts, () => 12_000)
    for stage in Stage.all {
      handlers.on(stage, () => work_or_fail_after(10ms, stage.name))
      handlers.on_undo(stage, () => work_or_fail_after(10ms, "undo {stage.name}"))
    }

    tasks.limit_waits(25ms, () => slide_in(handlers))
  })

  expect outcome == :unwound(:action_failed(:precharge, Fault { reason: "interrupted" }), [])
  expect Shelf.take_jobs() == "shield, ground, undo ground, undo shield"
}

test "undos can wait for nearly 5 seconds after a cancel or a deadline" {
  interruption = each(Interruption.all)
  outcome = runs.keeping(() => slide_in_interrupted(hanging_handlers(1245ms), interruption))
  expect outcome == :unwound(signals_interrupted, [])
  expect Shelf.take_jobs() == "undo power, undo precharge, undo ground, undo shield, undo lamp"
}

test "the undos share 5 seconds after a cancel, and the rest still run once they're up" {
  interruption = each(Interruption.all)
  start = Clock.monotonic()
  outcome = runs.keeping(() => slide_in_interrupted(hanging_handlers(2s), interruption))
  expect 6s <= Clock.monotonic() - start <= 6s + 10ms
  expect outcome == :unwound(signals_interrupted, [
    failed_undo(:ground, "interrupted"),
    failed_undo(:shield, "interrupted"),
  ])

  expect Shelf.take_jobs() == "undo power, undo precharge, undo lamp"
}

test "the 5 seconds count from the deadline, and not from the first undo" {
  outcome = runs.keeping(() => {
    var handlers = Handlers.new(twelve_volts, () => 12_000)
    handlers.on_undo(:shield, () => work_or_fail_after(1500ms, "undo shield"))
    handlers.on_undo(:ground, () => work_or_fail_after(1500ms, "undo ground"))
    handlers.on(:precharge, () => {
      // It puts back its own work for 3 of those seconds.
      work_or_fail_after(1h, "precharge") catch fault {
        as_cleanup(() => work_or_fail_after(3s, "discharge"))
        fail fault
      }
    })

    slide_in_interrupted(handlers, :deadline)
  })

  expect outcome is :unwound(_, failed_undos)
    and failed_undos == [failed_undo(:shield, "interrupted")]
  expect Shelf.take_jobs() == "discharge, undo ground"
}

test "an undo that's already waiting isn't interrupted by a cancel or a deadline" {
  interruption = each(Interruption.all)
  Shelf.break_job("ground")
  outcome = runs.keeping(() => {
    var handlers = shelf_handlers()
    handlers.on_undo(:shield, () => work_or_fail_after(3s, "discharge"))
    slide_in_interrupted(handlers, interruption)
  })

  expect outcome == :unwound(:action_failed(:ground, Fault { reason: "ground" }), [])
  expect Shelf.take_jobs() == "shield, ground, discharge, undo shield"
}

test "undos have no time limit unless their task is interrupted" {
  Shelf.break_job("ground")
  outcome = runs.keeping(() => {
    var handlers = shelf_handlers()
    handlers.on_undo(:shield, () => work_or_fail_after(1h, "discharge"))
    slide_in(handlers)
  })

  expect outcome == :unwound(:action_failed(:ground, Fault { reason: "ground" }), [])
  expect Shelf.take_jobs() == "shield, ground, discharge, undo shield"
}

test "an undo that's stopped for retrying past its 5 seconds doesn't hold back the others" {
  interruption = each(Interruption.all)
  outcome = runs.keeping(() => {
    var handlers = hanging_handlers(10ms)
    handlers.on_undo(:power, () => work("undo supply"))
    handlers.on_undo(:power, () => {
      while tasks.sleep(1h) is not :woke {}
    })

    // The runtime only stops a unit of work, such as a request or a worker's job.
    tasks.isolated(() => slide_in_interrupted(handlers, interruption))
  })

  too_late =
    [Stage.power, :precharge, :ground, :shield].map(stage => failed_undo(stage, "interrupted"))
  expect outcome == :unwound(signals_interrupted, [failed_undo(:power, panicked.reason)] + too_late)
  expect Shelf.take_jobs() == "undo supply, undo lamp"
}

// A wait lasts this many times 300 ms, so that none ends just as the 5 seconds do.
type Beats = Int where 1 <= it <= 12
type Wait = plain | to_own_limit | in_another_task | with_fresh_time

data WaitingUndo { waits: List<(Wait, Beats)>, is_broken: Bool }

// It makes its waits, and takes no notice of how they end.
fn WaitingUndo.run(self, job: Str) {
  for (wait, beats) in @waits {
    time = beats * 300ms
    _ = match wait {
      :plain => tasks.sleep(time)
      :to_own_limit => tasks.limit_waits(time, () => tasks.sleep(1h))
      :in_another_task => tasks.all(() => 0, () => tasks.sleep(time)).1
      :with_fresh_time => tasks.uncanceled(1h, () => tasks.sleep(time))
    }
  }

  work(job)
}

// What has to be reported of undos that run in this order, straight after a cancel or a deadline.
fn expected_failures(undos: [WaitingUndo]) -> List<FailedUndo> {
  var failures = List<FailedUndo>(), elapsed = 0s
  for at, undo in undos {
    var is_cut_short = false
    for (wait, beats) in undo.waits {
      elapsed += beats * 300ms
      if elapsed > 5s and wait is not :with_fresh_time { is_cut_short = true }
    }

    if undo.is_broken {
      failures.push(failed_undo(:signals, "undo {at}"))
    } else if is_cut_short {
      failures.push(failed_undo(:signals, "it ran out of time"))
    }
  }

  failures
}

test "just the undos and reversals that fail or run out of time are reported, and all are run" (
  undos: List<WaitingUndo>,
  is_halfway: Bool,
  interruption: Interruption,
) {
  sim.set_max_delay(0ms)
  outcome = runs.keeping(() => {
    var handlers = Handlers.new(twelve_volts, () => 12_000)
    for at, undo in reverse undos {
      if undo.is_broken { Shelf.break_job("undo {at}") }
      handlers.on_pair(:signals, () => {}, () => undo.run("undo {at}"))
    }

    // This lasts until the interruption, and then the stage either stops halfway or completes.
    handlers.on(:signals, () => if is_halfway {
      work_or_fail_after(1h, "")
    } else {
      work_or_skip_after(1h, "")
    })

    interrupt_after(1s, interruption, () => {
      var insertion = handlers.begin()
      for stage in Stage.all { insertion.feed(:made(stage)) }
      insertion.unwind()
      insertion.finish()
    })
  })

  cause = if is_halfway { signals_interrupted } else { :abandoned }
  expect outcome == :unwound(cause, expected_failures(undos))
  expect Shelf.take_jobs() == List.filled_by(undos.size, at => "undo {at}").join(", ")
}

// ---- A limit that stops the controller ----

// Handlers that all wait before they do their jobs. Each stage begins with a pair.
fn waiting_handlers(extras: [Extra]) -> Handlers {
  var handlers = Handlers.new(twelve_volts, () => 12_000)
  for at, extra in Stage.all.map(Extra.pair) + extras {
    match extra {
      :action(stage) => handlers.on(stage, () => work_or_fail_after(10ms, "extra {at}"))
      :undo(stage) => handlers.on_undo(stage, () => work_or_skip_after(10ms, "undo extra {at}"))
      :pair(stage) => handlers.on_pair(
        stage,
        () => work_or_fail_after(10ms, "extra {at}"),
        () => work_or_skip_after(10ms, "undo extra {at}"),
      )
    }
  }

  handlers
}

type ExtraPosition = Int where 0 <= it <= 12
type InterruptionMillis = Int where 0 <= it <= 200
type StopMillis = Int where 0 <= it <= 12

test "any unwind that begins runs to its end, whenever a limit is to stop the controller" (
  extras: List<Extra>,
  broken: ExtraPosition?,
  is_pulled: Bool,
  interruption: Interruption,
  interrupted_at: InterruptionMillis,
  stopped_after: StopMillis,
) {
  sim.set_max_delay(0ms)
  if broken is some(at) { Shelf.break_job("extra {at}") }
  [unlimited, limited] = [forever, stopped_after * 1ms].map(stop_after_cancel => {
    interrupt_after(interrupted_at * 1ms, interruption, () => {
      tasks.isolated(limits: tasks.Limits { stop_after_cancel }, () => runs.keeping(() => {
        var insertion = waiting_handlers(extras).begin()
        for stage in Stage.all { insertion.feed(:made(stage)) }
        if is_pulled { insertion.feed(:broke(:signals)) } else { insertion.unwind() }
        _ = insertion.finish()
      })) catch tasks.StopReport { reason: :canceled, .. } {}
    })

    Shelf.take_jobs()
  }) else panic("there are two runs")

  // The limit either changes nothing, or stops the controller before its first undo.
  expect limited == unlimited or (unlimited.starts_with(limited) and not limited.contains("undo"))
}
