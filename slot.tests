// Examples of a slot. A sample is written as its time in ms, and a digit for each contact.
import random
import runs
import sim
import tasks
import ./contacts { closed_where, sample }
import ./fixtures/interruptions { Interruption, interrupt_after }
import ./fixtures/shelf {
  FakeShelf, Shelf, handlers_that_read, work, work_or_fail_after, work_or_skip_after,
}
import ./hotplug { Action, Fault }

with Shelf = FakeShelf.new()

// ---- Helpers ----

// A pair each for precharge, power and signals. The reversals are given in the order that they run.
fn handlers_reversed_by(
  take bus_down: Action,
  take supply_off: Action,
  take limiter_off: Action,
) -> Handlers {
  var handlers = handlers_that_read()
  handlers.on_pair(:precharge, () => work("limiter on"), limiter_off)
  handlers.on_pair(:power, () => work("supply on"), supply_off)
  handlers.on_pair(:signals, () => work("bus up"), bus_down)
  handlers
}

fn paired_handlers() -> Handlers {
  handlers_reversed_by(() => work("bus down"), () => work("supply off"), () => work("limiter off"))
}

const comes_up = "limiter on, read, supply on, bus up"
const goes_down = "bus down, supply off, limiter off"

// Runs the steps on a new slot, and then closes it.
fn with_slot(
  steps: fn(edit Slot),
  debounce: Duration = 10ms,
  stall_limit: Duration = 1s,
) -> (SlotState, Unwind?) {
  runs.keeping(() => {
    var slot = Slot.open(paired_handlers(), debounce, stall_limit)
    steps(edit slot)
    slot.close()
  })
}

// Polls each of the samples, and expects the same state and calls after every one.
fn Slot.expect_after(edit self, samples: Str, state: SlotState, calls: Str = "") {
  for written in samples.words() {
    @poll(sample(written))
    expect (written, @state(), Shelf.take_jobs()) == (written, state, "{calls}")
  }
}

fn Slot.expect_restart(edit self, off_time: Duration, state: SlotState, calls: Str = "") {
  @restart(off_time)
  expect (@state(), Shelf.take_jobs()) == (state, "{calls}")
}

fn Slot.cause(self) -> Text {
  if @latest_unwind is some(unwind) { "{unwind.cause}" } else { "" }
}

fn Slot.failed_undos(self) -> List<Text> {
  unwind = @latest_unwind else return []
  unwind.failed_undos.map(failed => "{failed}")
}

fn unwound_by(cause: Cause) -> Unwind { Unwind { cause, failed_undos: [] } }

// ---- Cards that come and go ----

test "a card whose contacts bounce comes up as each one settles" {
  closed = with_slot(slot => {
    expect slot.state() == :empty
    slot.expect_after("0:11100 2:11000 3:11100", :empty)
    slot.expect_after("10:11100 12:11110", :mating)
    slot.expect_after("13:11111", :mating, "limiter on")
    slot.expect_after("22:11111", :mating, "read, supply on")
    slot.expect_after("23:11111", :mated, "bus up")
    expect slot.latest_unwind is none
  })

  expect closed == (:mated, none) and Shelf.take_jobs() == ""
}

test "after a pull, the next card only comes up once the slot has been empty" {
  closed = with_slot(slot => {
    slot.expect_after("0:11111", :empty)
    slot.expect_after("10:11111", :mated, comes_up)
    slot.expect_after("50:11100", :off, goes_down)
    expect slot.cause() == "the signals contact broke"
    slot.expect_after("70:11111 90:11111 100:00000 105:10000 106:00000 115:00000", :off)
    slot.expect_after("116:00000 200:11111", :empty)
    slot.expect_after("210:11111", :mated, comes_up)
    expect slot.cause() == "the signals contact broke"
  })

  expect closed == (:mated, unwound_by(:pulled(:signals))) and Shelf.take_jobs() == ""
}

test "a pull comes before a stage that's due in the same sample" {
  _ = with_slot(slot => {
    slot.expect_after("0:11100", :empty)
    slot.expect_after("10:11100", :mating, "limiter on")
    slot.expect_after("15:11110", :mating)
    slot.expect_after("25:10110", :off, "limiter off")
    expect slot.cause() == "the ground contact broke"
  })
}

test "time that goes back doesn't settle a contact, or hide a pull" {
  _ = with_slot(slot => {
    slot.expect_after("5000000000:11111 4000000000:11111 5000000009:11111", :empty)
    slot.expect_after("5000000010:11111", :mated, comes_up)
    slot.expect_after("7:11110", :off, goes_down)
    expect slot.cause() == "the signals contact broke"
  })
}

test "the sample that showed a pull counts toward the slot's being empty" {
  _ = with_slot(slot => {
    slot.expect_after("0:11111", :empty)
    slot.expect_after("10:11111", :mated, comes_up)
    slot.expect_after("20:00000", :off, goes_down)
    slot.expect_after("29:00000", :off)
    slot.expect_after("30:00000", :empty)
  })

  _ = with_slot(debounce: 0ms, slot => {
    slot.expect_after("0:11111", :mated, comes_up)
    slot.expect_after("0:00000", :empty, goes_down)
    slot.expect_after("0:11111", :mated, comes_up)
  })
}

test "a contact that makes out of order begins a card, which can be pulled" {
  _ = with_slot(slot => {
    slot.expect_after("0:00010", :empty)
    slot.expect_after("10:00010", :mating)
    slot.expect_after("11:00000", :off)
    expect slot.cause() == "the power contact broke"
  })
}

test "a card that failed isn't powered again while it's still seated" {
  Shelf.break_job("bus up")
  _ = with_slot(slot => {
    slot.expect_after("0:11111", :empty)
    slot.expect_after("10:11111", :off, "{comes_up}, supply off, limiter off")
    expect slot.cause() == "a signals action failed: bus up"
    slot.expect_after("20:11111 30:00001 50:00001 60:11111 5000:11111", :off)
  })
}

test "a reader that fails leaves the slot off, and the card isn't tried again" {
  Shelf.break_job_with("read", "no answer")
  _ = with_slot(debounce: 0ms, slot => {
    slot.expect_after("0:11111", :off, "limiter on, read, limiter off")
    expect slot.cause() == "the precharge voltage couldn't be read: no answer"
    slot.expect_after("5000:11111", :off)
  })
}

test "a thousand good cards, with up to 5 ms of bounce, each come up and go down once" {
  var rng = random.new(1), time = 0ms
  _ = with_slot(slot => {
    for _ in 0..1_000 {
      // Each contact changes 3 ms after the one before it, and reads at random for the next 5.
      for is_going_in in [true, false] {
        for ms in 0..30 {
          closed = closed_where(at => {
            age = ms - 3 * if is_going_in { at } else { 4 - at }
            if 0 <= age < 5 { rng.below(2) == 0 } else { (age >= 5) == is_going_in }
          })

          time += 1ms
          slot.poll(Sample { time, closed })
        }

        expect (slot.state(), Shelf.take_jobs())
          == if is_going_in { (SlotState.mated, "{comes_up}") } else { (:empty, "{goes_down}") }
      }
    }
  })
}

test "polling a mated card allocates nothing, however many samples there are" {
  _ = with_slot(slot => {
    slot.expect_after("0:11111", :empty)
    slot.expect_after("10:11111", :mated, comes_up)
    allocated = sim.bytes_allocated(() => {
      for ms in 11..10_000 { slot.poll(Sample { time: ms * 1ms, closed: [true; 5] }) }
    })

    expect allocated == 0
  })
}

// ---- Ejecting and closing ----

test "closing unwinds a mating card, and does nothing to an empty slot" {
  expect with_slot(slot => slot.expect_after("0:11111", :empty)) == (:empty, none)
  expect Shelf.take_jobs() == ""

  closed = with_slot(debounce: 0ms, slot => slot.expect_after("0:11100", :mating, "limiter on"))
  expect closed == (:off, unwound_by(:abandoned)) and Shelf.take_jobs() == "limiter off"
}

test "with no debounce time, a card comes up at once, and can be ejected or closed on" {
  closed = with_slot(debounce: 0ms, slot => {
    slot.expect_after("0:11111", :mated, comes_up)
    slot.eject()
    expect slot.state() == :off and Shelf.take_jobs() == goes_down
    expect slot.cause() == "the controller gave up on the card"
    slot.expect_after("1:11111", :off)
    slot.expect_after("2:00000", :empty)
    slot.expect_after("3:11100", :mating, "limiter on")
  })

  expect closed == (:off, unwound_by(:abandoned)) and Shelf.take_jobs() == "limiter off"
}

test "ejecting unwinds a mating card, and does nothing to a slot that's empty or off" {
  closed = with_slot(slot => {
    slot.expect_after("0:11100", :empty)
    slot.eject()
    expect slot.state() == :empty and slot.latest_unwind is none
    slot.expect_after("10:11100", :mating, "limiter on")
    slot.eject()
    expect slot.state() == :off and Shelf.take_jobs() == "limiter off"

    slot.expect_after("20:00000", :off)
    slot.expect_after("30:00000 40:10000", :empty)
    slot.expect_after("50:10000", :mating)
    slot.expect_after("60:00000", :off)
    slot.eject()
  })

  expect closed == (:off, unwound_by(:pulled(:shield))) and Shelf.take_jobs() == ""
}

// ---- Locks ----

const stuck = FailedUndo { stage: :power, fault: Fault { reason: "stuck" } }

// Brings a card up and pulls it, with a supply that won't switch off.
fn Slot.lock(edit self) {
  Shelf.break_job_with("supply off", "stuck")
  @expect_after("0:11111", :empty)
  @expect_after("10:11111", :mated, comes_up)
  @expect_after("20:00000", :locked, goes_down)
}

test "a failed undo locks the slot until it's cleared, and a seated card then has to come out" {
  _ = with_slot(slot => {
    slot.lock()
    expect slot.latest_unwind == Unwind { cause: :pulled(:signals), failed_undos: [stuck] }
    expect "{stuck}" == "a power undo failed: stuck"
    slot.expect_after("30:00000 40:11111 50:11111", :locked)
    slot.clear()
    expect slot.state() == :off and Shelf.take_jobs() == ""
    slot.expect_after("60:11111 70:00000", :off)
    slot.expect_after("80:00000 90:11111", :empty)
    slot.expect_after("100:11111", :mated, comes_up)
  })
}

test "a slot that's cleared after its card has come out is empty at once" {
  closed = with_slot(slot => {
    slot.lock()
    slot.expect_after("30:00000", :locked)
    slot.clear()
  })

  expect closed == (:empty, Unwind { cause: :pulled(:signals), failed_undos: [stuck] })
  expect Shelf.take_jobs() == ""
}

test "ejecting or closing doesn't unlock a slot" {
  (state, _) = with_slot(slot => {
    slot.lock()
    slot.eject()
    slot.expect_after("30:00000 40:11111 50:11111", :locked)
  })

  expect state == :locked and Shelf.take_jobs() == ""
}

test "a failed reversal in a stage that stopped halfway locks the slot" {
  Shelf.break_job("power good")
  Shelf.break_job_with("supply off", "stuck")
  runs.keeping(() => {
    var handlers = paired_handlers()
    handlers.on(:power, () => work("power good"))
    var slot = Slot.open(handlers, debounce: 0ms, stall_limit: 1s)
    slot.expect_after(
      "0:11111",
      :locked,
      "limiter on, read, supply on, power good, supply off, limiter off",
    )

    slot.expect_after("1:00000 2:11111", :locked)
    _ = slot.close()
  })
}

test "a reversal that panics locks the slot, and the rest still run" {
  sim.allow_panics(1)
  Shelf.add_bug("supply off")
  _ = with_slot(debounce: 0ms, slot => {
    slot.expect_after("0:11111", :mated, comes_up)
    slot.expect_after("10:11110", :locked, goes_down)
    expect slot.cause() == "the signals contact broke"
    expect slot.failed_undos() == ["a power undo failed: the work panicked"]
  })
}

test "an undo that fails as the slot is closed leaves it locked" {
  Shelf.break_job_with("supply off", "stuck")
  closed = with_slot(debounce: 0ms, slot => {
    slot.expect_after("0:11110", :mating, "limiter on, read, supply on")
  })

  expect closed == (:locked, Unwind { cause: :abandoned, failed_undos: [stuck] })
}

test "clearing does nothing to a slot that isn't locked" {
  _ = with_slot(debounce: 0ms, slot => {
    for written in ["0:00000", "1:11100", "2:11111", "3:11110"] {
      slot.poll(sample(written))
      state = slot.state()
      _ = Shelf.take_jobs()
      slot.clear()
      expect slot.state() == state and Shelf.take_jobs() == ""
    }
  })
}

test "a lock ends with its slot" {
  Shelf.break_job_with("supply off", "stuck")
  runs.keeping(() => {
    handlers = paired_handlers()
    var first = Slot.open(handlers, debounce: 0ms, stall_limit: 1s)
    first.expect_after("0:11111", :mated, comes_up)
    first.eject()
    expect first.close() == (:locked, Unwind { cause: :abandoned, failed_undos: [stuck] })
    expect Shelf.take_jobs() == goes_down

    var second = Slot.open(handlers, debounce: 0ms, stall_limit: 1s)
    expect second.state() == :empty and second.latest_unwind is none
    second.expect_after("10:11111", :mated, comes_up)
    _ = second.close()
  })
}

// ---- Stalls ----

test "a card that rests halfway in is unwound at the stall limit" {
  _ = with_slot(slot => {
    slot.expect_after("0:11100", :empty)
    slot.expect_after("10:11100", :mating, "limiter on")
    slot.expect_after("1009:11100", :mating)
    slot.expect_after("1010:11100", :off, "limiter off")
    expect slot.cause() == "the card stalled before the power contact"
    slot.expect_after("1020:11111 1030:11111", :off)
  })
}

test "a late poll isn't a stall, and a mated card never stalls" {
  _ = with_slot(slot => {
    slot.expect_after("0:11100", :empty)
    slot.expect_after("10:11100", :mating, "limiter on")
    slot.expect_after("5000:11111", :mating)
    slot.expect_after("5010:11111", :mated, "read, supply on, bus up")
    slot.expect_after("6010:11111 5000000000:11111", :mated)
  })
}

test "a contact that only chatters doesn't put off a stall" {
  _ = with_slot(slot => {
    slot.expect_after("0:11100", :empty)
    slot.expect_after("10:11100", :mating, "limiter on")
    slot.expect_after("1000:11110 1005:11100 1008:11110 1012:11110", :mating)
    slot.expect_after("1013:11100", :off, "limiter off")
  })
}

test "any contact that makes puts off a stall, counting from the sample at which it made" {
  _ = with_slot(slot => {
    slot.expect_after("0:01000", :empty)
    slot.expect_after("10:01000 500:01001 900:01001 1899:01001", :mating)
    slot.expect_after("1900:01001", :off)
    expect slot.cause() == "the card stalled before the shield contact"
  })
}

test "with no stall limit, the stages that are due run before the card stalls" {
  _ = with_slot(stall_limit: each(0ms, -1ms), slot => {
    slot.expect_after("0:11100", :empty)
    slot.expect_after("10:11100", :off, "limiter on, limiter off")
    expect slot.cause() == "the card stalled before the power contact"
    slot.expect_after("20:00000", :off)
    slot.expect_after("30:00000 5000:00000 5010:11111", :empty)
    slot.expect_after("5020:11111", :mated, comes_up)
  })
}

test "a pull or a failure is the cause, in a sample that would also be a stall" {
  _ = with_slot(debounce: 0ms, slot => {
    slot.expect_after("0:11100", :mating, "limiter on")
    slot.expect_after("5000:11000", :off, "limiter off")
    expect slot.cause() == "the precharge contact broke"
  })

  Shelf.break_job("limiter on")
  _ = with_slot(debounce: 0ms, stall_limit: 0ms, slot => {
    slot.expect_after("0:11100", :off, "limiter on")
    expect slot.cause() == "a precharge action failed: limiter on"
  })
}

// ---- Restarts ----

// Brings a card up, and restarts it.
fn Slot.restart_mated(edit self, off_time: Duration) {
  @expect_after("0:11111", :empty)
  @expect_after("10:11111", :mated, comes_up)
  @expect_restart(off_time, :restarting, goes_down)
  expect @cause() == "the controller restarted the card"
}

test "a restart cycles a mated card's power, with the off time counted from the next sample" {
  _ = with_slot(slot => {
    slot.restart_mated(2s)
    slot.expect_after("500:11111 2499:11111", :restarting)
    slot.expect_after("2500:11111", :mated, comes_up)
    expect slot.latest_unwind == unwound_by(:restarted)
    slot.expect_after("2600:11110", :off, goes_down)
    expect slot.cause() == "the signals contact broke"
  })
}

test "each restart gives a card that failed one more try, with its voltage read afresh" {
  Shelf.set_voltage(7_200)
  _ = with_slot(slot => {
    slot.expect_after("0:11111", :empty)
    slot.expect_after("10:11111", :off, "limiter on, read, limiter off")
    slot.expect_restart(100ms, :restarting)
    slot.expect_after("20:11111", :restarting)
    expect slot.cause() == "the precharge voltage of 7200 mV is out of tolerance"
    slot.expect_after("120:11111", :off, "limiter on, read, limiter off")
    slot.expect_after("5000:11111", :off)

    Shelf.set_voltage(11_900)
    slot.expect_restart(0ms, :restarting)
    slot.expect_after("5001:11111", :mated, comes_up)
  })
}

test "a pull calls a restart off, even in the sample that would have brought the card up" {
  _ = with_slot(slot => {
    slot.restart_mated(100ms)
    slot.expect_after("20:11111", :restarting)
    slot.expect_after("120:11110", :off)
    expect slot.cause() == "the controller restarted the card"
    slot.expect_after("130:11111 300:11111 310:00000", :off)
    slot.expect_after("320:00000", :empty)
  })
}

test "any contact that reads open calls a restart off, in the first sample or a later one" {
  open = each(0..5)
  closed = with_slot(slot => {
    slot.restart_mated(100ms)
    slot.expect_after(each("", "20:11111"), :restarting)
    slot.poll(Sample { time: 30ms, closed: closed_where(at => at != open) })
    slot.expect_after("31:11111 500:11111", :off)
  })

  expect closed == (:off, unwound_by(:restarted))
}

test "with no debounce time, a pull that calls a restart off can leave the slot empty at once" {
  _ = with_slot(debounce: 0ms, slot => {
    slot.expect_after("0:11111", :mated, comes_up)
    slot.expect_restart(100ms, :restarting, goes_down)
    slot.expect_after("1:00000", :empty)
    slot.expect_after("2:11111", :mated, comes_up)
  })
}

test "ejecting or closing calls a restart off" {
  closed = with_slot(slot => {
    slot.restart_mated(100ms)
    slot.expect_after("20:11111", :restarting)
    slot.eject()
    expect slot.state() == :off
    slot.expect_after("500:11111", :off)
    slot.expect_restart(100ms, :restarting)
  })

  expect closed == (:off, unwound_by(:restarted)) and Shelf.take_jobs() == ""
}

test "an off time ends with its restart" {
  _ = with_slot(debounce: 0ms, slot => {
    slot.expect_after("0:11111", :mated, comes_up)
    slot.expect_restart(1h, :restarting, goes_down)
    slot.expect_after("10:11111", :restarting)
    slot.eject()
    slot.expect_restart(100ms, :restarting)
    slot.expect_after("20:11111 119:11111", :restarting)
    slot.expect_after("120:11111", :mated, comes_up)
    expect slot.cause() == "the controller restarted the card"
  })
}

test "a restart does nothing unless the card is seated" {
  _ = with_slot(slot => {
    slot.expect_restart(0ms, :empty)
    slot.expect_after("0:11100", :empty)
    slot.expect_after("10:11100", :mating, "limiter on")
    slot.expect_restart(0ms, :mating)
    slot.expect_after("1010:11100", :off, "limiter off")
    slot.expect_restart(0ms, :off)
    slot.expect_after("1020:11111", :off)
    slot.expect_restart(0ms, :off)
    slot.expect_after("1030:11111", :off)
    slot.expect_restart(0ms, :restarting)
    slot.expect_after("1031:11111", :mated, comes_up)
  })
}

test "a second restart doesn't change the wait, and nor does time that goes back" {
  _ = with_slot(slot => {
    slot.restart_mated(100ms)
    slot.expect_after("20:11111", :restarting)
    slot.expect_restart(each(0ms, 1h), :restarting)
    slot.expect_after("5:11111 119:11111", :restarting)
    slot.expect_after("120:11111", :mated, comes_up)
  })
}

test "an off time counts from the latest time so far, if the first sample's is earlier" {
  _ = with_slot(slot => {
    slot.restart_mated(100ms)
    slot.expect_after("-500:11111 109:11111", :restarting)
    slot.expect_after("110:11111", :mated, comes_up)
  })
}

test "an off time below zero acts as zero, and the longest doesn't pass at the end of time" {
  _ = with_slot(slot => {
    slot.restart_mated(-1ms)
    slot.expect_after("10:11111", :mated, comes_up)
    slot.expect_restart(Duration.from_ms(Int.max_value()), :restarting, goes_down)
    slot.expect_after("20:11111 {Int.max_value()}:11111", :restarting)
  })
}

test "an undo that fails in a restart locks the slot, and clearing it doesn't resume the restart" {
  Shelf.break_job_with("supply off", "stuck")
  _ = with_slot(slot => {
    slot.expect_after("0:11111", :empty)
    slot.expect_after("10:11111", :mated, comes_up)
    slot.expect_restart(0ms, :locked, goes_down)
    expect slot.latest_unwind == Unwind { cause: :restarted, failed_undos: [stuck] }
    slot.expect_after("20:11111", :locked)
    slot.expect_restart(0ms, :locked)
    slot.clear()
    slot.expect_after("30:11111", :off)
    slot.expect_restart(0ms, :restarting)
    slot.expect_after("40:11111", :mated, comes_up)
  })
}

// ---- Cancels and deadlines ----

test "past a deadline, a poll only brings a card up if it's given fresh time" {
  tasks.limit_waits(0s, () => {
    _ = with_slot(debounce: 0ms, slot => {
      tasks.uncanceled(10s, () => slot.expect_after("0:11111", :mated, comes_up))
    })

    _ = with_slot(debounce: 0ms, slot => {
      slot.expect_after("0:11111", :off)
      expect slot.cause() == "the controller gave up on the card"
    })
  })
}

test "a cancel doesn't hold up a restart's unwind, but it uses up the one try" {
  closed = with_slot(debounce: 0ms, slot => {
    slot.expect_after("0:11111", :mated, comes_up)
    tasks.limit_waits(0s, () => {
      slot.expect_restart(10ms, :restarting, goes_down)
      slot.expect_after("1:11111", :restarting)
      slot.expect_after("11:11111", :off)
    })

    slot.expect_after("500:11111", :off)
  })

  expect closed == (:off, unwound_by(:abandoned))
}

// Brings a card up, and ejects it just as a deadline passes, or with none.
fn Slot.eject_mated(edit self, time_left: Duration) {
  sim.set_max_delay(0ms)
  @expect_after("0:11111", :mated, comes_up)
  tasks.limit_waits(time_left, () => @eject())
  expect @cause() == "the controller gave up on the card"
}

fn two_slow_reversals() -> Handlers {
  handlers_reversed_by(
    () => work_or_skip_after(3s, "bus down"),
    () => work_or_skip_after(3s, "supply off"),
    () => work("limiter off"),
  )
}

test "a reversal that's cut short by the end of the 5 seconds locks the slot" {
  runs.keeping(() => {
    var slot = Slot.open(two_slow_reversals(), debounce: 0ms, stall_limit: 1s)
    slot.eject_mated(time_left: 0s)
    expect (slot.state(), Shelf.take_jobs()) == (:locked, "bus down, limiter off")
    expect slot.failed_undos() == ["a power undo failed: it ran out of time"]
    slot.expect_restart(0ms, :locked)
    slot.expect_after("10000:11111", :locked)
    _ = slot.close()
  })
}

test "reversals that take over 5 seconds in all work if there's no deadline" {
  runs.keeping(() => {
    var slot = Slot.open(two_slow_reversals(), debounce: 0ms, stall_limit: 1s)
    slot.eject_mated(time_left: forever)
    expect (slot.state(), Shelf.take_jobs()) == (:off, "{goes_down}")
    expect slot.close() == (:off, unwound_by(:abandoned))
  })
}

test "a reversal that reaches a limit of its own, or gives itself longer, hasn't failed" {
  runs.keeping(() => {
    handlers = handlers_reversed_by(
      () => tasks.limit_waits(10ms, () => work_or_skip_after(1h, "bus down")),
      () => work_or_skip_after(4s, "supply off"),
      () => tasks.uncanceled(10s, () => work_or_skip_after(2s, "limiter off")),
    )

    var slot = Slot.open(handlers, debounce: 0ms, stall_limit: 1s)
    slot.eject_mated(time_left: 0s)
    expect (slot.state(), Shelf.take_jobs()) == (:off, "supply off, limiter off")
    expect slot.close() == (:off, unwound_by(:abandoned))
  })
}

test "after the 5 seconds, asking about the cancel or using up fresh time counts as out of time" {
  Shelf.linger_after("bus down", 6s)
  Shelf.linger_after("limiter off", 1h)
  runs.keeping(() => {
    handlers = handlers_reversed_by(
      () => work("bus down"),
      () => {
        work("supply off")
        _ = tasks.is_canceled()
      },
      () => tasks.uncanceled(10ms, () => work("limiter off")),
    )

    var slot = Slot.open(handlers, debounce: 0ms, stall_limit: 1s)
    slot.eject_mated(time_left: 0s)
    expect (slot.state(), Shelf.take_jobs()) == (:locked, "{goes_down}")
    expect slot.failed_undos() == [
      "a signals undo failed: it ran out of time",
      "a power undo failed: it ran out of time",
      "a precharge undo failed: it ran out of time",
    ]

    _ = slot.close()
  })
}

// ---- A limit that stops the controller ----

fn slow_to_reverse(time: Duration) -> Handlers {
  handlers_reversed_by(
    () => work_or_skip_after(time, "bus down"),
    () => work_or_skip_after(time, "supply off"),
    () => work_or_skip_after(time, "limiter off"),
  )
}

// Runs a controller that's interrupted after 50 ms, and is to be stopped 100 ms after that.
fn under_stop_limit(controller: concurrent fn()) {
  sim.set_max_delay(0ms)
  limits = tasks.Limits { stop_after_cancel: 100ms }
  interrupt_after(50ms, each(Interruption.all), () => {
    tasks.isolated(limits: limits, controller) catch tasks.StopReport { reason: :canceled, .. } {}
  })
}

type Ending = eject | pull | restart

test "a limit that stops the controller doesn't end an eject, a pull or a restart partway" {
  ending = each(Ending.all)
  under_stop_limit(() => runs.keeping(() => {
    var slot = Slot.open(slow_to_reverse(200ms), debounce: 0ms, stall_limit: 1s)
    slot.poll(sample("0:11111"))
    _ = tasks.sleep(1h)
    match ending {
      :eject => slot.eject()
      :pull => slot.poll(sample("60:11110"))
      :restart => slot.restart(0ms)
    }

    _ = slot.close()
  }))

  expect Shelf.take_jobs() == "{comes_up}, {goes_down}"
}

test "a limit that stops the controller doesn't end the unwind of a stage that was interrupted" {
  under_stop_limit(() => runs.keeping(() => {
    var handlers = slow_to_reverse(200ms)
    handlers.on(:signals, () => {
      work("wait for link")
      work_or_fail_after(1h, "link")
    })

    var slot = Slot.open(handlers, debounce: 0ms, stall_limit: 1s)
    slot.poll(sample("0:11111"))
    _ = slot.close()
  }))

  expect Shelf.take_jobs() == "{comes_up}, wait for link, {goes_down}"
}

// ---- Sharing handlers ----

test "a slot keeps the handlers that it was opened with, for every card" {
  runs.keeping(() => {
    var handlers = paired_handlers()
    var slot = Slot.open(handlers, debounce: 0ms, stall_limit: 1s)
    handlers.on(:shield, () => work("lamp"))
    slot.expect_after("0:11111", :mated, comes_up)
    slot.expect_after("1:00000", :empty, goes_down)
    slot.expect_after("2:11111", :mated, comes_up)
    _ = slot.close()
  })
}

test "slots that share their handlers, and are polled at the same time, don't affect each other" {
  Shelf.break_job_with("supply off", "stuck")
  Shelf.linger_after("limiter on", 5ms)
  scripts = ["0:11111 10:11111", "0:11110 10:11110 20:00000", "0:11100 10:11100 2000:11100"]
  closed = simulate(only: [], () => runs.keeping(() => {
    handlers = paired_handlers()
    tasks.map(scripts, script => {
      var slot = Slot.open(handlers, debounce: 10ms, stall_limit: 1s)
      for written in script.words() { slot.poll(sample(written)) }
      slot.close()
    })
  }))

  expect closed == [
    (:mated, none),
    (:locked, Unwind { cause: :pulled(:power), failed_undos: [stuck] }),
    (:off, unwound_by(:stalled(:power))),
  ]
}
