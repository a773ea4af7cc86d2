// Compares a slot with its model, over generated readings, times, failures and calls.
import runs
import tasks
import ../contacts { Sample, closed_where }
import ../fixtures/insertions { handlers_with }
import ../fixtures/shelf { FakeShelf, Shelf }
import ../hotplug { Slot, Stage }
import ./slot_model { SlotModel, extras }

with Shelf = FakeShelf.new()

type Millis = Int where 0 <= it <= 6
type Depth = Int where 0 <= it <= 5
type Trouble = ground_action | reading | second_pair | first_reversal | shield_undo

table job_of(trouble: Trouble) -> Str {
  :ground_action  => "ground"
  :reading        => "read"
  :second_pair    => "extra 1"
  :first_reversal => "undo extra 0"
  :shield_undo    => "undo shield"
}

// A restart has its off time. Any other move that has a time takes a sample, that long after the
// last one or before it.
type Move =
  | read([Bool; 5], Millis)
  | slide(Depth, Millis)
  | flip(Stage, Millis)
  | wait(Millis)
  | go_back(Millis)
  | wait_canceled(Millis)
  | restart(Millis)
  | eject
  | clear
  | break_job(Trouble)
  | mend_jobs

// Makes the moves on a slot and on the model, and compares what they do after each one.
fn compare_with_model(debounce: Duration, stall_limit: Duration, moves: [Move]) {
  runs.keeping(() => {
    var slot = Slot.open(handlers_with(extras), debounce, stall_limit)
    var model = SlotModel { debounce, stall_limit }
    var next = Sample { time: 0s, closed: [false; 5] }, broken = List<Text>()
    for move in moves {
      if next.make(move) {
        is_canceled = move is :wait_canceled(_)
        tasks.limit_waits(if is_canceled { 0s } else { 1h }, () => slot.poll(next))
        model.poll(next, broken, is_canceled)
      }

      match move {
        :restart(ms) => {
          slot.restart(ms * 1ms)
          model.restart(ms * 1ms, broken)
        }
        :eject => {
          slot.eject()
          model.eject(broken)
        }
        :clear => {
          slot.clear()
          model.clear()
        }
        :break_job(trouble) => {
          Shelf.break_job(job_of(trouble))
          broken.push(job_of(trouble))
        }
        :mend_jobs => {
          Shelf.mend_jobs()
          broken.clear()
        }
        else => {}
      }

      expect Shelf.take_jobs() == replace(edit model.card.jobs, []).join(", ")
      expect (slot.state(), slot.latest_unwind) == (model.state, model.latest_unwind)
    }

    if model.state is :mating | :restarting { model.eject(broken) }
    expect slot.close() == (model.state, model.latest_unwind)
    expect Shelf.take_jobs() == model.card.jobs.join(", ")
  })
}

// Changes the sample as the move says, and returns false if the move doesn't take one.
fn Sample.make(edit self, move: Move) -> Bool {
  match move {
    :read(closed, ms) => self = Sample { time: @time + ms * 1ms, closed }
    :slide(depth, ms) => {
      @closed = closed_where(at => at < depth)
      @time += ms * 1ms
    }
    :flip(stage, ms) => {
      @closed[Int(stage)] = not @closed[Int(stage)]
      @time += ms * 1ms
    }
    :wait(ms) | :wait_canceled(ms) => @time += ms * 1ms
    :go_back(ms) => @time -= ms * 1ms
    :restart(_) | :eject | :clear | :break_job(_) | :mend_jobs => return false
  }

  true
}

test "any samples, failures, cancels, ejects and clears agree with the model" (
  debounce: Millis,
  stall_limit: Millis,
  moves: List<Move>,
) {
  compare_with_model(debounce * 1ms, stall_limit * 2ms, moves)
}

test "one card after another, with anything in between, agrees with the model" (
  debounce: Millis,
  stall_limit: Millis,
  cards: List<(List<Move>, List<Move>)>,
) {
  // Random moves seldom seat a card or take it right out, so each card is given that much.
  moves = cards.flat_map(((going_in, coming_out)) => {
    going_in.first_items(3)
      + [Move.slide(5, 1), :wait(6)]
      + coming_out.first_items(3)
      + [Move.slide(0, 1), :wait(6)]
  })

  compare_with_model(debounce * 1ms, stall_limit * 2ms, moves)
}

test "one restart after another, with anything in between, agrees with the model" (
  debounce: Millis,
  stall_limit: Millis,
  restarts: List<(Millis, List<Move>)>,
) {
  // Random moves seldom restart a seated card and then wait, so each restart is given that much.
  moves = restarts.flat_map(((off_time, meanwhile)) => {
    [Move.slide(5, 1), :wait(6), :restart(off_time)]
      + meanwhile.first_items(3)
      + [Move.wait(1), :wait(3), :wait(3)]
  })

  compare_with_model(debounce * 1ms, stall_limit * 2ms, moves)
}

fn each_move() -> Move {
  each(
    Move.wait(1),
    :wait(2),
    :go_back(2),
    :wait_canceled(2),
    :flip(:ground, 2),
    :slide(0, 2),
    :restart(0),
    :eject,
    :clear,
  )
}

test "every three moves after a restart agree with the model" {
  compare_with_model(each(0ms, 2ms), 5ms, [
    :slide(5, 1),
    :wait(2),
    :restart(2),
    each_move(),
    each_move(),
    each_move(),
    :slide(5, 2),
    :wait(2),
  ])
}

fn each_reading() -> [Bool; 5] { closed_where(_ => each(false, true)) }

test "every pair of readings, each held until it settles, agrees with the model" {
  compare_with_model(2ms, 5ms, [
    :read(each_reading(), 1),
    :wait(2),
    :read(each_reading(), 1),
    :wait(2),
    :wait(5),
  ])
}
