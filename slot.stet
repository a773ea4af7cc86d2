// Looks after the cards in one slot, from raw contact readings. Each card is an insertion, which
// this module can only drive, so it can't get around any of an insertion's rules.

pub module

part card

must only panic explicitly

import ./contacts { Contacts, Sample }
import ./hotplug { Cause, FailedUndo, Handlers, Insertion, Stage, reports_failed_undos }

pub type SlotState = empty | mating | mated | off | locked | restarting

// Why a card was unwound, and which of its undos and reversals failed.
pub data Unwind { cause: Cause, failed_undos: List<FailedUndo> }

// What keeps a slot from starting anything after an unwind.
type Hold = off | locked | restarting(Restart)

// A seated card's wait to be brought up again.
type Restart {
  off_time: Duration,
  since: Duration? = none,  // The time of the first sample after the restart.

  // The samples from before the restart. Only claims read it, and it's never stored.
  earlier: ProofOnly<List<Sample>>,
}

// It can't be copied or dropped, so it has to end with `close`.
pub unique type Slot {
  stall_limit: Duration,
  contacts: Contacts,
  card: Card,
  hold: Hold? = none,
  pub readonly latest_unwind: Unwind? = none,
} must finish
  claim @card.insertion.status() is not :unwound
  claim every stage: Stage {
    @card.insertion.is_made(stage) == (@hold is none and @contacts.is_made(stage))
  }
  claim @hold is none or not @card.insertion.has_voltage()
  claim if @hold is some(:restarting(restart)) { restart.matches_samples(@contacts) }

  claim every method {
    identical(@card.handlers, old @card.handlers) and @stall_limit == old @stall_limit
  }
  claim every method except [poll] { identical(@contacts, old @contacts) }

  // Only `restart` begins a wait, so one that's been called off can't come back, or be shortened.
  claim every method except [restart] {
    if @hold is some(:restarting(restart)) {
      old @hold is some(:restarting(was))
        and restart.off_time == was.off_time
        and restart.earlier == was.earlier
    }
  }

  // Any failed undo locks it, and only `clear` unlocks it. No other method starts an action first.
  claim every method except [clear] {
    if (old self).state() is :locked {
      @state() is :locked and Handlers.run_action never called
    } else {
      (@state() is :locked) == Handlers.run_undo failed
    }
  }

// Opens an empty slot. It keeps the handlers as they are now. Either time may be zero.
pub fn Slot.open(handlers: Handlers, debounce: Duration, stall_limit: Duration) -> Slot {
  claim result.state() is :empty and result.latest_unwind is none
  claim identical(result.card.handlers, handlers) and result.stall_limit == stall_limit
  claim result.contacts.debounce == debounce and result.contacts.samples.is_empty()

  card = Card { handlers, insertion: handlers.begin() }
  Slot { stall_limit, contacts: Contacts.new(debounce), card }
}

pub fn Slot.state(self) -> SlotState {
  match @hold {
    some(:off) => :off
    some(:locked) => :locked
    some(:restarting(_)) => :restarting
    none if @card.insertion.status() is :mated => :mated
    none => if @contacts.is_any_made() { :mating } else { :empty }
  }
}

// Takes the next sample, and runs all the actions or undos that it calls for.
pub fn Slot.poll(edit self, sample: Sample) uses tasks {
  spec start = old self
  spec contacts = start.contacts.after(sample)

  // No action starts once an undo has failed.
  claim before Handlers.run_action(_, _, _) { Handlers.run_undo never failed }

  // Nor does one start while the slot is off, locked or waiting to restart, or in the sample that
  // calls a restart off.
  claim before Handlers.run_action(_, _, _) { not start.is_held_for(sample) }
  claim if start.is_held_for(sample) {
    Handlers.run_stage never called
      and Handlers.run_action never called
      and Handlers.read_voltage never called
  }

  // A stage only starts if its contact, and every earlier one, is made as of this sample.
  claim before Handlers.run_stage(_, stage) { is_made_up_to(stage, contacts) }
  claim before Handlers.run_action(_, stage, _) { is_made_up_to(stage, contacts) }
  claim before Handlers.read_voltage(_) {
    not start.is_held_for(sample) and is_made_up_to(:power, contacts)
  }

  // The same from the raw readings alone: nothing is switched on across an open contact.
  claim before Handlers.run_action(_, stage, _) {
    every earlier: Stage { Int(earlier) > Int(stage) or sample.closed[Int(earlier)] }
  }

  // A pull unwinds the card before anything else, and names the contact nearest to signals.
  claim every stage: Stage {
    if start.is_pulled_at(stage, sample) {
      @state() is not (:mating | :mated)
        and Handlers.run_stage never called
        and undid_completed(start.card.insertion)
        and @latest_unwind is some(unwind)
        and unwind.cause is :pulled(named)
        and start.is_pulled_at(named, sample)
        and Int(named) >= Int(stage)
    }
  }

  // A card is unwound by a pull, a failure, a bad voltage, a cancel or a stall, and nothing else.
  claim if start.must_unwind(sample) {
    undid_completed(start.card.insertion)
      and @latest_unwind is some(unwind)
      and reports_failed_undos([], unwind.failed_undos)
      and (start.has_gone_wrong(sample)
        or (unwind.cause is :stalled(named)
          and contacts.stalled_before(start.stall_limit) == named))
  } else {
    @latest_unwind == start.latest_unwind and Handlers.run_undo never called
  }

  // A restart that's due brings the card up from the first stage, on a fresh reading.
  claim if start.state() is :restarting and @state() is :mated {
    (every stage: Stage { Handlers.run_stage(stage: stage) returned _ })
      and Handlers.read_voltage called
  }

  // After an unwind, or a restart that's called off, the slot is off until it's vacant. Otherwise
  // it waits for a restart to be due, or follows the contacts.
  claim @state() is :locked
    or @state()
      == if start.must_unwind(sample) or start.state() is :off or start.is_called_off_by(sample) {
        if contacts.is_vacant() { SlotState.empty } else { :off }
      } else if start.is_held_for(sample) {
        :restarting
      } else if every stage: Stage { contacts.is_made(stage) } {
        :mated
      } else if contacts.is_any_made() {
        :mating
      } else {
        :empty
      }

  claim identical(@contacts, contacts)

  proof sample_matches_claims(start, sample)  // This only shortens the proof.

  pulled = @contacts.pulled_by(sample)
  @contacts = @contacts.after(sample)
  if @hold is some(:restarting(restart)) { @hold = restart.hold_after(@contacts) }
  if @hold is none and @card.update(@contacts, pulled, @stall_limit) is some(unwind) {
    @hold = unwind.hold()
    @latest_unwind = unwind
  }

  if @hold is some(:off) and @contacts.is_vacant() { @hold = none }
}

// Cycles the power of a card that's mated, or that's off with all five contacts made. It's brought
// up again by a sample, once the off time has passed since the next one. Otherwise it does nothing.
pub fn Slot.restart(edit self, off_time: Duration) uses tasks {
  spec start = old self
  spec is_seated = start.state() is :off and every stage: Stage { start.contacts.is_made(stage) }

  claim before Handlers.run_action(_, _, _) { false }
  claim if start.state() is :mated {
    @state() is :restarting | :locked
      and has_unwound(start.card.insertion, :restarted, @latest_unwind)
  } else {
    Handlers.run_undo never called
      and identical(self, Slot { ..start, hold: @hold })
      and if is_seated { @state() is :restarting } else { identical(@hold, start.hold) }
  }

  // A new wait has this off time, and counts none of the samples so far.
  claim if start.state() is not :restarting and @hold is some(:restarting(restart)) {
    restart.off_time == off_time and restart.earlier == @contacts.samples
  }

  if @state() is :mated { @unwind_card(:restarted) }

  // If an undo has just failed, the slot is locked, and stays so.
  if @hold is some(:off) and @contacts.are_all_made() {
    @hold = :restarting(Restart { off_time, earlier: proof_only(@contacts.samples) })
  }
}

// Unwinds a mating or mated card, as for an eject button, or calls a restart off. In any other
// state, it does nothing.
pub fn Slot.eject(edit self) uses tasks {
  spec start = old self

  claim before Handlers.run_action(_, _, _) { false }
  claim if start.state() is :mating | :mated {
    @state() is :off | :locked and has_unwound(start.card.insertion, :abandoned, @latest_unwind)
  } else if start.state() is :restarting {
    identical(self, Slot { ..start, hold: :off }) and Handlers.run_undo never called
  } else {
    identical(self, start) and Handlers.run_undo never called
  }

  if @state() is :mating | :mated {
    @unwind_card(:abandoned)
  } else if @state() is :restarting {
    @hold = :off
  }
}

// Unlocks a locked slot, without running any handler. A card that's still in has to come out or be
// restarted before it's tried again. In any other state, it does nothing.
pub fn Slot.clear(edit self) {
  claim never uses tasks  // So it can't run a handler.
  claim identical(self, Slot { ..old self, hold: @hold })
  claim if (old self).state() is :locked {
    @state() == if @contacts.is_vacant() { SlotState.empty } else { :off }
  } else {
    identical(@hold, old @hold)
  }

  if @hold is some(:locked) {
    @hold = if @contacts.is_vacant() { none } else { :off }
  }
}

// Ends the slot. A mated card is left on, one that's partway in is unwound, and a restart is called
// off.
pub fn Slot.close(take self) -> (SlotState, Unwind?) uses tasks {
  spec start = old self

  claim before Handlers.run_action(_, _, _) { false }
  claim if start.state() is :mating {
    result.0 is :off | :locked
      and (result.0 is :locked) == Handlers.run_undo failed
      and has_unwound(start.card.insertion, :abandoned, result.1)
  } else {
    result.0 == (if start.state() is :restarting { SlotState.off } else { start.state() })
      and result.1 == start.latest_unwind
      and Handlers.run_undo never called
  }

  var slot = take self
  if slot.state() is :mating | :restarting { slot.eject() }
  state = slot.state()
  Slot { card, latest_unwind, .. } = take slot
  Card { insertion, .. } = take card
  _ = insertion.finish()  // It's mated or has nothing made, so there's nothing to undo.
  (state, latest_unwind)
}

// Unwinds the card, and leaves the slot off or locked.
fn Slot.unwind_card(edit self, cause: Cause) {
  proved require @state() is :mating | :mated

  unwind = @card.unwind(cause)
  @hold = unwind.hold()
  @latest_unwind = unwind
}

// Returns what holds the slot after this unwind.
fn Unwind.hold(self) -> Hold {
  if @failed_undos.is_empty() { :off } else { :locked }
}

// Returns what holds the slot once the contacts have taken a sample, or none if the card is due.
fn Restart.hold_after(self, contacts: Contacts) -> Hold? {
  if not contacts.are_all_made() { return :off }
  since = @since else contacts.now
  if contacts.now - since >= @off_time { none } else { :restarting(Restart { ..self, since }) }
}

// Ties what `poll` works out from a sample to the terms of its claims. It's only here for an
// importer, who has none of the saved proofs. Without it, a poll needs a much longer search.
proof fn sample_matches_claims(slot: Slot, sample: Sample) {
  spec contacts = slot.contacts.after(sample)
  spec hold = if slot.hold is some(:restarting(restart)) {
    restart.hold_after(contacts)
  } else {
    slot.hold
  }

  claim every stage: Stage { sample.closed[Int(stage)] or not contacts.is_made(stage) }
  claim (hold is not none) == slot.is_held_for(sample)
  claim (hold is some(:off)) == (slot.state() is :off or slot.is_called_off_by(sample))
  claim (hold is some(:locked)) == (slot.state() is :locked)
  claim (slot.contacts.pulled_by(sample) is not none and hold is none)
    == any stage: Stage { slot.is_pulled_at(stage, sample) }
}

// The claims above are written in terms of these definitions.

spec fn is_made_up_to(stage: Stage, contacts: Contacts) -> Bool {
  every earlier: Stage {
    if Int(earlier) <= Int(stage) { contacts.is_made(earlier) }
  }
}

// There's a card, and this contact of it had made and now reads open.
spec fn Slot.is_pulled_at(self, stage: Stage, sample: Sample) -> Bool {
  @state() is :mating | :mated and @contacts.is_made(stage) and not sample.closed[Int(stage)]
}

// The card is still seated, and the wait counts from the first sample after the restart.
spec fn Restart.matches_samples(self, contacts: Contacts) -> Bool {
  (every stage: Stage { contacts.is_made(stage) })
    and @earlier.size <= contacts.samples.size
    and @since == contacts.samples.get(@earlier.size)?.time
}

// For proved.stet: a restart has this off time, which hasn't passed in the samples since.
internal spec fn Slot.is_waiting(self, off_time: Duration, samples: [Sample]) -> Bool {
  @hold is some(:restarting(restart)) and restart.off_time == off_time and match restart.since {
    none => samples.is_empty()
    some(since) =>
      samples.size > 0 and samples[0].time <= since and @contacts.now - since < off_time
  }
}

spec fn Slot.is_called_off_by(self, sample: Sample) -> Bool {
  @state() is :restarting and any stage: Stage { not sample.closed[Int(stage)] }
}

// The off time has passed from the first sample after the restart to this one, which may be it.
spec fn Slot.is_due_at(self, sample: Sample) -> Bool {
  contacts = @contacts.after(sample)
  @hold is some(:restarting(restart))
    and contacts.samples.get(restart.earlier.size) is some(first)
    and contacts.now - first.time >= restart.off_time
}

// This sample mustn't start anything.
internal spec fn Slot.is_held_for(self, sample: Sample) -> Bool {
  match @state() {
    :off | :locked => true
    :restarting => @is_called_off_by(sample) or not @is_due_at(sample)
    :empty | :mating | :mated => false
  }
}

spec fn Slot.has_gone_wrong(self, sample: Sample) -> Bool {
  @card.insertion.has_had_trouble() or any stage: Stage { @is_pulled_at(stage, sample) }
}

spec fn Slot.must_unwind(self, sample: Sample) -> Bool {
  not @is_held_for(sample)
    and (@has_gone_wrong(sample)
      or @contacts.after(sample).stalled_before(@stall_limit) is not none)
}

// Just the stages that had completed, or have since, have been undone.
spec fn undid_completed(start: Insertion) -> Bool {
  every stage: Stage {
    (Handlers.undo_stage(stage: stage) called)
      == (start.has_completed(stage) or Handlers.run_stage(stage: stage) returned _)
  }
}

// The card has been unwound, and the report has this cause, and says what failed.
spec fn has_unwound(start: Insertion, cause: Cause, report: Unwind?) -> Bool {
  undid_completed(start)
    and report is some(unwind)
    and unwind.cause == cause
    and reports_failed_undos([], unwind.failed_undos)
}
