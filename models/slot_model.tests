// A slow, plain version of a slot's rules, which keeps every sample and searches them. Its card is
// the model of an insertion.
import ../fixtures/insertions { Extra }
import ../hotplug { Sample, SlotState, Stage, Unwind }
import ./insertion_model { InsertionModel }

// The power stage has two pairs, so it can stop halfway with something to reverse.
pub const extras: List<Extra> = [:pair(:power), :pair(:power)]

pub data SlotModel {
  debounce: Duration,
  stall_limit: Duration,
  samples: List<Sample> = [],
  state: SlotState = :empty,
  card: InsertionModel = new_card(),
  last_made_at: Duration = 0s,
  latest_unwind: Unwind? = none,
  off_time: Duration = 0s,
  samples_before_restart: Size = 0,
}

fn new_card() -> InsertionModel {
  InsertionModel { extras, broken: [], buggy: [], millivolts: 12_000, hanging: none }
}

// Whether the reading has held in every sample since one that's at least the debounce time old.
fn SlotModel.has_held(self, reading: fn(Sample) -> Bool) -> Bool {
  latest = @samples.last() else return false
  any at, first in @samples {
    latest.time - first.time >= @debounce and @samples[at..].all(reading)
  }
}

fn SlotModel.is_vacant(self) -> Bool { @has_held(each => each.closed == [false; 5]) }

pub fn SlotModel.poll(edit self, given: Sample, broken: [Text], is_canceled: Bool) {
  now = (@samples + [given]).map(each => each.time).max() else panic("there's a sample")
  @samples.push(Sample { ..given, time: now })
  made = Stage.all.filter(stage => @has_held(each => each.closed[Int(stage)]))
  if @state is :restarting and given.closed.has(false) { @state = :off }

  is_due = @state is :restarting and now - @samples[@samples_before_restart].time >= @off_time
  if is_due or (@state is :empty and not made.is_empty()) {
    @card = new_card()
    @state = :mating
  }

  if @state is :mating | :mated {
    @card.broken = broken
    @card.is_canceled = is_canceled
    if Stage.all.last_where(stage => @card.made.has(stage) and not given.closed[Int(stage)])
        is some(pulled) {
      @card.unwind(:pulled(pulled))
    }

    for stage in made {
      if not @card.made.has(stage) {
        @last_made_at = now
        @card.feed(:made(stage))
      }
    }

    if @card.status() is :mating and now - @last_made_at >= @stall_limit {
      next = Stage.all.first_where(stage => not made.has(stage)) else panic("it isn't mated")
      if not given.closed[Int(next)] { @card.unwind(:stalled(next)) }
    }

    @note_card()
  }

  if @state is :off and @is_vacant() { @state = :empty }
}

fn SlotModel.note_card(edit self) {
  if @card.cause is some(cause) {
    @latest_unwind = Unwind { cause, failed_undos: @card.failed_undos }
    @state = if @card.failed_undos.size > 0 { :locked } else { :off }
  } else if @card.status() is :mated {
    @state = :mated
  }
}

pub fn SlotModel.restart(edit self, off_time: Duration, broken: [Text]) {
  is_seated = Stage.all.all(stage => @has_held(each => each.closed[Int(stage)]))
  match @state {
    :mated => {
      @card.broken = broken
      @card.unwind(:restarted)
      @note_card()
      if @state is :locked { return }
    }
    :off if is_seated => {}
    else => return
  }

  @state = :restarting
  @off_time = off_time
  @samples_before_restart = @samples.size
}

pub fn SlotModel.eject(edit self, broken: [Text]) {
  if @state is :restarting { @state = :off }
  if @state is not (:mating | :mated) { return }
  @card.broken = broken
  @card.unwind(:abandoned)
  @note_card()
}

pub fn SlotModel.clear(edit self) {
  if @state is :locked {
    @state = if @is_vacant() { :empty } else { :off }
  }
}
