// Decides what an insertion does next. Nothing here touches the hardware.

// The stages, in the order that a card's contacts make.
pub type Stage = shield | ground | precharge | power | signals

// What the sensing hardware reports about one stage's contact.
pub type Event = made(Stage) | broke(Stage)

// The precharge voltages that allow main power: the target, give or take the margin.
pub data Tolerance { target_millivolts: i32, margin_millivolts: u32 }

pub fn Tolerance.allows(self, millivolts: Int) -> Bool {
  claim result == ((millivolts - @target_millivolts).abs() <= @margin_millivolts)

  target = Int(@target_millivolts)
  target - @margin_millivolts <= millivolts <= target + @margin_millivolts
}

// What an action, an undo or the voltage reader fails with.
pub data Fault { reason: Text }

Fault is Shown {
  fn text(self) -> Text { @reason }
}

// Why an insertion was unwound.
pub type Cause =
  | pulled(Stage)  // It holds the first contact that broke.
  | action_failed(Stage, Fault)
  | voltage_unreadable(Fault)
  | out_of_tolerance(Int)  // It holds the reading, in millivolts.
  | abandoned  // The controller gave up on it, or its task was canceled.
  | stalled(Stage)  // It rested partway into a slot. It holds the first contact that wasn't made.
  | restarted  // The controller is cycling its power.

Cause is Shown {
  fn text(self) -> Text {
    match self {
      :pulled(stage) => "the {stage.name} contact broke"
      :action_failed(stage, fault) => "a {stage.name} action failed: {fault}"
      :voltage_unreadable(fault) => "the precharge voltage couldn't be read: {fault}"
      :out_of_tolerance(millivolts) =>
        "the precharge voltage of {millivolts} mV is out of tolerance"
      :abandoned => "the controller gave up on the card"
      :stalled(stage) => "the card stalled before the {stage.name} contact"
      :restarted => "the controller restarted the card"
    }
  }
}

pub type Step = wait | read_voltage | run(Stage) | undo(Stage)

const stage_count = 5

type StageCount = Int where 0 <= it <= stage_count

// What's known about one insertion. Stages complete from the first, and are undone from the last
// that completed, so two counts say which they are. It can't be copied, dropped or replaced, so
// that hotplug.stet can't lose track of a card, even by taking its insertion apart.
pub unique type Plan {
  pub readonly tolerance: Tolerance,
  pub readonly accepted_millivolts: Int? = none,
  made: [Bool; stage_count] = [false; stage_count],
  completed: StageCount = 0,
  undone: StageCount = 0,
  pub readonly cause: Cause? = none,  // Once it's set, nothing but undos are planned.
} must finish
  claim @undone <= @completed
  claim @is_stopped() or @undone == 0
  claim if @accepted_millivolts is some(millivolts) { @tolerance.allows(millivolts) }
  claim if @completed > Int(Stage.power) { @accepted_millivolts is not none }
  claim every stage: Stage {
    @is_stopped() or @is_made(stage) or not @has_completed(stage)
  }

pub fn Plan.new(tolerance: Tolerance) -> Plan { Plan { tolerance } }

pub fn Plan.is_stopped(self) -> Bool { @cause is not none }

pub fn Plan.is_made(self, stage: Stage) -> Bool { @made[Int(stage)] }

// This stays true once the stage has been undone.
pub fn Plan.has_completed(self, stage: Stage) -> Bool { Int(stage) < @completed }

// Whether the stage has completed, and hasn't been undone.
pub fn Plan.is_live(self, stage: Stage) -> Bool { Int(stage) < @completed - @undone }

pub fn Plan.next_step(self) -> Step {
  // A stage runs exactly when it's due, except that power first needs a voltage that was accepted.
  spec needs_voltage = @is_due(:power) and @accepted_millivolts is none

  claim (result == :read_voltage) == needs_voltage
  claim every stage: Stage {
    (result == :run(stage)) == (@is_due(stage) and not needs_voltage)
  }

  // After a stop, the newest stage that's still live is undone.
  claim every stage: Stage {
    (result == :undo(stage)) == (@is_stopped() and @is_newest(stage))
  }

  if @is_stopped() {
    live = @completed - @undone
    return if live == 0 { :wait } else { :undo(Stage.all[live - 1]) }
  }

  stage = Stage.all.get(@completed) else return :wait
  if not @is_made(stage) { return :wait }
  if stage is :power and @accepted_millivolts is none { :read_voltage } else { :run(stage) }
}

pub fn Plan.observe(edit self, event: Event) {
  match event {
    :made(stage) => @made[Int(stage)] = true
    :broke(stage) => {
      // Only a contact that had made shows that the card is on its way out.
      if @is_made(stage) { @stop(:pulled(stage)) }
      @made[Int(stage)] = false
    }
  }
}

// Gives up on the insertion, so that its completed stages are undone. The first cause is kept.
pub fn Plan.stop(edit self, take cause: Cause) {
  if not @is_stopped() { @cause = cause }
}

// Stops the insertion if the voltage is out of tolerance.
pub fn Plan.check_voltage(edit self, millivolts: Int) {
  proved require @next_step() == :read_voltage

  if @tolerance.allows(millivolts) {
    @accepted_millivolts = millivolts
  } else {
    @stop(:out_of_tolerance(millivolts))
  }
}

// Records that all of a stage's actions succeeded.
pub fn Plan.complete(edit self, stage: Stage) {
  proved require @next_step() == :run(stage)

  @completed = Int(stage) + 1
}

// Records that a stage's undos were run.
pub fn Plan.mark_undone(edit self, stage: Stage) {
  proved require @next_step() == :undo(stage)

  @undone = @completed - Int(stage)
}

// Ends the plan, and returns why the card was unwound, or none if it's mated.
internal fn Plan.finish(take self) -> Cause? {
  proved require every stage: Stage { @is_live(stage) == not @is_stopped() }

  Plan { cause, .. } = take self
  cause
}

// The claims above are written in terms of these definitions.

// The stage's contact is made, and it's the first stage that hasn't completed.
spec fn Plan.is_due(self, stage: Stage) -> Bool {
  not @is_stopped() and @is_made(stage) and not @has_completed(stage) and every earlier: Stage {
    if Int(earlier) < Int(stage) { @has_completed(earlier) }
  }
}

// `mark_undone` has recorded it, which by itself doesn't say that any undo was run.
pub spec fn Plan.is_marked_undone(self, stage: Stage) -> Bool {
  @has_completed(stage) and not @is_live(stage)
}

spec fn Plan.is_newest(self, stage: Stage) -> Bool {
  @is_live(stage) and every newer: Stage {
    if Int(newer) > Int(stage) { not @is_live(newer) }
  }
}

// An upper limit on the steps that are still to come, which each step lowers.
pub spec fn Plan.steps_left(self) -> Int {
  live = @completed - @undone
  if @is_stopped() { return live }

  // Each stage to come may be run and then undone, and there may be a reading and a failure.
  live + 2 * (stage_count - @completed) + if @accepted_millivolts is none { 2 } else { 1 }
}
