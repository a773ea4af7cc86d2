// A slow, plain version of an insertion's rules, which keeps a stack of the undos to run. It uses
// the package's types, and none of its functions.
import ../fixtures/insertions { Extra, failed_undo, panicked }
import ../hotplug { Cause, Event, FailedUndo, Fault, Outcome, Stage, Status }

// Its handlers are those of `handlers_with(extras)`. The `hanging` job lasts until a cancel.
pub data InsertionModel {
  extras: List<Extra>,
  broken: List<Text>,
  buggy: List<Text>,
  millivolts: Int,
  hanging: Text?,
  is_canceled: Bool = false,
  made: Set<Stage> = Set(),
  completed: Set<Stage> = Set(),
  stack: List<(Stage, Text)> = [],
  cause: Cause? = none,
  failed_undos: List<FailedUndo> = [],
  jobs: List<Text> = [],
}

// Returns the job's fault, if it has one.
fn InsertionModel.attempt(edit self, job: Str) -> Fault? {
  @jobs.push(job)
  if @hanging == job { @is_canceled = true }
  if @buggy.has(job) { panicked } else if @broken.has(job) { Fault { reason: job } } else { none }
}

// The stage's actions and undos, side by side, in the order that they were registered.
fn InsertionModel.registered(self, stage: Stage) -> List<(Text?, Text?)> {
  var jobs: List<(Text?, Text?)> = [("{stage.name}", none), (none, "undo {stage.name}")]
  for at, extra in @extras {
    if extra == :action(stage) { jobs.push(("extra {at}", none)) }
    if extra == :undo(stage) { jobs.push((none, "extra {at}")) }
    if extra == :pair(stage) { jobs.push(("extra {at}", "undo extra {at}")) }
  }

  jobs
}

pub fn InsertionModel.unwind(edit self, cause: Cause) {
  if @cause is none { @cause = cause }
  while @stack.pop() is some((stage, job)) {
    // An undo that hangs is cut short, and has failed even if it then returns normally.
    if @attempt(job) is some(fault) {
      @failed_undos.push(FailedUndo { stage, fault })
    } else if @hanging == job {
      @failed_undos.push(failed_undo(stage, "it ran out of time"))
    }
  }
}

// Returns what stopped the stage from completing, if anything did.
fn InsertionModel.run(edit self, stage: Stage) -> Cause? {
  if stage is :power {
    if @is_canceled { return :abandoned }
    if @attempt("read") is some(fault) { return :voltage_unreadable(fault) }
    if not (11_400 <= @millivolts <= 12_600) { return :out_of_tolerance(@millivolts) }
  }

  // A reversal goes on the stack as soon as its action has succeeded.
  earlier_undos = @stack.size
  for (action, undo) in @registered(stage) {
    job = action else continue
    if @is_canceled { return :abandoned }
    if @attempt(job) is some(fault) { return :action_failed(stage, fault) }
    if undo is some(reversal) { @stack.push((stage, reversal)) }
  }

  // Once the stage has completed, its own undos join them.
  _ = @completed.add(stage)
  @stack.truncate(earlier_undos)
  for (_, undo) in @registered(stage) {
    if undo is some(job) { @stack.push((stage, job)) }
  }

  none
}

pub fn InsertionModel.feed(edit self, event: Event) {
  match event {
    :made(stage) => _ = @made.add(stage)
    :broke(stage) => if @made.has(stage) { @unwind(:pulled(stage)) }
  }

  for stage in [Stage.shield, :ground, :precharge, :power, :signals] {
    if @cause is not none or not @made.has(stage) { return }
    if @completed.has(stage) { continue }
    if @run(stage) is some(cause) { @unwind(cause) }
  }
}

pub fn InsertionModel.status(self) -> Status {
  if @cause is not none { :unwound } else if @completed.size == 5 { :mated } else { :mating }
}

pub fn InsertionModel.finish(edit self) -> Outcome {
  if @status() is :mating { @unwind(:abandoned) }
  if @cause is some(cause) { :unwound(cause, @failed_undos) } else { :mated }
}
