// Runs a hot-swappable card's actions stage by stage as its contacts make, and undoes what they
// did, newest first, if an action fails, the card is pulled or the task is canceled.

pub module

part specs

must only panic explicitly

import ./contacts
import ./handler { Canceled, Handler }
import ./plan { Plan }
import ./slot

// The claims here and in proved.stet would miss a handler that was reached in some other way.
claim never uses Handler.run except [Handlers.run_action, Handlers.read_voltage]
claim never uses Handler.run_as_cleanup except [Handlers.run_undo]
claim never uses Handlers.run_action except [Handlers.run_stage]
claim never uses Handlers.run_undo except [Handlers.undo_stage, Handlers.reverse_actions]
claim never uses Handlers.reverse_actions except [advance]
claim never uses Handlers.run_stage except [Insertion.feed, Insertion.unwind_for]
claim never uses Handlers.undo_stage except [Insertion.feed, Insertion.unwind_for]
claim never uses Handlers.read_voltage except [Insertion.feed, Insertion.unwind_for]

// An undo relies on the cleanup that `advance` puts around an unwind.
claim never uses Handlers.run_undo except [advance]

// Only `finish` ends an insertion, and nothing can get a plan ready for it without the handlers.
claim never uses Plan.finish except [Insertion.finish]
claim never uses Plan.complete except [Insertion.feed, Insertion.unwind_for]
claim never uses Plan.mark_undone except [Insertion.feed, Insertion.unwind_for]

pub type Stage = plan.Stage
pub type Event = plan.Event
pub type Tolerance = plan.Tolerance
pub type Fault = plan.Fault
pub type Cause = plan.Cause
pub type Sample = contacts.Sample
pub type Slot = slot.Slot
pub type SlotState = slot.SlotState
pub type Unwind = slot.Unwind

pub type Action = later fn() fails Fault

// Returns the precharge voltage in millivolts. It may wait for the voltage to settle.
pub type VoltageReader = later fn() -> Int fails Fault

// A reversal holds the position of the action that it reverses. Any other undo is its stage's own.
internal data Undo { handler: Handler<()>, reverses: Size? = none }

type StageHandlers { actions: List<Handler<()>> = [], undos: List<Undo> = [] }
  // Each reversal has an action of its own, and they're in the same order as those actions.
  claim every at, undo in @undos {
    if undo.reverses is some(action) {
      action < @actions.size and every earlier in 0..at {
        if @undos[earlier].reverses is some(other) { other < action }
      }
    }
  }

// What to do at each stage, for one slot.
pub type Handlers {
  pub readonly tolerance: Tolerance,
  read_precharge: Handler<Int>,
  stages: List<StageHandlers>,
} where stages.size == Stage.all.size

// The reader is called once in each insertion, just before the power stage's actions.
pub fn Handlers.new(tolerance: Tolerance, take read_precharge: VoltageReader) -> Handlers {
  claim result.tolerance == tolerance
    and identical(result.read_precharge, Handler(old read_precharge))
  claim every stage: Stage {
    result.actions(stage).is_empty() and result.undos(stage).is_empty()
  }

  Handlers {
    tolerance,
    read_precharge: Handler(read_precharge),
    stages: Stage.all.map(_ => StageHandlers {}),
  }
}

// Adds an action to a stage. A stage's actions run in the order that they were added, until one
// fails. Nothing reverses this one if a later one fails, so use `on_pair` to switch something on.
pub fn Handlers.on(edit self, stage: Stage, take action: Action) {
  claim identical(@actions(stage), (old self).actions(stage) + [Handler(old action)])
  claim identical(@undos(stage), (old self).undos(stage)) and @differs_only_at(stage, old self)

  @stages[Int(stage)].actions.push(Handler(action))
}

// Adds an undo to a stage, which only runs if the stage completed. A stage's undos run last to
// first, and all run even if some fail.
pub fn Handlers.on_undo(edit self, stage: Stage, take undo: Action) {
  claim identical(@undos(stage), (old self).undos(stage) + [Undo { handler: Handler(old undo) }])
  claim identical(@actions(stage), (old self).actions(stage)) and @differs_only_at(stage, old self)

  @stages[Int(stage)].undos.push(Undo { handler: Handler(undo) })
}

// Adds an action to a stage, along with its reversal. That's one of the stage's undos, but it also
// runs if the stage stops halfway, as long as its own action succeeded.
pub fn Handlers.on_pair(edit self, stage: Stage, take action: Action, take reversal: Action) {
  spec start = old self
  spec added = Undo { handler: Handler(old reversal), reverses: start.actions(stage).size }

  claim identical(@actions(stage), start.actions(stage) + [Handler(old action)])
  claim identical(@undos(stage), start.undos(stage) + [added]) and @differs_only_at(stage, start)

  at = @stages[Int(stage)].actions.size
  @stages[Int(stage)].actions.push(Handler(action))
  @stages[Int(stage)].undos.push(Undo { handler: Handler(reversal), reverses: at })
}

// Runs the stage's actions. It counts those that succeed, so that they can be reversed if the stage
// stops halfway.
fn Handlers.run_stage(self, stage: Stage, edit succeeded: Size) fails Fault | Canceled {
  proved require succeeded == 0

  // Its actions start in order, once each, and none starts after one has failed.
  claim before Handlers.run_action(_, of, at) { of == stage and is_next_action(stage, at) }

  // It succeeds only if they all did, and otherwise fails just as the one that didn't.
  claim fails == Handlers.run_action failed
  claim if succeeds { all_actions_succeeded(self, stage) }
  claim every Handlers.run_action failed failure { fails failure }
  claim if fails { Handlers.run_action(stage: stage) failed }

  // The count is right either way.
  claim first_succeeded(stage, succeeded)

  // No other stage's action is run, and no undo.
  claim leaves_other_stages(stage) and Handlers.run_undo never called

  for at in 0..@stages[Int(stage)].actions.size {
    @run_action(stage, at)
    succeeded += 1
  }
}

// A claim can't name a stored handler, so each kind is only run by a function that it can name.
fn Handlers.run_action(self, stage: Stage, at: Size) fails Fault | Canceled {
  proved require at < @actions(stage).size

  @stages[Int(stage)].actions[at].run()
}

// Runs a completed stage's undos, reversals included.
fn Handlers.undo_stage(self, stage: Stage) -> List<FailedUndo> {
  // Its undos run last to first, once each, and all of them run whichever fail.
  claim before Handlers.run_undo(_, of, at) {
    of == stage and is_next_undo(self, stage, at) and leaves_other_stages(stage)
  }

  claim every of: Stage {
    if of == stage { all_undos_ran(self, of) } else { Handlers.run_undo(stage: of) never called }
  }

  // It returns each one that failed, and no other.
  claim reports_failed_undos([], result)

  var failures = List<FailedUndo>()
  for at in reverse 0..@stages[Int(stage)].undos.size {
    @run_undo(stage, at) catch fault { failures.push(FailedUndo { stage, fault }) }
  }

  failures
}

// Runs the reversals of the stage's first few actions, last to first, and returns those that fail.
fn Handlers.reverse_actions(self, stage: Stage, succeeded: Size) -> List<FailedUndo> {
  claim before Handlers.run_undo(_, of, at) {
    of == stage
      and at < @undos(stage).size
      and @undos(stage)[at].reverses_one_of(succeeded)
      and has_reversed_from(self, stage, succeeded, at + 1)
      and leaves_other_stages(stage)
  }

  claim has_reversed_from(self, stage, succeeded, 0)
  claim leaves_other_stages(stage)
  claim reports_failed_undos([], result)

  var failures = List<FailedUndo>()
  for at, undo in reverse @stages[Int(stage)].undos {
    invariant has_reversed_from(self, stage, succeeded, at)

    if undo.reverses is some(action) and action < succeeded {
      @run_undo(stage, at) catch fault { failures.push(FailedUndo { stage, fault }) }
    }
  }

  failures
}

fn Handlers.run_undo(self, stage: Stage, at: Size) fails Fault {
  proved require at < @undos(stage).size

  @stages[Int(stage)].undos[at].handler.run_as_cleanup()
}

fn Handlers.read_voltage(self) -> Int fails Fault | Canceled { @read_precharge.run() }

pub type Status = mating | mated | unwound

pub data FailedUndo { stage: Stage, fault: Fault }

FailedUndo is Shown {
  fn text(self) -> Text { "a {@stage.name} undo failed: {@fault}" }
}

// How an insertion ended. If any undo failed, the slot may not be safe.
pub type Outcome = mated | unwound(Cause, List<FailedUndo>)

// One card's way into a slot. It can't be copied or dropped, so it has to end with `finish`.
pub unique type Insertion {
  handlers: Handlers,
  plan: Plan,
  failed_undos: List<FailedUndo> = [],
} must finish
  claim @plan.next_step() == :wait  // No step is left over between calls.
  claim @plan.is_stopped() or @failed_undos.is_empty()

  // No method, even one that proved.stet doesn't call, loses track of what there is to undo.
  claim every method { tracks_stages(old @plan, @plan) }

// Starts an insertion with no contact made. It keeps the handlers as they are now.
pub fn Handlers.begin(self) -> Insertion {
  claim result.status() is :mating and every stage: Stage { not result.plan.is_made(stage) }

  Insertion { handlers: self, plan: Plan.new(@tolerance) }
}

pub fn Insertion.status(self) -> Status {
  if @plan.is_stopped() {
    :unwound
  } else if @plan.has_completed(:signals) {
    :mated
  } else {
    :mating
  }
}

// Runs all the actions or undos that the event calls for. A mated card is unwound too if it's
// pulled, and once an insertion is unwound, no event has any effect. In a task that's canceled or
// past its deadline, the card is unwound in place of starting an action or reading the voltage.
pub fn Insertion.feed(edit self, event: Event) uses tasks {
  spec start = old @plan
  spec is_pull = event is :broke(stage) and start.is_made(stage)

  // A contact is made if its latest event said so, and no stage starts before that.
  claim every stage: Stage {
    @plan.is_made(stage)
      == (event == :made(stage) or (start.is_made(stage) and event != :broke(stage)))
  }

  claim before Handlers.run_stage(_, stage) { has_made_up_to(stage, start, event) }
  claim before Handlers.run_action(_, stage, _) { has_made_up_to(stage, start, event) }
  claim before Handlers.read_voltage(_) { has_made_up_to(:power, start, event) }

  // A pull or a failure unwinds the card before this returns, and nothing else does.
  claim (@status() is :unwound) == (is_pull or has_trouble(start))
  claim if is_pull or start.is_stopped() { Handlers.run_stage never called }
  claim before Handlers.run_action(_, _, _) {
    not is_pull and not start.is_stopped() and Handlers.run_undo never called
  }

  claim if @status() is :unwound {
    every stage: Stage { is_undone(start, stage) == has_completed(start, stage) }
  }

  // The cause is the first thing that went wrong, and a pull names the contact that broke.
  claim if event is :broke(stage) and is_pull and not start.is_stopped() {
    @plan.cause == :pulled(stage)
  } else {
    has_true_cause(start, @plan)
  }

  // Otherwise a stage is only held back by an open contact, its own or an earlier one.
  claim every stage: Stage {
    @status() is :unwound
      or has_completed(start, stage)
      or any open: Stage { Int(open) <= Int(stage) and not @plan.is_made(open) }
  }

  // The card is mated as soon as every stage has completed, and not before.
  claim (@status() is :mated)
    == (@status() is not :unwound and every stage: Stage { has_completed(start, stage) })

  // A slot's proofs build on these.
  claim if not is_pull and not start.is_stopped() { @follows(old self) }
  claim @keeps_report(old self)

  @plan.observe(event)
  advance(@handlers, edit @plan, edit @failed_undos)
}

// Undoes the completed stages now, as for an eject button or a card that has stalled.
pub fn Insertion.unwind(edit self) uses tasks {
  claim @status() is :unwound and Handlers.run_stage never called
  claim before Handlers.run_action(_, _, _) { false }
  claim @plan.cause == ((old @plan).cause else :abandoned)
  claim every stage: Stage {
    is_undone(old @plan, stage) == (old @plan).has_completed(stage)
  }

  @unwind_for(:abandoned)
}

// The same, with a cause that only a slot can know of.
internal fn Insertion.unwind_for(edit self, cause: Cause) uses tasks {
  claim @status() is :unwound and Handlers.run_stage never called
  claim before Handlers.run_action(_, _, _) { false }
  claim @keeps_report(old self)
  claim @plan.cause == ((old @plan).cause else cause)
  claim every stage: Stage {
    is_undone(old @plan, stage) == (old @plan).has_completed(stage)
  }

  @plan.stop(cause)
  advance(@handlers, edit @plan, edit @failed_undos)
}

// Ends the insertion. A mated card is left running, and one that's partway in is unwound.
pub fn Insertion.finish(take self) -> Outcome uses tasks {
  claim before Handlers.run_action(_, _, _) { false }
  claim (result is :mated) == ((old self).status() is :mated)
  claim if result is :unwound(cause, _) { cause == ((old self).plan.cause else :abandoned) }

  var insertion = take self
  if insertion.status() is :mating { insertion.unwind() }
  Insertion { plan, failed_undos, .. } = take insertion
  if plan.finish() is some(cause) { :unwound(cause, failed_undos) } else { :mated }
}

// A stage that stopped before it completed, and how many of its actions had succeeded.
data Halfway { stage: Stage, succeeded: Size }

// Takes the planned steps until there's nothing to do but wait.
fn advance(handlers: Handlers, edit plan: Plan, edit failed_undos: List<FailedUndo>) {
  // proved.stet builds the rules for a whole insertion from these.
  spec start = old plan

  claim before Handlers.run_stage(_, stage) { may_run(start, stage) }
  claim before Handlers.undo_stage(_, stage) { may_undo(start, stage) }
  claim before Handlers.run_action(_, stage, at) { may_act(handlers, start, stage, at) }
  claim before Handlers.read_voltage(_) { may_read(start) }
  claim matches_calls(start, plan) and plan.next_step() == :wait
  claim stages_match_actions(handlers) and stages_match_undos(handlers)
  claim reports_failed_undos(old failed_undos, failed_undos) and has_true_cause(start, plan)
  claim Handlers.run_stage failed or Handlers.undo_stage called or failed_undos == old failed_undos

  // A slot locks if this list isn't empty.
  claim if (old failed_undos).is_empty() {
    failed_undos.is_empty() == Handlers.run_undo never failed
  } by {
    prove failed_undos.is_empty() or failed_undos.has(failed_undos[0])
    prove every Handlers.run_undo(_, stage, _) failed fault {
      failed_undos.has(FailedUndo { stage, fault })
    }
  }

  halfway = take_forward_steps(handlers, edit plan)
  if not plan.is_stopped() { return }

  // A cancel or a deadline that interrupted an action mustn't interrupt the undos as well. A task's
  // `stop_after_cancel` limit can stop it between two cleanups, so an unwind is just one.
  as_cleanup(() => {
    if halfway is some(Halfway { stage, succeeded }) {
      failed_undos.append(handlers.reverse_actions(stage, succeeded))
    }

    take_undo_steps(handlers, edit plan, edit failed_undos)
  })
}

// Runs the stages that are due, reading the voltage on the way. It returns the stage that stopped
// halfway, if any did.
fn take_forward_steps(handlers: Handlers, edit plan: Plan) -> Halfway? {
  spec start = old plan

  claim before Handlers.run_stage(_, stage) { may_run(start, stage) }
  claim before Handlers.run_action(_, stage, at) { may_act(handlers, start, stage, at) }
  claim before Handlers.read_voltage(_) { may_read(start) }
  claim matches_calls(start, plan) and (plan.is_stopped() or plan.next_step() == :wait)
  claim stages_match_actions(handlers) and has_true_cause(start, plan)
  claim matches_halfway(plan, result)

  loop {
    invariant matches_calls(start, plan) and stages_match_actions(handlers)
    invariant Handlers.run_stage never failed
    decreases plan.steps_left()

    match plan.next_step() {
      :wait | :undo(_) => return none
      :read_voltage => {
        plan.check_voltage(handlers.read_voltage()) catch failure {
          match failure {
            Fault(fault) => plan.stop(:voltage_unreadable(fault))
            Canceled(_) => plan.stop(:abandoned)
          }
        }
      }
      :run(stage) => {
        var succeeded: Size = 0
        handlers.run_stage(stage, edit succeeded) catch failure {
          match failure {
            Fault(fault) => plan.stop(:action_failed(stage, fault))
            Canceled(_) => plan.stop(:abandoned)
          }

          return Halfway { stage, succeeded }
        }

        plan.complete(stage)
      }
    }
  }
}

// Undoes the stages that completed, newest first.
fn take_undo_steps(handlers: Handlers, edit plan: Plan, edit failed_undos: List<FailedUndo>) {
  proved require plan.is_stopped()

  spec start = old plan

  claim before Handlers.undo_stage(_, stage) { may_undo(start, stage) }
  claim before Handlers.run_undo(_, stage, at) { may_run_undo(handlers, start, stage, at) }
  claim matches_calls(start, plan) and plan.next_step() == :wait and plan.cause == start.cause
  claim stages_match_undos(handlers) and reports_failed_undos(old failed_undos, failed_undos)
  claim Handlers.undo_stage called or failed_undos == old failed_undos

  while plan.next_step() is :undo(stage) {
    invariant matches_calls(start, plan) and stages_match_undos(handlers)
    decreases plan.steps_left()

    failed_undos.append(handlers.undo_stage(stage))
    plan.mark_undone(stage)
  }
}
