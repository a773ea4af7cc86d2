// Asks an insertion's plan for one step after another, runs each, and tells the plan how it went.

part of hotplug

// A stage that stopped before it completed, and how many of its actions had succeeded.
data Halfway { stage: Stage, succeeded: Size }

// Takes the planned steps until there's nothing to do but wait.
fn advance(handlers: Handlers, edit plan: Plan, edit failed_undos: List<FailedUndo>) {
  // proved.stet builds the rules for a whole insertion from these.
  spec start = old plan

  claim before Handlers.run_stage(_, stage) { may_run(start, stage) }
  claim before Handlers.undo_stage(_, stage) { may_undo(start, stage) }
  claim before Handlers.run_action(_, stage, at) { may_act(handlers, start, stage, at) }
  claim before Handlers.read_voltage(_) { may_read(start) }
  claim records_steps(start, plan) and plan.next_step() == :wait
  claim stages_match_actions(handlers) and stages_match_undos(handlers)
  claim reports_failed_undos(old failed_undos, failed_undos) and has_true_cause(start, plan)
  claim Handlers.run_stage failed or Handlers.undo_stage called or failed_undos == old failed_undos

  // A slot locks if this list isn't empty.
  claim if (old failed_undos).is_empty() {
    failed_undos.is_empty() == Handlers.run_undo never failed
  } by {
    prove failed_undos.is_empty() or failed_undos.has(failed_undos[0])
    prove every Handlers.run_undo(_, stage, _) failed fault {
      failed_undos.has(FailedUndo { stage, fault })
    }
  }

  halfway = take_forward_steps(handlers, edit plan)
  if not plan.is_stopped() { return }

  // A cancel or a deadline that interrupted an action mustn't interrupt the undos as well. A task's
  // `stop_after_cancel` limit can stop it between two cleanups, so an unwind is just one.
  as_cleanup(() => {
    if halfway is some(Halfway { stage, succeeded }) {
      failed_undos.append(handlers.reverse_actions(stage, succeeded))
    }

    take_undo_steps(handlers, edit plan, edit failed_undos)
  })
}

// Runs the stages that are due, reading the voltage on the way. It returns the stage that stopped
// halfway, if any did.
fn take_forward_steps(handlers: Handlers, edit plan: Plan) -> Halfway? {
  spec start = old plan

  claim before Handlers.run_stage(_, stage) { may_run(start, stage) }
  claim before Handlers.run_action(_, stage, at) { may_act(handlers, start, stage, at) }
  claim before Handlers.read_voltage(_) { may_read(start) }
  claim records_steps(start, plan) and (plan.is_stopped() or plan.next_step() == :wait)
  claim stages_match_actions(handlers) and has_true_cause(start, plan)
  claim matches_halfway(plan, result)

  loop {
    invariant records_steps(start, plan) and stages_match_actions(handlers)
    invariant Handlers.run_stage never failed
    decreases plan.steps_left()

    match plan.next_step() {
      :wait | :undo(_) => return none
      :read_voltage => {
        plan.check_voltage(handlers.read_voltage()) catch failure {
          match failure {
            Fault(fault) => plan.stop(:voltage_unreadable(fault))
            Canceled(_) => plan.stop(:abandoned)
          }
        }
      }
      :run(stage) => {
        var succeeded: Size = 0
        handlers.run_stage(stage, edit succeeded) catch failure {
          match failure {
            Fault(fault) => plan.stop(:action_failed(stage, fault))
            Canceled(_) => plan.stop(:abandoned)
          }

          return Halfway { stage, succeeded }
        }

        plan.complete(stage)
      }
    }
  }
}

// Undoes the stages that completed, newest first.
fn take_undo_steps(handlers: Handlers, edit plan: Plan, edit failed_undos: List<FailedUndo>) {
  proved require plan.is_stopped()

  spec start = old plan

  claim before Handlers.undo_stage(_, stage) { may_undo(start, stage) }
  claim before Handlers.run_undo(_, stage, at) { may_run_undo(handlers, start, stage, at) }
  claim records_steps(start, plan) and plan.next_step() == :wait and plan.cause == start.cause
  claim stages_match_undos(handlers) and reports_failed_undos(old failed_undos, failed_undos)
  claim Handlers.undo_stage called or failed_undos == old failed_undos

  while plan.next_step() is :undo(stage) {
    invariant records_steps(start, plan) and stages_match_undos(handlers)
    decreases plan.steps_left()

    failed_undos.append(handlers.undo_stage(stage))
    plan.mark_undone(stage)
  }
}
