// Definitions for the claims, which tie an insertion's plan to the handlers that were really
// called. `start` is the plan or the insertion as it was before those calls.

part of hotplug

// ---- What has been registered ----

internal spec fn Handlers.actions(self, stage: Stage) -> [Handler<()>] {
  @stages[Int(stage)].actions
}

internal spec fn Handlers.undos(self, stage: Stage) -> [Undo] { @stages[Int(stage)].undos }

// The tolerance, the reader and the other stages' handlers are as they were.
spec fn Handlers.differs_only_at(self, stage: Stage, start: Handlers) -> Bool {
  @tolerance == start.tolerance
    and identical(@read_precharge, start.read_precharge)
    and every other: Stage {
      other == stage or identical(@stages[Int(other)], start.stages[Int(other)])
    }
}

// ---- Which actions have run ----

internal spec fn all_actions_succeeded(handlers: Handlers, stage: Stage) -> Bool {
  every at in 0..handlers.actions(stage).size { Handlers.run_action(_, stage, at) returned _ }
}

// Just the stage's first few actions have succeeded.
spec fn first_succeeded(stage: Stage, count: Int) -> Bool {
  every action: Size {
    (Handlers.run_action(_, stage, action) returned _) == (action < count)
  }
}

// The stage's earlier actions have succeeded, this one hasn't started, and no action has failed.
internal spec fn is_next_action(stage: Stage, at: Size) -> Bool {
  Handlers.run_action never failed
    and Handlers.run_action(_, stage, at) never called
    and every earlier in 0..at { Handlers.run_action(_, stage, earlier) returned _ }
}

// No action or undo of any other stage has been run.
spec fn leaves_other_stages(stage: Stage) -> Bool {
  every other: Stage {
    other == stage
      or (Handlers.run_action(stage: other) never called
        and Handlers.run_undo(stage: other) never called)
  }
}

// A stage succeeds only if all of its actions did, and fails only if one of them did.
spec fn stages_match_actions(handlers: Handlers) -> Bool {
  (Handlers.run_stage failed) == (Handlers.run_action failed)
    and every stage: Stage {
      Handlers.run_stage(stage: stage) never returned _ or all_actions_succeeded(handlers, stage)
    }
    and every stage: Stage {
      Handlers.run_stage(stage: stage) returned _
        or Handlers.run_stage(stage: stage) failed
        or Handlers.run_action(stage: stage) never called
    }
}

// ---- Which undos have run ----

internal spec fn all_undos_ran(handlers: Handlers, stage: Stage) -> Bool {
  every at in 0..handlers.undos(stage).size { Handlers.run_undo(_, stage, at) called }
}

// The undos that were added to the stage after this one have run, and this one hasn't.
internal spec fn is_next_undo(handlers: Handlers, stage: Stage, at: Size) -> Bool {
  at < handlers.undos(stage).size
    and Handlers.run_undo(_, stage, at) never called
    and every newer in at + 1..handlers.undos(stage).size {
      Handlers.run_undo(_, stage, newer) called
    }
}

// Undoing a stage runs all of its undos, and one that stops halfway has its pairs reversed. Nothing
// else runs any.
spec fn stages_match_undos(handlers: Handlers) -> Bool {
  every stage: Stage {
    (Handlers.undo_stage(stage: stage) never called or all_undos_ran(handlers, stage))
      and (Handlers.run_stage(stage: stage) never failed or pairs_are_reversed(handlers, stage))
      and (Handlers.undo_stage(stage: stage) called
        or Handlers.run_stage(stage: stage) failed
        or Handlers.run_undo(stage: stage) never called)
  }
}

// ---- The reversals of a stage that stopped halfway ----

// It names the one stage that has failed, if any has, and counts its actions that succeeded.
spec fn matches_halfway(plan: Plan, halfway: Halfway?) -> Bool {
  (every stage: Stage {
    (Handlers.run_stage(stage: stage) failed) == (halfway?.stage == stage)
  })
    and if halfway is some(Halfway { stage, succeeded }) {
      Handlers.run_action(stage: stage) failed
        and first_succeeded(stage, succeeded)
        and every other: Stage { plan.has_completed(other) == (Int(other) < Int(stage)) }
    }
}

// The undo reverses one of the stage's first few actions.
spec fn Undo.reverses_one_of(self, count: Size) -> Bool {
  @reverses is some(action) and action < count
}

// From a position on, the reversals of those actions have run, and no other undo of the stage has.
spec fn has_reversed_from(handlers: Handlers, stage: Stage, count: Size, from: Int) -> Bool {
  every at, undo in handlers.undos(stage) {
    (Handlers.run_undo(_, stage, at) called) == (at >= from and undo.reverses_one_of(count))
  }
}

// The undo is a reversal, and its action has succeeded.
spec fn reverses_success(stage: Stage, undo: Undo) -> Bool {
  undo.reverses is some(action) and Handlers.run_action(_, stage, action) returned _
}

// The stage's actions that succeeded have had their reversals run, and no other undo of it has run.
internal spec fn pairs_are_reversed(handlers: Handlers, stage: Stage) -> Bool {
  every at, undo in handlers.undos(stage) {
    (Handlers.run_undo(_, stage, at) called) == reverses_success(stage, undo)
  }
}

// The stage has stopped halfway, and this is the newest of the reversals that it's still owed.
internal spec fn is_next_reversal(handlers: Handlers, stage: Stage, at: Size) -> Bool {
  Handlers.run_action(stage: stage) failed
    and at < handlers.undos(stage).size
    and reverses_success(stage, handlers.undos(stage)[at])
    and Handlers.run_undo(_, stage, at) never called
    and every newer in at + 1..handlers.undos(stage).size {
      not reverses_success(stage, handlers.undos(stage)[newer])
        or Handlers.run_undo(_, stage, newer) called
    }
}

// ---- How far a card has got, going by the start and the calls since ----

// It had completed at the start, or it has since.
spec fn has_completed_by_now(start: Plan, stage: Stage) -> Bool {
  start.has_completed(stage) or Handlers.run_stage(stage: stage) returned _
}

// It was marked as undone at the start, or its undos have been begun since.
spec fn is_undone_by_now(start: Plan, stage: Stage) -> Bool {
  start.is_marked_undone(stage) or Handlers.undo_stage(stage: stage) called
}

spec fn has_good_voltage(start: Plan) -> Bool {
  start.accepted_millivolts is not none
    or (last Handlers.read_voltage returned millivolts and start.tolerance.allows(millivolts))
}

// Whether anything has happened that calls for an unwind.
spec fn has_trouble(start: Plan) -> Bool {
  start.is_stopped()
    or Handlers.run_stage failed
    or Handlers.read_voltage failed
    or any Handlers.read_voltage returned millivolts { not start.tolerance.allows(millivolts) }
}

// The stage's contact, and every earlier one, was made already or is made by this event.
spec fn has_made_up_to(stage: Stage, start: Plan, event: Event) -> Bool {
  every earlier: Stage {
    if Int(earlier) <= Int(stage) { event == :made(earlier) or start.is_made(earlier) }
  }
}

// ---- When a handler may start ----

spec fn may_run(start: Plan, stage: Stage) -> Bool {
  start.is_made(stage)
    and not has_trouble(start)
    and not has_completed_by_now(start, stage)
    and Handlers.undo_stage never called
    and (stage is not :power or has_good_voltage(start))
    and every earlier: Stage {
      if Int(earlier) < Int(stage) { has_completed_by_now(start, earlier) }
    }
}

// The stage may run, this is its next action, and every earlier stage is still on.
spec fn may_act(handlers: Handlers, start: Plan, stage: Stage, at: Size) -> Bool {
  may_run(start, stage)
    and is_next_action(stage, at)
    and Handlers.run_undo never called
    and (stage is not :signals or has_good_voltage(start))
    and every earlier: Stage {
      if Int(earlier) < Int(stage) {
        start.is_made(earlier)
          and (start.has_completed(earlier) or all_actions_succeeded(handlers, earlier))
      }
    }
}

spec fn may_read(start: Plan) -> Bool {
  start.is_made(:power)
    and not has_trouble(start)
    and has_completed_by_now(start, :precharge)
    and start.accepted_millivolts is none
    and Handlers.read_voltage never called
}

spec fn may_undo(start: Plan, stage: Stage) -> Bool {
  has_completed_by_now(start, stage) and not is_undone_by_now(start, stage) and every newer: Stage {
    if Int(newer) > Int(stage) and has_completed_by_now(start, newer) {
      is_undone_by_now(start, newer)
    }
  }
}

// It's the next undo of a live stage, and just the live ones of the newer stages have had theirs.
spec fn may_run_undo(handlers: Handlers, start: Plan, stage: Stage, at: Size) -> Bool {
  start.is_live(stage) and is_next_undo(handlers, stage, at) and every newer: Stage {
    if Int(newer) > Int(stage) {
      if start.is_live(newer) {
        all_undos_ran(handlers, newer)
      } else {
        Handlers.run_undo(stage: newer) never called
      }
    }
  }
}

// ---- What an unwind reports ----

// An earlier cause is kept. A new one says just how an action or the voltage really went wrong, or
// that a cancel kept one from starting.
spec fn has_true_cause(start: Plan, plan: Plan) -> Bool {
  if start.cause is not none {
    plan.cause == start.cause
  } else {
    match plan.cause {
      none => true
      some(:action_failed(stage, fault)) => any Handlers.run_action(_, of, _) failed Fault(real) {
        of == stage and real == fault
      }
      some(:voltage_unreadable(fault)) => any Handlers.read_voltage failed Fault(real) {
        real == fault
      }
      some(:out_of_tolerance(millivolts)) => last Handlers.read_voltage returned real
        and real == millivolts
        and not start.tolerance.allows(millivolts)
      some(:abandoned) =>
        Handlers.run_action failed Canceled(_) or Handlers.read_voltage failed Canceled(_)
      some(:pulled(_) | :stalled(_) | :restarted) => false
    }
  }
}

// An earlier unwind's report is kept, and no undo has run since. Otherwise the report lists just
// the undos that have failed in these calls.
internal spec fn Insertion.has_true_report(self, start: Insertion) -> Bool {
  if start.plan.is_stopped() {
    @failed_undos == start.failed_undos and Handlers.run_undo never called
  } else {
    reports_failed_undos([], @failed_undos)
      and @failed_undos.is_empty() == Handlers.run_undo never failed
  }
}

// The report has what it had at the start, each undo that has failed since, and nothing else.
internal spec fn reports_failed_undos(start: [FailedUndo], report: [FailedUndo]) -> Bool {
  every failed: FailedUndo {
    report.has(failed) == (start.has(failed) or has_undo_failed(failed))
  }
}

spec fn has_undo_failed(failed: FailedUndo) -> Bool {
  any Handlers.run_undo(_, stage, _) failed fault {
    failed.stage == stage and failed.fault == fault
  }
}

// ---- Whether the records agree with the calls ----
//
// Choose by what your claim spans:
// - Any one method of an insertion has `records_stages`.
// - Steps with no event between them, as in stepping.stet, have `records_steps`.
// - Contacts that make, as a slot feeds them, have `records_calls_since`.
// - Everything since `begin`, as in proved.stet, has `records_whole_life`.

// Only real calls complete or undo a stage, and a stop is final.
spec fn records_stages(start: Plan, plan: Plan) -> Bool {
  (plan.is_stopped() or not start.is_stopped()) and every stage: Stage {
    plan.has_completed(stage) == has_completed_by_now(start, stage)
      and plan.is_marked_undone(stage) == is_undone_by_now(start, stage)
  }
}

// The plan has also recorded the voltage and any trouble, and its contacts are as they were.
spec fn records_steps(start: Plan, plan: Plan) -> Bool {
  records_stages(start, plan)
    and plan.tolerance == start.tolerance
    and plan.is_stopped() == has_trouble(start)
    and (plan.accepted_millivolts is not none) == has_good_voltage(start)
    and (start.accepted_millivolts is none or Handlers.read_voltage never called)
    and (plan.is_stopped() or Handlers.undo_stage never called)
    and (not start.is_stopped() or Handlers.run_stage never called)
    and every stage: Stage {
      plan.is_made(stage) == start.is_made(stage)
        and (Handlers.run_stage(stage: stage) never failed or not plan.has_completed(stage))
        and (Handlers.undo_stage(stage: stage) never called or not start.is_marked_undone(stage))
    }
}

// It records the calls since `start`, which wasn't unwound, and only they have unwound it.
internal spec fn Insertion.records_calls_since(self, start: Insertion) -> Bool {
  identical(@handlers, start.handlers)
    and @plan.tolerance == start.plan.tolerance
    and records_stages(start.plan, @plan)
    and @has_true_report(start)
    and (@plan.is_stopped() or Handlers.run_undo never called)
    and @plan.is_stopped() == has_trouble(start.plan)
    and (not @has_voltage() or start.has_voltage() or Handlers.read_voltage called)
}

// These handlers began it, and it has recorded every call of them.
internal spec fn Insertion.records_whole_life(self, handlers: Handlers) -> Bool {
  identical(@handlers, handlers)
    and stages_match_actions(handlers)
    and stages_match_undos(handlers)
    and reports_failed_undos([], @failed_undos)
    and @plan.tolerance == handlers.tolerance
    and (@plan.is_stopped()
      or (Handlers.run_stage never failed and Handlers.undo_stage never called))
    and (@plan.is_stopped()
      or @plan.accepted_millivolts is not none
      or Handlers.read_voltage never called)
    and (@plan.accepted_millivolts is none
      or (last Handlers.read_voltage returned millivolts and @plan.tolerance.allows(millivolts)))
    and every stage: Stage {
      @plan.has_completed(stage) == (Handlers.run_stage(stage: stage) returned _)
        and (Handlers.run_stage(stage: stage) never failed or not @plan.has_completed(stage))
        and @plan.is_marked_undone(stage) == (Handlers.undo_stage(stage: stage) called)
    }
}

// ---- An insertion's private state, for a slot's claims ----

internal spec fn Insertion.began_with(self, handlers: Handlers) -> Bool {
  identical(@handlers, handlers)
}

internal spec fn Insertion.is_made(self, stage: Stage) -> Bool { @plan.is_made(stage) }

internal spec fn Insertion.has_completed(self, stage: Stage) -> Bool { @plan.has_completed(stage) }

internal spec fn Insertion.has_voltage(self) -> Bool { @plan.accepted_millivolts is not none }

// An action or the voltage has gone wrong since it was like this, or a cancel has held one back.
internal spec fn Insertion.has_had_trouble(self) -> Bool { has_trouble(@plan) }
