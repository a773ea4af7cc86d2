// Runs the handlers of one stage. Which stage that is, and when, is up to stepping.stet.

part of hotplug

// Runs the stage's actions. It counts those that succeed, so that they can be reversed if the stage
// stops halfway.
fn Handlers.run_stage(self, stage: Stage, edit succeeded: Size) fails Fault | Canceled {
  proved require succeeded == 0

  // Its actions start in order, once each, and none starts after one has failed.
  claim before Handlers.run_action(_, of, at) { of == stage and is_next_action(stage, at) }

  // It succeeds only if they all did, and otherwise fails just as the one that didn't.
  claim fails == Handlers.run_action failed
  claim if succeeds { all_actions_succeeded(self, stage) }
  claim every Handlers.run_action failed failure { fails failure }
  claim if fails { Handlers.run_action(stage: stage) failed }

  // The count is right either way.
  claim first_succeeded(stage, succeeded)

  // No other stage's action is run, and no undo.
  claim leaves_other_stages(stage) and Handlers.run_undo never called

  for at in 0..@stages[Int(stage)].actions.size {
    @run_action(stage, at)
    succeeded = at + 1
  }
}

// Runs a completed stage's undos, reversals included.
fn Handlers.undo_stage(self, stage: Stage) -> List<FailedUndo> {
  // Its undos run last to first, once each, and all of them run whichever fail.
  claim before Handlers.run_undo(_, of, at) {
    of == stage and is_next_undo(self, stage, at) and leaves_other_stages(stage)
  }

  claim every of: Stage {
    if of == stage { all_undos_ran(self, of) } else { Handlers.run_undo(stage: of) never called }
  }

  // It returns each one that failed, and no other.
  claim reports_failed_undos([], result)

  var failures = List<FailedUndo>()
  for at in reverse 0..@stages[Int(stage)].undos.size {
    @run_undo(stage, at) catch fault { failures.push(FailedUndo { stage, fault }) }
  }

  failures
}

// Runs the reversals of the stage's first few actions, last to first, and returns those that fail.
fn Handlers.reverse_actions(self, stage: Stage, succeeded: Size) -> List<FailedUndo> {
  claim before Handlers.run_undo(_, of, at) {
    of == stage
      and at < @undos(stage).size
      and @undos(stage)[at].reverses_one_of(succeeded)
      and has_reversed_from(self, stage, succeeded, at + 1)
      and leaves_other_stages(stage)
  }

  claim has_reversed_from(self, stage, succeeded, 0)
  claim leaves_other_stages(stage)
  claim reports_failed_undos([], result)

  var failures = List<FailedUndo>()
  for at, undo in reverse @stages[Int(stage)].undos {
    invariant has_reversed_from(self, stage, succeeded, at)

    if undo.reverses is some(action) and action < succeeded {
      @run_undo(stage, at) catch fault { failures.push(FailedUndo { stage, fault }) }
    }
  }

  failures
}

// A claim can't name a stored handler, so each kind is only run by a function that it can name.

fn Handlers.run_action(self, stage: Stage, at: Size) fails Fault | Canceled {
  proved require at < @actions(stage).size

  @stages[Int(stage)].actions[at].run()
}

fn Handlers.run_undo(self, stage: Stage, at: Size) fails Fault {
  proved require at < @undos(stage).size

  @stages[Int(stage)].undos[at].handler.run_as_cleanup()
}

fn Handlers.read_voltage(self) -> Int fails Fault | Canceled { @read_precharge.run() }
