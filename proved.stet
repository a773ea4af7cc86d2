// This file is only here for its proofs. Its claims are about the handlers that are really called
// over the whole life of an insertion, whatever the controller does and whichever handlers fail.
// The last two follow a slot through any number of samples after a restart.
import ./hotplug {
  Event, Handlers, Outcome, Sample, Slot, Stage, all_actions_succeeded, all_undos_ran,
  is_next_action, is_next_reversal, is_next_undo, pairs_are_reversed, reports_failed_undos,
}

pub type Command = feed(Event) | unwind | stall(Stage) | restart

pub fn whole_insertion(handlers: Handlers, commands: [Command]) -> Outcome {
  // No stage starts until every earlier one has succeeded.
  claim before Handlers.run_stage(_, stage) {
    every earlier: Stage {
      if Int(earlier) < Int(stage) { has_succeeded(earlier) }
    }
  }

  // No stage starts twice, or after an action has failed or an unwind has begun.
  claim before Handlers.run_stage(_, stage) {
    not has_succeeded(stage)
      and Handlers.run_stage never failed
      and Handlers.undo_stage never called
  }

  // Power needs the latest reading to be within the registered tolerance.
  claim before Handlers.run_stage(_, stage) {
    if stage is :power {
      last Handlers.read_voltage returned millivolts and handlers.tolerance.allows(millivolts)
    }
  }

  // The voltage is read only once, and that reading isn't from before precharge had succeeded.
  claim before Handlers.read_voltage(_) {
    Handlers.read_voltage never called and has_succeeded(:precharge)
  }

  // No action starts until every action of every earlier stage has succeeded.
  claim before Handlers.run_action(_, stage, _) {
    every earlier: Stage {
      if Int(earlier) < Int(stage) { all_actions_succeeded(handlers, earlier) }
    }
  }

  // The same by name, since the others would still hold if `Stage` listed its cases out of order.
  claim before Handlers.run_action(_, stage, _) {
    match stage {
      :shield => true
      :ground => has_succeeded(:shield)
      :precharge => has_succeeded(:ground)
      :power => has_succeeded(:precharge)
      :signals => has_succeeded(:power)
    }
  }

  // A stage's actions start in order, once each, and never after a failure or an unwind.
  claim before Handlers.run_action(_, stage, at) {
    is_next_action(stage, at) and Handlers.undo_stage never called
  }

  // No action of power, or of any stage after it, starts on a bad voltage.
  claim before Handlers.run_action(_, stage, _) {
    if stage is :power | :signals {
      last Handlers.read_voltage returned millivolts and handlers.tolerance.allows(millivolts)
    }
  }

  // A card isn't called mated unless every action that was registered has succeeded.
  claim if result is :mated {
    every stage: Stage { all_actions_succeeded(handlers, stage) }
  }

  // Only a stage that completed is undone, only once, and only after every newer one.
  claim before Handlers.undo_stage(_, stage) {
    has_succeeded(stage) and not is_undone(stage) and every newer: Stage {
      if Int(newer) > Int(stage) and has_succeeded(newer) { is_undone(newer) }
    }
  }

  // A stage's own undo only runs if the stage completed, with all of its actions succeeding.
  claim before Handlers.run_undo(_, stage, at) {
    at < handlers.undos(stage).size
      and if handlers.undos(stage)[at].reverses is none {
        has_succeeded(stage) and all_actions_succeeded(handlers, stage)
      }
  }

  // A completed stage's undos run last to first, once each.
  claim before Handlers.run_undo(_, stage, at) {
    not has_succeeded(stage)
      or (all_actions_succeeded(handlers, stage) and is_next_undo(handlers, stage, at))
  }

  // So do the reversals of any other stage's actions that succeeded, and nothing else of it runs.
  claim before Handlers.run_undo(_, stage, at) {
    has_succeeded(stage) or is_next_reversal(handlers, stage, at)
  }

  // An undo runs after those of every newer stage, whether that completed or stopped halfway.
  claim before Handlers.run_undo(_, stage, _) {
    every newer: Stage {
      if Int(newer) > Int(stage) {
        if has_succeeded(newer) {
          all_undos_ran(handlers, newer)
        } else {
          pairs_are_reversed(handlers, newer)
        }
      }
    }
  }

  // No undo of a completed stage is left out of an unwind, and a mated card has had none run.
  claim every stage: Stage {
    match result {
      :mated => Handlers.run_undo(stage: stage) never called
      :unwound(_, _) => not has_succeeded(stage) or all_undos_ran(handlers, stage)
    }
  }

  // An unwound card has had each paired action that succeeded reversed, and no other.
  claim if result is :unwound(_, _) {
    every stage: Stage {
      every at, undo in handlers.undos(stage) {
        if undo.reverses is some(action) {
          (Handlers.run_undo(_, stage, at) called)
            == (Handlers.run_action(_, stage, action) returned _)
        }
      }
    }
  }

  // Every undo that failed is reported, with its stage and fault, and no other is.
  claim if result is :unwound(_, failed_undos) { reports_failed_undos([], failed_undos) }

  // It ends fully mated or fully unwound, and the outcome says which.
  claim every stage: Stage {
    match result {
      :mated => has_succeeded(stage) and not is_undone(stage)
      :unwound(_, _) => is_undone(stage) == has_succeeded(stage)
    }
  }

  var insertion = handlers.begin()
  for command in commands {
    invariant insertion.records_whole_life(handlers)

    match command {
      :feed(event) => insertion.feed(event)
      :unwind => insertion.unwind()
      :stall(contact) => insertion.unwind_for(:stalled(contact))
      :restart => insertion.unwind_for(:restarted)
    }
  }

  insertion.finish()
}

// A card that's restarted gets no power for as long as the controller's own clock shows less than
// the off time. Here it never comes right out, since the next to go in would be another card.
pub fn poll_too_soon(edit slot: Slot, off_time: Duration, samples: [Sample]) {
  proved require slot.state() is :mated | :off
  proved require every sample in samples {
    sample.closed.has(true) and sample.time - samples[0].time < off_time
  }

  claim Handlers.run_action never called

  slot.restart(off_time)
  for at, sample in samples {
    invariant slot.state() is :off | :locked or slot.is_waiting(off_time, samples[..at])

    prove slot.is_held_for(sample)
    slot.poll(sample)
  }
}

// Once an open contact or an eject has called a restart off, that card gets no power, however long
// it stays in and however its contacts read.
pub fn poll_after_calling_off(edit slot: Slot, pull: Sample?, samples: [Sample]) {
  proved require slot.state() is :restarting
  proved require if pull is some(sample) { sample.closed.has(false) and sample.closed.has(true) }
  proved require every sample in samples { sample.closed.has(true) }

  claim Handlers.run_action never called

  prove if pull is some(sample) { slot.is_held_for(sample) }
  if pull is some(sample) { slot.poll(sample) } else { slot.eject() }
  for sample in samples {
    invariant slot.state() is :off

    prove slot.is_held_for(sample)
    slot.poll(sample)
  }
}

spec fn has_succeeded(stage: Stage) -> Bool { Handlers.run_stage(stage: stage) returned _ }
spec fn is_undone(stage: Stage) -> Bool { Handlers.undo_stage(stage: stage) called }
