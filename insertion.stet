// An insertion's calls, each of which tells the plan what has happened and then takes its steps.

part of hotplug

pub type Status = mating | mated | unwound

pub data FailedUndo { stage: Stage, fault: Fault }

FailedUndo is Shown {
  fn text(self) -> Text { "a {@stage.name} undo failed: {@fault}" }
}

// How an insertion ended. If any undo failed, the slot may not be safe.
pub type Outcome = mated | unwound(Cause, List<FailedUndo>)

// One card's way into a slot. It can't be copied or dropped, so it has to end with `finish`.
pub unique type Insertion {
  handlers: Handlers,
  plan: Plan,
  failed_undos: List<FailedUndo> = [],
} must finish
  claim @plan.next_step() == :wait  // No step is left over between calls.
  claim @plan.is_stopped() or @failed_undos.is_empty()

  // No method, even one that proved.stet doesn't call, loses track of what there is to undo.
  claim every method { records_stages(old @plan, @plan) }

// Starts an insertion with no contact made. It keeps the handlers as they are now.
pub fn Handlers.begin(self) -> Insertion {
  claim result.status() is :mating and every stage: Stage { not result.plan.is_made(stage) }

  Insertion { handlers: self, plan: Plan.new(@tolerance) }
}

pub fn Insertion.status(self) -> Status {
  if @plan.is_stopped() {
    :unwound
  } else if @plan.has_completed(:signals) {
    :mated
  } else {
    :mating
  }
}

// Runs all the actions or undos that the event calls for. A mated card is unwound too if it's
// pulled, and once an insertion is unwound, no event has any effect. In a task that's canceled or
// past its deadline, the card is unwound in place of starting an action or reading the voltage.
pub fn Insertion.feed(edit self, event: Event) uses tasks {
  spec start = old @plan
  spec is_pull = event is :broke(stage) and start.is_made(stage)

  // A contact is made if its latest event said so, and no stage starts before that.
  claim every stage: Stage {
    @plan.is_made(stage)
      == (event == :made(stage) or (start.is_made(stage) and event != :broke(stage)))
  }

  claim before Handlers.run_stage(_, stage) { has_made_up_to(stage, start, event) }
  claim before Handlers.run_action(_, stage, _) { has_made_up_to(stage, start, event) }
  claim before Handlers.read_voltage(_) { has_made_up_to(:power, start, event) }

  // A pull or a failure unwinds the card before this returns, and nothing else does.
  claim (@status() is :unwound) == (is_pull or has_trouble(start))
  claim if is_pull or start.is_stopped() { Handlers.run_stage never called }
  claim before Handlers.run_action(_, _, _) {
    not is_pull and not start.is_stopped() and Handlers.run_undo never called
  }

  claim if @status() is :unwound {
    every stage: Stage {
      is_undone_by_now(start, stage) == has_completed_by_now(start, stage)
    }
  }

  // The cause is the first thing that went wrong, and a pull names the contact that broke.
  claim if event is :broke(stage) and is_pull and not start.is_stopped() {
    @plan.cause == :pulled(stage)
  } else {
    has_true_cause(start, @plan)
  }

  // Otherwise a stage is only held back by an open contact, its own or an earlier one.
  claim every stage: Stage {
    @status() is :unwound
      or has_completed_by_now(start, stage)
      or any open: Stage { Int(open) <= Int(stage) and not @plan.is_made(open) }
  }

  // The card is mated as soon as every stage has completed, and not before.
  claim (@status() is :mated)
    == (@status() is not :unwound and every stage: Stage { has_completed_by_now(start, stage) })

  // A slot's proofs build on these.
  claim if not is_pull and not start.is_stopped() { @records_calls_since(old self) }
  claim @has_true_report(old self)

  @plan.observe(event)
  advance(@handlers, edit @plan, edit @failed_undos)
}

// Undoes the completed stages now, as for an eject button or a card that has stalled.
pub fn Insertion.unwind(edit self) uses tasks {
  claim @status() is :unwound and Handlers.run_stage never called
  claim before Handlers.run_action(_, _, _) { false }
  claim @plan.cause == ((old @plan).cause else :abandoned)
  claim every stage: Stage {
    is_undone_by_now(old @plan, stage) == (old @plan).has_completed(stage)
  }

  @unwind_for(:abandoned)
}

// The same, with a cause that only a slot can know of.
internal fn Insertion.unwind_for(edit self, cause: Cause) uses tasks {
  claim @status() is :unwound and Handlers.run_stage never called
  claim before Handlers.run_action(_, _, _) { false }
  claim @has_true_report(old self)
  claim @plan.cause == ((old @plan).cause else cause)
  claim every stage: Stage {
    is_undone_by_now(old @plan, stage) == (old @plan).has_completed(stage)
  }

  @plan.stop(cause)
  advance(@handlers, edit @plan, edit @failed_undos)
}

// Ends the insertion. A mated card is left running, and one that's partway in is unwound.
pub fn Insertion.finish(take self) -> Outcome uses tasks {
  claim before Handlers.run_action(_, _, _) { false }
  claim (result is :mated) == ((old self).status() is :mated)
  claim if result is :unwound(cause, _) { cause == ((old self).plan.cause else :abandoned) }

  var insertion = take self
  if insertion.status() is :mating { insertion.unwind() }
  Insertion { plan, failed_undos, .. } = take insertion
  if plan.finish() is some(cause) { :unwound(cause, failed_undos) } else { :mated }
}
