// Collects the actions and undos that a controller registers for each stage. Nothing here runs one.

part of hotplug

pub type Action = later fn() fails Fault

// Returns the precharge voltage in millivolts. It may wait for the voltage to settle.
pub type VoltageReader = later fn() -> Int fails Fault

// A reversal holds the position of the action that it reverses. Any other undo is its stage's own.
internal data Undo { handler: Handler<()>, reverses: Size? = none }

type StageHandlers { actions: List<Handler<()>> = [], undos: List<Undo> = [] }
  // Each reversal has an action of its own, and they're in the same order as those actions.
  claim every at, undo in @undos {
    if undo.reverses is some(action) {
      action < @actions.size and every earlier in 0..at {
        if @undos[earlier].reverses is some(other) { other < action }
      }
    }
  }

// What to do at each stage, for one slot.
pub type Handlers {
  pub readonly tolerance: Tolerance,
  read_precharge: Handler<Int>,
  stages: List<StageHandlers>,
} where stages.size == Stage.all.size

// The reader is called once in each insertion, just before the power stage's actions.
pub fn Handlers.new(tolerance: Tolerance, take read_precharge: VoltageReader) -> Handlers {
  claim result.tolerance == tolerance
    and identical(result.read_precharge, Handler(old read_precharge))
  claim every stage: Stage {
    result.actions(stage).is_empty() and result.undos(stage).is_empty()
  }

  Handlers {
    tolerance,
    read_precharge: Handler(read_precharge),
    stages: Stage.all.map(_ => StageHandlers {}),
  }
}

// Adds an action to a stage. A stage's actions run in the order that they were added, until one
// fails. Nothing reverses this one if a later one fails, so use `on_pair` to switch something on.
pub fn Handlers.on(edit self, stage: Stage, take action: Action) {
  claim identical(@actions(stage), (old self).actions(stage) + [Handler(old action)])
  claim identical(@undos(stage), (old self).undos(stage)) and @differs_only_at(stage, old self)

  @stages[Int(stage)].actions.push(Handler(action))
}

// Adds an undo to a stage, which only runs if the stage completed. A stage's undos run last to
// first, and all run even if some fail.
pub fn Handlers.on_undo(edit self, stage: Stage, take undo: Action) {
  claim identical(@undos(stage), (old self).undos(stage) + [Undo { handler: Handler(old undo) }])
  claim identical(@actions(stage), (old self).actions(stage)) and @differs_only_at(stage, old self)

  @stages[Int(stage)].undos.push(Undo { handler: Handler(undo) })
}

// Adds an action to a stage, along with its reversal. That's one of the stage's undos, but it also
// runs if the stage stops halfway, as long as its own action succeeded.
pub fn Handlers.on_pair(edit self, stage: Stage, take action: Action, take reversal: Action) {
  spec start = old self
  spec added = Undo { handler: Handler(old reversal), reverses: start.actions(stage).size }

  claim identical(@actions(stage), start.actions(stage) + [Handler(old action)])
  claim identical(@undos(stage), start.undos(stage) + [added]) and @differs_only_at(stage, start)

  at = @stages[Int(stage)].actions.size
  @stages[Int(stage)].actions.push(Handler(action))
  @stages[Int(stage)].undos.push(Undo { handler: Handler(reversal), reverses: at })
}
