// Decides what an insertion does next. Nothing here touches the hardware.

// The stages, in the order that a card's contacts make.
pub type Stage = shield | ground | precharge | power | signals

// What the sensing hardware reports about one stage's contact.
pub type Event = made(Stage) | broke(Stage)

pub type Step = wait | run(Stage)

const stage_count = 5

type StageCount = Int where 0 <= it <= stage_count

// What's known about one insertion.
pub type Plan { made: [Bool; stage_count] = [false; stage_count], completed: StageCount = 0 }

pub fn Plan.new() -> Plan { Plan {} }

pub fn Plan.is_made(self, stage: Stage) -> Bool { @made[Int(stage)] }

pub fn Plan.has_completed(self, stage: Stage) -> Bool { Int(stage) < @completed }

pub fn Plan.next_step(self) -> Step {
  // A stage runs exactly when its contact is made and it's the first that hasn't completed.
  claim every stage: Stage {
    (result == :run(stage))
      == (@is_made(stage) and not @has_completed(stage) and every earlier: Stage {
        if Int(earlier) < Int(stage) { @has_completed(earlier) }
      })
  }

  stage = Stage.all.get(@completed) else return :wait
  if @is_made(stage) { :run(stage) } else { :wait }
}

pub fn Plan.observe(edit self, event: Event) {
  match event {
    :made(stage) => @made[Int(stage)] = true
    :broke(stage) => @made[Int(stage)] = false
  }
}

// Records that all of a stage's actions succeeded.
pub fn Plan.complete(edit self, stage: Stage) {
  proved require @next_step() == :run(stage)

  @completed = Int(stage) + 1
}
