// Observes each event, and returns the steps that were planned, as if they all succeeded.
fn steps_after(events: [Event]) -> List<Step> {
  var plan = Plan.new(), steps = List<Step>()
  for event in events {
    plan.observe(event)
    loop {
      step = plan.next_step()
      match step {
        :wait => break
        :run(stage) => plan.complete(stage)
        :undo(stage) => plan.mark_undone(stage)
      }

      steps.push(step)
    }
  }

  steps
}

test "each stage is planned as its contact makes" {
  expect steps_after([]) == []
  expect steps_after([:made(:shield), :made(:ground)]) == [:run(:shield), :run(:ground)]
}

test "a contact that makes early waits for the stages before it" {
  expect steps_after([:made(:ground)]) == []
  expect steps_after([:made(:ground), :made(:shield)]) == [:run(:shield), :run(:ground)]
}

test "a repeated event doesn't repeat its stage" {
  expect steps_after([:made(:shield), :made(:shield)]) == [:run(:shield)]
}

test "a pulled card's stages are undone, newest first" {
  steps = steps_after([:made(:shield), :made(:ground), :broke(each(Stage.shield, :ground))])
  expect steps == [:run(:shield), :run(:ground), :undo(:ground), :undo(:shield)]
}

test "a contact that breaks before its stage has run is a pull too" {
  steps = steps_after([:made(:shield), :made(:power), :broke(:power)])
  expect steps == [:run(:shield), :undo(:shield)]
}

test "a contact that never made can't break" {
  expect steps_after([:made(:shield), :broke(:ground)]) == [:run(:shield)]
}

test "nothing runs after a pull" {
  steps = steps_after([:made(:shield), :broke(:shield), :made(:shield), :made(:ground)])
  expect steps == [:run(:shield), :undo(:shield)]
}

test "no sequence of events skips a stage" (events: List<Event>) {
  started = steps_after(events).filter_map(step => if step is :run(stage) { stage } else { none })
  expect started == [Stage.shield, :ground, :precharge, :power, :signals].first_items(started.size)
}
