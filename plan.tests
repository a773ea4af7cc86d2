const twelve_volts = Tolerance { target_millivolts: 12_000, margin_millivolts: 600 }

// Observes each event, and returns the steps that were planned, as if they all succeeded.
fn steps_after(events: [Event], millivolts: Int = 12_000) -> List<Step> {
  var plan = Plan.new(twelve_volts), steps = List<Step>()
  for event in events {
    plan.observe(event)
    loop {
      step = plan.next_step()
      match step {
        :wait => break
        :read_voltage => plan.check_voltage(millivolts)
        :run(stage) => plan.complete(stage)
        :undo(stage) => plan.mark_undone(stage)
      }

      steps.push(step)
    }
  }

  Plan { .. } = take plan
  steps
}

test "each stage is planned as its contact makes" {
  expect steps_after([]) == []
  expect steps_after([:made(:shield), :made(:ground)]) == [:run(:shield), :run(:ground)]
}

test "a contact that makes early waits for the stages before it" {
  expect steps_after([:made(:ground)]) == []
  expect steps_after([:made(:ground), :made(:shield)]) == [:run(:shield), :run(:ground)]
}

test "a repeated event doesn't repeat its stage" {
  expect steps_after([:made(:shield), :made(:shield)]) == [:run(:shield)]
}

test "a pulled card's stages are undone, newest first" {
  steps = steps_after([:made(:shield), :made(:ground), :broke(each(Stage.shield, :ground))])
  expect steps == [:run(:shield), :run(:ground), :undo(:ground), :undo(:shield)]
}

test "a contact that breaks before its stage has run is a pull too" {
  steps = steps_after([:made(:shield), :made(:power), :broke(:power)])
  expect steps == [:run(:shield), :undo(:shield)]
}

test "a contact that never made can't break" {
  expect steps_after([:made(:shield), :broke(:ground)]) == [:run(:shield)]
}

test "nothing runs after a pull" {
  steps = steps_after([:made(:shield), :broke(:shield), :made(:shield), :made(:ground)])
  expect steps == [:run(:shield), :undo(:shield)]
}

test "the first cause of a stop is the one that's kept" {
  var plan = Plan.new(twelve_volts)
  for event in [Event.made(:power), :made(:ground), :broke(:power), :broke(:ground)] {
    plan.observe(event)
  }

  plan.stop(:abandoned)
  expect plan.finish() == :pulled(:power)
}

test "the voltage is read only once precharge has completed and the power contact has made" {
  expect steps_after([:made(:shield), :made(:ground), :made(:precharge)]).size == 3
  expect steps_after([:made(:shield), :made(:ground), :made(:power)]).size == 2

  steps = steps_after(Stage.all.map(Event.made))
  expect steps[2..] == [:run(:precharge), :read_voltage, :run(:power), :run(:signals)]
}

test "a voltage that's out of tolerance unwinds instead of powering up" {
  steps = steps_after(Stage.all.map(Event.made), each(11_399, 12_601))
  expect steps[3..] == [:read_voltage, :undo(:precharge), :undo(:ground), :undo(:shield)]
}

test "a tolerance includes both of its ends, on a negative rail too" {
  expect twelve_volts.allows(11_400) and twelve_volts.allows(12_600)
  expect not twelve_volts.allows(each(-12_000, 0, Int.min_value(), Int.max_value()))

  telecom = Tolerance { target_millivolts: -48_000, margin_millivolts: 2_000 }
  expect telecom.allows(-50_000) and telecom.allows(-46_000)
  expect not telecom.allows(each(-50_001, -45_999, 48_000))
}

test "no sequence of events skips a stage" (events: List<Event>) {
  started = steps_after(events).filter_map(step => if step is :run(stage) { stage } else { none })
  expect started == [Stage.shield, :ground, :precharge, :power, :signals].first_items(started.size)
}
