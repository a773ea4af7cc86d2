// The setup that the programs here share. They run on the real runtime, and not in the simulator.
import hotplug { Handlers, Insertion, Sample, Slot, Stage, Tolerance }

pub const twelve_volts = Tolerance { target_millivolts: 12_000, margin_millivolts: 600 }
pub const up_to_precharge = Sample { time: 0ms, closed: [true, true, true, false, false] }
pub const seated = Sample { time: 1ms, closed: [true; 5] }

// The runtime stops a task that tries 1,000 waits after its time for cleanup is up. This is enough
// slots for one such wait in each to add up to that.
pub const big_shelf_size = 1_500

// Handlers with nothing but a reader, whose voltage is good.
pub fn empty_handlers() -> Handlers { Handlers.new(twelve_volts, () => 11_900) }

pub fn open_slot(handlers: Handlers) -> Slot { Slot.open(handlers, debounce: 0s, stall_limit: 1s) }

// Begins an insertion, and makes its contacts from the shield to the given one.
pub fn slide_in(handlers: Handlers, as_far_as: Stage = :signals) -> Insertion {
  var insertion = handlers.begin()
  for stage in Stage.all[..Int(as_far_as) + 1] { insertion.feed(:made(stage)) }
  insertion
}

// Keeps the task busy without ever waiting, as a driver's call may.
pub fn block_for(time: Duration) {
  start = Clock.monotonic()
  while Clock.monotonic() - start < time {}
}
