// Holds one piece of an importer's code, and is the only place where such code is called.

import tasks
import ./plan { Fault }

// The field is private, so no other module can go around the methods below.
pub type Handler<R: Copy + Owned> { code: later fn() -> R fails Fault }

pub fn Handler.new(take code: later fn() -> R fails Fault) -> Handler<R> {
  claim identical(result.code, old code)

  Handler { code }
}

// The code didn't start, because its task had been canceled or was past its deadline.
pub data Canceled {}

// A panic ends only the handler, and counts as its failure, so that the card is still unwound.
pub fn Handler.run(self) -> R fails Fault | Canceled {
  // Starting a task is a wait, and the runtime stops a canceled controller that makes too many.
  if tasks.is_canceled() { fail Canceled {} }

  fail_if_stopped(() => {
    // A cancel only arrives at a wait, and the last handler may have blocked without one. Starting
    // this task may wait too, so it's tested again here, with nothing between that and the code.
    _ = tasks.sleep(0s)
    if tasks.is_canceled() { fail Canceled {} }
    @code()
  })
}

// The same for an undo, which has to start even after a cancel or a deadline. The caller has to be
// in a cleanup, as an unwind is, since that's what lets this start a task and wait for it.
pub fn Handler.run_as_cleanup(self) -> R fails Fault {
  // Without a cleanup of its own, the new task wouldn't be stopped for retrying its waits after the
  // time is up. So an undo that won't give up would hold back all the rest.
  fail_if_stopped(() => as_cleanup(() => @fail_if_out_of_time()))
}

// The code has failed if the time for cleanup runs out and cuts a wait short, whatever it goes on
// to return. `within` doesn't see into a cleanup, so none may come between it and the code.
fn Handler.fail_if_out_of_time(self) -> R fails Fault {
  :whole(value) = tasks.within(forever, () => @code())
    else fail Fault { reason: "it ran out of time" }
  value
}

// Runs the work in a task of its own, so that a panic ends only that task.
fn fail_if_stopped<R: Copy + Owned, E: Copy>(work: concurrent fn() -> R fails E) -> R
    fails E | Fault {
  tasks.isolated(work) catch tasks.StopReport(report) { fail Fault { reason: "{report}" } }
}
