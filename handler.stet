// Holds one piece of an importer's code, and is the only place where such code is called.

import ./plan { Fault }

// The field is private, so no other module can go around the methods below.
pub type Handler<R: Copy + Owned> { code: later fn() -> R fails Fault }

pub fn Handler.new(take code: later fn() -> R fails Fault) -> Handler<R> {
  claim identical(result.code, old code)

  Handler { code }
}

pub fn Handler.run(self) -> R fails Fault { @code() }

// The same, but the code can still wait after a cancel or a deadline.
pub fn Handler.run_as_cleanup(self) -> R fails Fault { as_cleanup(() => @code()) }
