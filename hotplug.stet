// Runs a hot-swappable card's actions stage by stage as its contacts make, and undoes what they
// did, newest first, if an action fails, the card is pulled or the task is canceled.

pub module

// Read the parts in this order, and then slot.stet, which drives an insertion for each card.
part registering  // `Handlers`, which holds what to do at each stage.
part insertion    // `Insertion`, which takes one card's events.
part stepping     // Takes the steps that plan.stet decides on.
part running      // Runs one stage's handlers, each of them through handler.stet.
part specs        // The definitions that the claims are written in.

must only panic explicitly

import ./contacts
import ./handler { Canceled, Handler }
import ./plan { Plan }
import ./slot

// The claims here and in proved.stet would miss a handler that was reached in some other way.
claim never uses Handler.run except [Handlers.run_action, Handlers.read_voltage]
claim never uses Handler.run_as_cleanup except [Handlers.run_undo]
claim never uses Handlers.run_action except [Handlers.run_stage]
claim never uses Handlers.run_undo except [Handlers.undo_stage, Handlers.reverse_actions]
claim never uses Handlers.reverse_actions except [advance]
claim never uses Handlers.run_stage except [Insertion.feed, Insertion.unwind_for]
claim never uses Handlers.undo_stage except [Insertion.feed, Insertion.unwind_for]
claim never uses Handlers.read_voltage except [Insertion.feed, Insertion.unwind_for]

// An undo relies on the cleanup that `advance` puts around an unwind.
claim never uses Handlers.run_undo except [advance]

// Only `finish` ends an insertion, and nothing can get a plan ready for it without the handlers.
claim never uses Plan.finish except [Insertion.finish]
claim never uses Plan.complete except [Insertion.feed, Insertion.unwind_for]
claim never uses Plan.mark_undone except [Insertion.feed, Insertion.unwind_for]

pub type Stage = plan.Stage
pub type Event = plan.Event
pub type Tolerance = plan.Tolerance
pub type Fault = plan.Fault
pub type Cause = plan.Cause
pub type Sample = contacts.Sample
pub type Slot = slot.Slot
pub type SlotState = slot.SlotState
pub type Unwind = slot.Unwind
