// Drives the insertion of the card that's in a slot, and begins another after each unwind.
//
// An importer's release proves a slot's claims again, with none of the saved proofs. So `update`
// and `feed_made` claim all that their callers need, which keeps each proof short enough to find.

part of slot

// These are apart from the slot's other fields because a slot can't call its own methods while its
// claims are broken, as they are in the middle of a poll.
unique type Card {
  handlers: Handlers,
  insertion: Insertion,  // If there's no card in the slot, it's the next one's, with nothing made.
} must finish
  claim @insertion.began_with(@handlers)

// Deals with a pull, or else with the stages that are due and then a stall. It returns the unwind,
// if there was one.
fn Card.update(edit self, contacts: Contacts, pulled: Stage?, stall_limit: Duration) -> Unwind? {
  proved require @insertion.status() is not :unwound
  proved require pulled is not none
    or every stage: Stage { contacts.is_made(stage) or not @insertion.is_made(stage) }

  spec start = old @insertion
  spec stalled = contacts.stalled_before(stall_limit)

  claim before Handlers.run_action(_, _, _) { Handlers.run_undo never called }
  claim before Handlers.run_stage(_, stage) { is_made_up_to(stage, contacts) }
  claim before Handlers.run_action(_, stage, _) { is_made_up_to(stage, contacts) }
  claim before Handlers.read_voltage(_) { is_made_up_to(:power, contacts) }

  claim identical(@handlers, old @handlers) and @insertion.status() is not :unwound
  claim every stage: Stage {
    @insertion.is_made(stage) == (result is none and contacts.is_made(stage))
  }

  claim (result is none) == (pulled is none and stalled is none and not start.has_had_trouble())
  claim if result is some(unwind) {
    not @insertion.has_voltage()
      and undid_completed(start)
      and reports_failed_undos([], unwind.failed_undos)
      and unwind.failed_undos.is_empty() == Handlers.run_undo never failed
  } else {
    @insertion.records_calls_since(start)
  }

  claim if pulled is some(contact) {
    Handlers.run_stage never called and result?.cause == :pulled(contact)
  } else if stalled is some(contact) {
    start.has_had_trouble() or result?.cause == :stalled(contact)
  }

  if pulled is some(contact) { return @unwind(:pulled(contact)) }

  feed_made(edit @insertion, contacts)
  if @insertion.status() is :unwound { return @end() }

  contact = try contacts.stalled_before(stall_limit)
  @unwind(:stalled(contact))
}

// Undoes what the card has done, and returns the report.
fn Card.unwind(edit self, cause: Cause) -> Unwind {
  @insertion.unwind_for(cause)
  @end()
}

// Finishes an insertion that has been unwound, and begins the next card's in its place.
fn Card.end(edit self) -> Unwind {
  proved require @insertion.status() is :unwound

  :unwound(cause, failed_undos) = replace(edit @insertion, @handlers.begin()).finish() else never
  Unwind { cause, failed_undos }
}

// Tells the insertion of each contact that's made, which runs the stages that are due.
fn feed_made(edit insertion: Insertion, contacts: Contacts) {
  proved require insertion.status() is not :unwound
  proved require every stage: Stage { contacts.is_made(stage) or not insertion.is_made(stage) }

  spec start = old insertion

  claim before Handlers.run_action(_, _, _) { Handlers.run_undo never called }
  claim before Handlers.run_stage(_, stage) { is_made_up_to(stage, contacts) }
  claim before Handlers.run_action(_, stage, _) { is_made_up_to(stage, contacts) }
  claim before Handlers.read_voltage(_) { is_made_up_to(:power, contacts) }
  claim insertion.records_calls_since(start)
  claim every stage: Stage { insertion.is_made(stage) == contacts.is_made(stage) }

  for at, stage in Stage.all {
    invariant insertion.records_calls_since(start)
    invariant every other: Stage {
      insertion.is_made(other)
        == (contacts.is_made(other) and (Int(other) < at or start.is_made(other)))
    }

    // These tie the invariants to the terms of `feed`'s claims.
    prove Int(stage) == at
    prove insertion.status() is :unwound or Handlers.run_undo never called
    if contacts.is_made(stage) { insertion.feed(:made(stage)) }
  }
}
