# Notes

## Open questions about the spec
- **Is it enough that an undo which waits inside a cleanup of its own has to report its own failure?** Stet hides a wait in `as_cleanup`, or in a value's `cleanup`, from the code around it. So if the 5 seconds cut that wait short and the undo returns normally, it can't be told from one that never waited, and rule 16 doesn't hold for it. README.md tells users not to write one.
- **May an undo be counted as out of time when no wait was cut short?** Once the 5 seconds are up, Stet reports two more things in the same way: asking about the cancel or the deadline, as with `tasks.is_canceled`, and reaching the limit that was given to `tasks.uncanceled`. For now those lock the slot, which is the safe side.

## Rules that must always hold
1. A stage's actions never start until every earlier stage's actions have succeeded.
2. An unwind undoes exactly the stages that completed, newest first and once each. A stage's own undos never run unless the stage completed.
3. Main power is never reached unless the reported precharge voltage is within the registered tolerance.
4. Whatever contact events arrive, no stage is skipped.
5. A stage never starts before its contact makes, or after an action has failed or the card has been pulled.
6. An insertion ends fully mated or fully unwound.
7. When a card is unwound, every paired action that succeeded has been reversed once, newest first, and no other has.
8. No action starts in a task that has been canceled or is past its deadline.
9. Once an undo or reversal has failed, a slot starts no action until it's cleared.
10. A slot starts a stage only when its contact, and every earlier one, has read closed for the debounce time and still does.
11. After any sample, a card with a made contact that read open has been unwound.
12. A restart never powers a card before its off time has passed.
13. A restart that has been called off never powers a card.
14. A program that uses the package as README.md says can be released.
15. A cancel or a deadline never ends an unwind partway, however many slots there are.
16. An undo or reversal that ran out of time is never reported as having worked.

Each card in a slot is an insertion, and so is each try that a restart gives it. So rules 1 to 8 hold for each.

## Other rules
- Both ends of the tolerance are allowed.
- A repeated `:made`, or a `:broke` for a contact that isn't made, does nothing. So a controller can feed every contact's state each time that it polls, as long as it feeds the open ones first.
- A stage with no actions completes as soon as its turn comes and its contact is made.
- If there are several reasons to unwind, the first is the one that's reported.
- An unwind carries on past a failed undo or reversal. So "unwound" means that each was run, and not that each one worked. If the supply won't switch off, the limiter and ground are still undone.
- The voltage is read once. A later sag does nothing unless the controller calls `unwind`.
- A mated card that's finished stays on, and a later pull runs no undos.
- A handler's panic has to count as its failure, even though that keeps the package from building in a C or Wasm library.
- Handlers that are added after `begin` only apply to later insertions.
- An action that returns normally has succeeded, even if a cancel or a deadline cut its wait short.
- A cancel or a deadline only counts for the calls of `feed` that it covers. So a deadline on one event doesn't hold up the next, and a `feed` inside `as_cleanup` or `tasks.uncanceled` still starts actions.
- After a task is canceled or passes its deadline, its undos and reversals have 5 seconds in all to wait for the hardware, counted from that moment. Once those are up, every remaining undo is still called, but its waits end at once. One whose wait is cut short in that way has failed, and one that keeps on trying is stopped and reported as having panicked. An undo that needs longer can wrap its work in `tasks.uncanceled`, which a package can't do for it. Otherwise undos have no time limit.

## Other rules for a slot
- With a debounce time of zero, a pull that opens all five contacts leaves the slot empty at once, unless it's locked. It's never seen to be off.
- With a stall limit of zero, a card can stall in the very sample that begins it, after the stages that were due have run.
- Any contact that makes starts the stall limit again, even one that's out of order.
- A debounce time, a stall limit or an off time below zero acts as zero.
- A card that's unwound before any stage has run still leaves the slot off, and counts as the latest unwind.
- Clearing a slot keeps its latest unwind, with the failed undos.
- A lock ends with its slot. One that's opened afterward starts empty, and runs every action for a seated card, even one that was left on.
- A cancel or a deadline counts for a poll as it does for `feed`. A card that it unwinds leaves the slot off, so it has to come out or be restarted before it's tried again. That uses up a restart's one try too.
- A slot needn't recover from a clock that jumps or wraps.

## Other rules for a restart
- If an undo or reversal fails as a restart unwinds the card, the slot is locked and not restarting, by rule 9. Clearing it doesn't bring the restart back, but a slot that's been cleared can be restarted.
- A restart of a slot that's already restarting does nothing, even if its off time is longer.
- The off time is counted in the slot's time. So if the first sample has an earlier time than the latest so far, it counts from that latest time.
- An off time ends with its restart. Once that's called off, it doesn't hold up another restart, or a card that comes in after the slot has been empty.
