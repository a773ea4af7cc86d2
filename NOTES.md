# Notes

## Rules that must always hold
Each card in a slot is an insertion, and so is each try that a restart gives it.

1. A stage's actions never start until every earlier stage's actions have succeeded. So whatever contact events arrive, no stage is skipped.
2. A stage never starts before its contact and every earlier one has made. In a slot, that means that each has read closed for the debounce time and still does.
3. Main power is never reached unless the reported precharge voltage is within the registered tolerance.
4. No action starts after an action has failed or the card has been pulled, or in a task that has been canceled or is past its deadline.
5. An unwind undoes exactly the stages that completed, and reverses exactly the paired actions that succeeded, newest first and once each. A stage's own undos never run unless the stage completed.
6. An insertion ends fully mated or fully unwound.
7. After any sample, a card with a made contact that read open has been unwound.
8. Once an undo or reversal has failed, a slot starts no action until it's cleared.
9. A restart never powers a card before its off time has passed, or once it has been called off.
10. A cancel or a deadline never ends an unwind partway, however many slots there are.
11. An undo or reversal that ran out of time is never reported as having worked. The one exception is an undo that waits inside a cleanup of its own, which has to report its own failure.
12. A program that uses the package as README.md says can be released, even in a new project with no saved proofs.

## Other rules for an insertion
- Both ends of the tolerance are allowed.
- A repeated `:made`, or a `:broke` for a contact that isn't made, does nothing.
- A stage with no actions completes as soon as its turn comes and its contact is made.
- An action that returns normally has succeeded, even if a cancel or a deadline cut its wait short.
- A cancel or a deadline only counts for the calls of `feed` or `poll` that it covers. So a deadline on one call doesn't hold up the next, and a call inside `as_cleanup` or `tasks.uncanceled` still starts actions.
- The undos' 5 seconds count from the cancel or the deadline, and not from the first undo. Otherwise undos have no time limit.
- An undo that keeps on trying to wait after those 5 seconds is stopped, and reported as having panicked.

## Other rules for a slot
- A debounce time, a stall limit or an off time below zero acts as zero.
- With a debounce time of zero, a pull that opens all five contacts leaves the slot empty at once, unless it's locked.
- With a stall limit of zero, a card can stall in the very sample that begins it, after the stages that were due have run.
- Any contact that makes starts the stall limit again, even one that's out of order.
- A card that's unwound before any stage has run still leaves the slot off, and counts as the latest unwind.
- A lock ends with its slot. One that's opened afterward starts empty, and runs every action for a seated card, even one that was left on.

## Other rules for a restart
- Clearing a slot that a restart locked doesn't bring that restart back, but the slot can be restarted again.
- A restart of a slot that's already restarting does nothing, even if its off time is longer.
- A cancel or a deadline that unwinds the restarted card uses up its one try.
- If the first sample after a restart has an earlier time than the latest so far, the off time counts from that latest time.
