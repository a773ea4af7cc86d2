# Notes

## Rules that must always hold
Each card in a slot is an insertion, and so is each try that a restart gives it.

1. A stage's actions never start until every earlier stage's actions have succeeded. So whatever contact events arrive, no stage is skipped.
2. A stage never starts before its contact and every earlier one has made. In a slot, that means that each has read closed for the debounce time and still does.
3. Main power is never reached unless the reported precharge voltage is within the registered tolerance.
4. No action starts after an action has failed or the card has been pulled, or in a task that has been canceled or is past its deadline.
5. An unwind undoes exactly the stages that completed, and reverses exactly the paired actions that succeeded, newest first and once each. A stage's own undos never run unless the stage completed.
6. An insertion ends fully mated or fully unwound.
7. After any sample, a card with a made contact that read open has been unwound.
8. Once an undo or reversal has failed, a slot starts no action until it's cleared.
9. A restart never powers a card before its off time has passed, or once it has been called off.
10. A cancel or a deadline never ends an unwind partway, however many slots there are.
11. An undo or reversal that ran out of time is never reported as having worked. The one exception is an undo that waits inside a cleanup of its own, which has to report its own failure.
12. A program that uses the package as README.md says can be released, even in a new project with no saved proofs.

## Other rules for an insertion
- Both ends of the tolerance are allowed.
- A contact that makes early waits for the stages before it. A stage with no actions completes as soon as its turn comes and its contact is made.
- Any contact that makes and then breaks is a pull, even if its stage hasn't run. A repeated `:made`, a `:broke` for a contact that isn't made, and any event after an unwind do nothing.
- A handler that panics is logged, and its reason is `the work panicked`.
- `poll`, `restart`, `eject`, `close`, `feed`, `unwind` and `finish` may wait, even if no handler does. So other tasks can run between two handlers.

## Other rules for a slot
- A debounce time, a stall limit or an off time may be zero, and one below zero acts as zero.
- A sample deals with a pull or a restart first, then with the stages that are due, and then with a stall. A stall is only the cause if nothing else went wrong.
- A card begins when any contact makes in an empty slot. Until then there's nothing to eject.
- If several made contacts read open at once, the cause names the one nearest to signals. A stall names the first contact that isn't made.
- Any contact that makes starts the stall limit again, even one that's out of order.
- A card that's unwound before any stage has run still leaves the slot off, and counts as the latest unwind.
- With a debounce time of zero, a pull that opens all five contacts leaves the slot empty at once, unless it's locked.
- Only another unwind changes the latest unwind, so clearing a slot or calling a restart off keeps it.
- `eject`, `clear` and `restart` do nothing in a state that README.md doesn't give for them. So a second restart can't lengthen the wait.

## Other rules for a restart
- Its unwind has the cause `the controller restarted the card`. If an undo or reversal fails in it, the slot is locked, and clearing it doesn't bring that restart back.
- An open contact calls a restart off even in the sample at which it's due.
- An off time ends with its restart. Once that's called off, it doesn't hold up another restart, or a card that comes in after the slot has been empty.
- If the first sample after a restart has an earlier time than the latest so far, the off time counts from that latest time.

## Other rules for cancels and deadlines
- A card that's unwound in place of an action has the cause `the controller gave up on the card`, as one that's ejected does. That leaves its slot off, and uses up a restart's one try.
- An action that's interrupted has succeeded if it returns normally, and is the cause if it fails. A stage with no action left to start still completes.
- A cancel or a deadline only counts for the calls of `feed` or `poll` that it covers. So a deadline on one call doesn't hold up the next, and a call inside `as_cleanup` or `tasks.uncanceled` still starts actions.
- The undos' 5 seconds count from the cancel or the deadline, and not from the first undo. Otherwise undos have no time limit.
- An undo that doesn't wait, or only reaches a time limit of its own, hasn't run out of time. One that has run out, but also fails or panics by itself, keeps its own reason.
- In a native program, an undo that keeps on trying to wait after the 5 seconds is stopped, and reported as having panicked.
