# Notes

## Open questions about the spec
None.

## Rules that must always hold
1. A stage's actions never start until every earlier stage's actions have succeeded.
2. An unwind undoes exactly the stages that completed, newest first and once each. A stage's own undos never run unless the stage completed.
3. Main power is never reached unless the reported precharge voltage is within the registered tolerance.
4. Whatever contact events arrive, no stage is skipped.
5. A stage never starts before its contact makes, or after an action has failed or the card has been pulled.
6. An insertion ends fully mated or fully unwound.
7. When a card is unwound, every paired action that succeeded has been reversed once, newest first, and no other has.
8. No action starts in a task that has been canceled or is past its deadline.

## Other rules
- Both ends of the tolerance are allowed.
- A repeated `:made`, or a `:broke` for a contact that isn't made, does nothing. So a controller can feed every contact's state each time that it polls, as long as it feeds the open ones first.
- A stage with no actions completes as soon as its turn comes and its contact is made.
- If there are several reasons to unwind, the first is the one that's reported.
- An unwind carries on past a failed undo or reversal. So "unwound" means that each was run, and not that each one worked. If the supply won't switch off, the limiter and ground are still undone.
- The voltage is read once. A later sag does nothing unless the controller calls `unwind`.
- A mated card that's finished stays on, and a later pull runs no undos.
- A handler's panic has to count as its failure, even though that keeps the package from building in a C or Wasm library.
- Handlers that are added after `begin` only apply to later insertions.
- A cancel or a deadline only counts for the calls of `feed` that it covers. So a deadline on one event doesn't hold up the next, and a `feed` inside `as_cleanup` or `tasks.uncanceled` still starts actions.
- After a task is canceled or passes its deadline, its undos and reversals have 5 seconds in all to wait for the hardware, counted from that moment. Once those are up, every remaining undo is still called, but its waits end at once, and one that keeps on trying is stopped and reported as having panicked. An undo that needs longer can wrap its work in `tasks.uncanceled`, which a package can't do for it. Otherwise undos have no time limit.
