# Notes

## Open questions about the spec
- **Does the package have to work inside a C or Wasm library?** SPEC.md wants every insertion to end mated or unwound, so a handler's panic counts as its failure. That takes `tasks.isolated`, which Stet only has in native programs and JavaScript. The alternative is to call handlers directly in handler.stet, which builds anywhere, but then a panic leaves the slot powered.
- **What if an undo fails?** SPEC.md doesn't say. The unwind goes on through every other undo, and reports each failure. So "unwound" means that every undo was run, and not that each one worked. If the supply won't switch off, the limiter and ground are still undone. The alternative is to stop at the first stage whose undo fails.
- **Should the voltage be watched after it's read?** SPEC.md only makes it a condition of reaching main power, so it's read once. A later sag does nothing unless the controller calls `unwind`.
- **Should a mated card that's finished stay on?** SPEC.md lets an insertion end fully mated, so it does, and a later pull runs no undos. The alternative is for `finish` to return a value that can still be unwound.

## Rules that must always hold
1. A stage's actions never start until every earlier stage's actions have succeeded.
2. An unwind undoes exactly the stages that completed, newest first and once each. A stage's own undos never run unless the stage completed.
3. Main power is never reached unless the reported precharge voltage is within the registered tolerance.
4. Whatever contact events arrive, no stage is skipped.
5. A stage never starts before its contact makes, or after an action has failed or the card has been pulled.
6. An insertion ends fully mated or fully unwound.
7. When a card is unwound, every paired action that succeeded has been reversed once, newest first, and no other has.
8. No action starts in a task that has been canceled or is past its deadline.

## Other rules
- Both ends of the tolerance are allowed.
- A repeated `:made`, or a `:broke` for a contact that isn't made, does nothing. So a controller can feed every contact's state each time that it polls, as long as it feeds the open ones first.
- A stage with no actions completes as soon as its turn comes and its contact is made.
- If there are several reasons to unwind, the first is the one that's reported.
- Handlers that are added after `begin` only apply to later insertions.
- After a task is canceled or passes its deadline, its undos have 5 seconds in all to wait for the hardware, counted from that moment. Once those are up, every remaining undo is still called, but its waits end at once, and one that keeps on trying is stopped and reported as having panicked. An undo that needs longer can wrap its work in `tasks.uncanceled`, which a package can't do for it. Otherwise undos have no time limit.
