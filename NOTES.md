# Notes

## Open questions about the spec
- **Who reverses a stage that fails halfway?** If a stage's first action switches on the supply and its second fails, the stage didn't complete, so SPEC.md forbids running its undo, though it also wants the slot left safe. The package follows the ban. An action that fails has to put back what its own stage has done so far.
- **What if an undo fails?** SPEC.md doesn't say. The unwind goes on through every other undo, and reports each failure. So "unwound" means that every undo was run, and not that each one worked.

## Rules that must always hold
1. A stage's actions never start until every earlier stage's actions have succeeded.
2. An unwind undoes exactly the stages that completed, newest first and once each, and never a stage that didn't complete.
3. Main power is never reached unless the reported precharge voltage is within the registered tolerance.
4. Whatever contact events arrive, no stage is skipped.
5. A stage never starts before its contact makes, or after an action has failed or the card has been pulled.
6. An insertion ends fully mated or fully unwound.

## Other rules
- Both ends of the tolerance are allowed. The voltage is read once in an insertion, and isn't watched after that.
- A repeated `:made`, or a `:broke` for a contact that isn't made, does nothing. So a controller can feed every contact's state each time that it polls.
- A stage with no actions completes as soon as its turn comes and its contact is made.
- If there are several reasons to unwind, the first is the one that's reported.
- Handlers that are added after `begin` only apply to later insertions.
- After a task is canceled or passes its deadline, its undos have 5 seconds in all to wait for the hardware, counted from that moment. Once those are up, every remaining undo is still called, but its waits end at once, and one that keeps on trying is stopped and reported as having panicked. Otherwise undos have no time limit.
