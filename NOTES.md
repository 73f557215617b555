# Notes

## Open questions
SPEC.md is a short brief. These are the answers chosen where it's silent.
- **How much does each thing score?** A chain that ends on frame N scores N. After every round, each frame's top mark scores 1 for its owner.
- **Whose hand does an erased mark go to?** Its owner's, whoever played the eraser.
- **Does an eraser take back points, or cost a turn?** Neither. It restores only the doorframes and the card, and its player then goes on to play a number.
- **May an eraser start somewhere other than the end of the last chain?** Yes, on any frame that has more marks than the next one. Anywhere else would break rule 2.

## Rules that must always hold
1. A mark always bumps the shortest mark taller than itself.
2. No frame ever holds more marks than the frame before it.
3. Erasing from where the last chain ended restores the previous doorframes exactly, and returns the card just played.
4. The chain that I'm shown is what happened on the doorframes, with no bump left out.
5. No numbered card is ever lost or duplicated.
6. Nobody moves out of turn or plays a card that they don't hold, and everyone scores just what they earned.
7. Nobody else sees my hand, and nobody can hold up my game by leaving or going silent.
