# Notes

## Open questions
- **How do scans arrive?** The spec doesn't say. The board takes them from a scanner that acts as a keyboard, which types `BADGE-BUNDLE-OPERATION` and Enter.
- **When did an operator start a bundle?** Only the finish is scanned. The board takes the later of their previous scan and the moment when the bundle became ready.
- **Should the likely output include bundles that the cutting room hasn't sent yet?** It doesn't, so enter the day's bundles at the start of the shift.

## Rules that must always hold
1. A joining step has work only when matching parts from the same bundle are ready.
2. Time spent without work never lowers an operator's pace.
3. A shirt sent back for repair counts as finished only once.
4. A ticket that's scanned twice, or too early, changes nothing.
5. A station that has run out of work is never called slow.
6. The board only suggests moving a trained operator, to the tightest step, and for a gain that it shows before the move is accepted.
7. A scan that the board has accepted is still there after a restart, unless the board said that it wasn't saved.
