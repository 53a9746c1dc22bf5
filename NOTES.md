# Notes

## Open questions
None.

## Rules that must always hold
1. A joining step has work only when matching parts from the same bundle are ready.
2. Time spent without work never lowers an operator's pace. That includes waiting for a bundle that's late, held or sent back, even if the hold or the sending back is undone.
3. Every shirt counts as finished once at most, through repairs, holds, recuts and new shifts.
4. A ticket that's scanned twice, or too early, changes nothing. One whose scan was lost when its bundle was sent back counts once more.
5. A station that has run out of work is never called slow.
6. The board only suggests moving a trained operator, to the tightest step, and for a gain that it shows before the move is accepted.
7. A bundle that's scanned outside working hours counts like any other, and changes nobody's pace.
8. A bundle that's expected, held or taken off is never work for any station, and never counts as finished.
9. A bundle that's sent back whole isn't finished until it has been scanned again at every operation that it lost. No other scan is taken away, from it or from any other bundle.
10. The board never acts on an entry with part of it missing. Only Esc, Backspace or sending the entry removes anything from the entry line, so a ticket goes on around n, and counts in the new shift.
11. A scan that a board has accepted, or a shift that n has begun, is still there after a restart, unless that board said that it wasn't saved.
12. A board never saves over another's entries, and never opens or writes to a copy of a shift that has another name. README.md has the limit for older files.

## Other rules
Time and paces:
- Scans are taken before the shift, during breaks and after the end, and count toward the shift that's on the screen. A scan at the very start of a period is inside working hours, and one at its very end is outside. Someone who scans nothing in a break is timed across it.
- After a scan outside working hours, a bundle counts as ready when work began or resumed if it was ready by that second.
- A time in `hours`, or a due time, that the clocks repeat is taken the first time, and one that they skip is taken when they change.
- A timed pace is compared with the rating and the standard before any rounding, but Std is rounded to the nearest percent before a station is called slow.
- A released bundle is ready from its release. One that's sent back is timed at every operation that it lost, even where it had been partly sewn.
- Repairs of single shirts aren't timed. Time spent on one while a bundle waits counts toward that bundle.
- A station is stalled once a bundle has waited twice as long as the largest in the pile should take, by the operator's pace or the standard, whichever is slower. In a crew, that has to be so for everyone, or for one of them while there was a bundle each. The wait starts again when the station is interrupted.
- A changeover takes `changeover_minutes`, which is 5 if it's left out. The forecast and the wait for a stall allow for one after a move, until the operator's first scan at the new station. The wait for a stall also allows for one after a scan at another station.
- Idle covers the waits before timed bundles, and the wait that's under way. So one that ends in a move, or in a bundle that isn't timed, drops out of it. Time that went on a bundle that was then held or sent back can count as a wait.

The forecast and the advice:
- The forecast takes bundles in the order that they become ready, and an expected one as ready at its due time. Ties go to bundles on the line, in the order that they were added, and then to the expected one with the lowest number. It counts whole bundles, and expects a stalled station to carry on at once.
- What a step can let through counts what it has already passed on, and leaves a usual bundle's standard time for each step that follows. An expected bundle is sewing left for every step. The forecast and the tightest step ignore a held one altogether.
- The supervisor may leave a station empty, even where the board wouldn't suggest it.
- The board doesn't say that every bundle should be finished while one is held, or an expected one won't be.

Entries:
- A shirt can be sent back once its bundle has reached the last operation, before or after that scan, unless the bundle is held or the shirt was finished in an earlier shift. One that's in repair can pass even while its bundle is held.
- A due time is from the shift's start to its end inclusive, and may be past or in a break. If the next shift is begun late, it starts then for due times too. A bundle is late from its due time until b adds it. Expecting one again changes its time, and its size if that's given. One that's on the line, held or not, can't be expected.
- An entry's sizes are settled when it's made, so undoing an earlier e doesn't change them.
- The shirts of a bundle that's taken off leave every total, and no pace changes.
- A letter is only a key while it does something. So m with no suggestion, n before the shift is over, u with nothing to undo, y outside a dialog, and any letter inside one, but for a y that confirms it, go on the entry line like other stray characters.
- A tab, or any other character that can't be printed, goes on the entry line as a space. Typed, Ctrl-C, Ctrl-L and Ctrl-Z quit, redraw and suspend.
- A bundle has at most 1,000 shirts, and one entry covers at most 1,000 bundles, to catch a slip in typing. They're accepted or refused together. A standard time is at most an hour, a rating 1,000% and a changeover a day.

Shifts:
- A shift keeps the line.json that it was begun with. One that has no entries yet is begun afresh at a restart, unless it's under way with bundles on the line, and a hold or a sending back has been undone in it.
- The next shift reads line.json again, and puts operators back at their listed stations and ratings. The operations' names and order can't change while there are unfinished bundles or repairs.
