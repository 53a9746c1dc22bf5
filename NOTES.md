# Notes

## Open questions
None.

## Rules that must always hold
1. A joining step has work only when matching parts from the same bundle are ready.
2. Time spent without work never lowers an operator's pace. That includes waiting for a bundle that's late, held or sent back, even if the hold or the sending back is undone.
3. Every shirt counts as finished once at most, through repairs, holds, recuts and new shifts.
4. A ticket that's scanned twice, or too early, changes nothing. One whose scan was lost when its bundle was sent back counts once more.
5. A station that has run out of work is never called slow.
6. The board only suggests moving a trained operator, to the tightest step, and for a gain that it shows before the move is accepted.
7. A bundle that's scanned outside working hours counts like any other, and changes nobody's pace.
8. A bundle that's expected, held or taken off is never work for any station, and never counts as finished.
9. A bundle that's sent back whole isn't finished until it has been scanned again at every operation that it lost. No other scan is taken away, from it or from any other bundle.
10. The board never acts on an entry with part of it missing. Only Esc, Backspace or sending the entry removes anything from the entry line, so a ticket goes on around n, and counts in the new shift.
11. A scan that a board has accepted, or a shift that n has begun, is still there after a restart, unless that board said that it wasn't saved.
12. A board never saves over another's entries, and never opens or writes to a copy of a shift that has another name. README.md has the limit for older files.

## Other rules
- A pace covers the operator's last six bundles at that operation. Their rating stands in until they've been timed, and while the timed pace is both over three times the rating and over 150% of the standard, before any rounding.
- A bundle that's scanned away from the operator's own station moves on, but isn't timed. Nor is their next one, if they could have begun it within a changeover of that scan, and the wait for a stall starts after that changeover.
- A bundle that's scanned outside working hours isn't timed. Nor is that operator's next one in the same shift, if it was ready by the second in which work began or resumed. A scan at the very start of a period is inside it, and one at its very end is outside. Someone who scans nothing in a break is timed across it.
- When someone is moved away from a station, those who stay may take over their bundle. So a bundle that they could have begun before the move isn't timed, and the wait for a stall starts again.
- A hold does the same at each station whose pile it takes from. A released bundle is ready from its release, and isn't timed that shift at the stations whose piles it returns to.
- Sending a bundle back does the same as a hold at a station whose pile it leaves. The bundle is ready from then at the station that it's sent to. It's timed there and at every operation after it, even where it had been partly sewn, or a release had returned it. Earlier timings stay.
- Undoing a hold or a sending back does the same as a hold, at the time of the undo, at each station whose pile it changes. It changes nobody's pace, so a bundle that wasn't timed stays so. Undoing any other entry leaves the shift as if it had never been made.
- Repairs of single shirts aren't timed. Time spent on one while a bundle waits counts toward that bundle.
- A station is slow below 85% of the standard pace, to the nearest percent. It's stalled once a bundle has waited twice as long as the largest in the pile should take, by the operator's pace or the standard, whichever is slower. In a crew, that has to be so for everyone, or for one of them while there was a bundle each.
- Idle covers the waits before timed bundles, and the wait that's under way. So one that ends in a move, or in a bundle that isn't timed, drops out of it. Time that went on a bundle that was then held or sent back can count as a wait.
- Working time stands still before the shift, during breaks and after the end. Scans are still taken then, and count toward the shift that's on the screen.
- A time in `hours`, or a due time, that the clocks repeat is taken the first time, and one that they skip is taken when they change.
- The forecast takes bundles in the order that they become ready. It counts whole bundles, leaves out shirts that are in repair, and expects a stalled station to carry on at once.
- The forecast takes an expected bundle as ready at its due time, or now if it's late. Ties go to bundles on the line, in the order that they were added, and then to the expected one with the lowest number. An expected bundle is sewing left for every step. The forecast and the tightest step ignore a held one altogether.
- The tightest step is the one that can let the fewest shirts through by shift end, counting what it has already passed on, and leaving a usual bundle's standard time for each step that follows. A tie goes to the earlier step.
- Until a moved operator's first scan at their new station, the forecast and the wait for a stall take them to sew nothing for `changeover_minutes`, which is 5 if it's left out. The board never suggests leaving a station empty while it has bundles to come, even expected or held ones, but the supervisor may.
- A shirt can be sent back once its bundle has reached the last operation, before or after that scan. One that was finished in an earlier shift can't be.
- A whole bundle can be sent back, any number of times, to a station where it has a scan, unless it's held or through the last operation. It loses that scan and those at every operation that comes after that one, directly or not. Its shirts in repair stay so until f.
- A due time is from the shift's start to its end inclusive, and may be past or in a break. A bundle is late from then until b adds it. Expecting one again changes its time, and its size if that's given. One that's on the line, held or not, can't be expected.
- b adds an expected bundle at its expected size, unless it gives one. An entry's sizes are settled when it's made, so undoing an earlier e doesn't change them.
- Only a bundle that's on the line, and isn't held or through the last operation, can be held. It stays in Cut. It can't be scanned or have a shirt sent back, but one in repair can pass.
- Only an expected or held bundle can be taken off. Its shirts leave every total, no pace changes, and a recut under its number starts with no scans.
- The board doesn't say that every bundle should be finished while one is held, or an expected one won't be.
- A letter is only a key while it does something. So m with no suggestion, n before the shift is over, u with nothing to undo, y outside a dialog, and any letter inside one, but for a y that confirms it, go on the entry line like other stray characters.
- A tab, or any other character that can't be printed, goes on the entry line as a space. Typed, Ctrl-C, Ctrl-L and Ctrl-Z still quit, redraw and suspend.
- An entry can't be undone while a later one depends on it.
- A bundle has at most 1,000 shirts, and one entry covers at most 1,000 bundles, to catch a slip in typing. They're accepted or refused together. A standard time is at most an hour, a rating 1,000% and a changeover a day.
- A shift keeps the line.json that it was begun with. One that has no entries yet is begun afresh at a restart, unless it's under way with bundles on the line, and a hold or a sending back has been undone in it. The next shift reads line.json again, puts operators back at their listed stations and ratings, and takes over unfinished bundles and repairs. The operations' names and order can't change while there are any. Held bundles stay held, and expected ones are due at its start.
- If the next shift is begun after its listed start, it starts then, for working time and for due times.
- If a save fails, the board says NOT SAVED, goes on taking scans and keeps trying. If it still can't save when it quits, it prints the shift and exits with 1.
- Only one board can use a folder at a time. If the folder is replaced, a running board takes over the new one at its next save, unless a second board is using it or has saved in it. It also saves at n or q if the new one lacks some of its entries.
