# Sewing line balance board

A full-screen terminal board for a shirt line. From the tickets that operators scan, it works out the pile at each operation, each station's pace while it has work, and the likely output by shift end. It tells a slow station from one that's out of work, and suggests a trained operator to move to the tightest step.

```text
 DEMO · a pretend shirt line                        10:00 · 6h 00m of work left
 Finished 50    Likely by 16:30 350    In repair 0    Cut 600
────────────────────────────────────────────────────────────────────────────────
 #     Operation         Who          Pile           Pace  Std Idle Status
 1 ●   Hem sleeves       Amina         450 ■■■■■■■+  79/h 101%   0% working
 2 ●   Attach cuffs      Bo, Carmen     10 ■        140/h  97%  44% working
 3 │ ● Sew plackets      Dev           440 ■■■■■■■+  82/h 108%   0% working
 4 │ ● Join shoulders    Esra           20 ■■        86/h 101%  13% working
 5 │ ● Attach collar ◆   Farid          60 ■■■■■■    49/h  66%  11% SLOW
 6 ●─╯ Set sleeves       Grace, Hoa     10 ■□□□□□□   91/h 106%  58% working
 7 ●   Close sides       Ines           10 ■         80/h 100%  59% working
 8 ●   Sew buttons       Jamal           0           79/h  96%  62% OUT OF WORK
 9 ●   Inspect           Kiran          10 ■         96/h  96%  73% working
 Set sleeves  standard 84s a shirt ─────────────────────────────────────────────
 Crew    Grace #7 46/h   Hoa #8 44/h
 Ready   bundle 108
 Apart   bundles 109 to 114 not through Attach collar

────────────────────────────────────────────────────────────────────────────────
 ◆ Tightest step: Attach collar, 49 shirts an hour while supplied
   Move Carmen from Attach cuffs: +150 shirts. Press m to review.
 Scan › _               10:00 Dev finished bundle 116 at Sew plackets
 b bundles  e expect  h hold  g release  t take off  r repair  f fixed  w list
 m move  c crew  u undo  q quit  s skip  p play
```

**Pile** is the shirts that a station can work on, counting the bundles in hand. ■ is a bundle that's ready, and □ one whose matching parts haven't arrived. **Pace** is shirts an hour while supplied, and **Std** compares that with the standard time. **Idle** is the share of time spent without work.

While there are any, a second row of totals gives the shirts that are **Expected** from cutting, those of them that are **Late**, and those **On hold**. None of them is work for any station. The likely output counts on the expected ones, and leaves out those on hold, which are still in Cut.

## Running it

    stet build
    tmp/main            # a demo with a pretend factory: p pauses, s skips half an hour

For a real line, give it a folder that has a line.json. Each shift is saved there as it goes, and picked up again after a restart.

    mkdir line-a && cp example/line.json line-a/
    tmp/main line-a

A shift's file, such as shift-0001.json, has the shift's number inside it too. So a copy under another name can be kept in the folder, and is never opened or changed. If the next shift needs a copy's name, n is refused. If the board can't tell which file is the latest shift, as when one is damaged or only its copy is left, it doesn't start. Either way it names the file, for you to rename or move out. Earlier shifts can be cleared out at any time.

Only one board can use a folder. If you move the folder away and put a copy in its place, the running board takes that over when it next saves. If a second board has got there first, the first says NOT SAVED, and never saves over the second's entries. It prints its own shift when it quits.

Type `101-160` and `b` to add bundles that have come from the cutting room, or `101-160-0930` and `e` if they're due at 09:30, and add them when they come. Then `4-101-3` and Enter says that badge 4 has finished bundle 101 at operation 3. A scanner that acts as a keyboard can type that at any time, even while a dialog is open.

| Type | Then press | To |
|-|-|-|
| `BADGE-BUNDLE-OPERATION` | Enter | scan a ticket |
| `FIRST`, `FIRST-LAST` or `FIRST-LAST-SHIRTS` | b | add cut bundles, at any size that they were expected at unless you give one |
| `FIRST-LAST-HHMM` or `FIRST-LAST-SHIRTS-HHMM` | e | expect bundles at that local time, or change when they're due |
| `FIRST` or `FIRST-LAST` | h | put bundles on hold |
| `FIRST` or `FIRST-LAST` | g | release held bundles |
| `FIRST` or `FIRST-LAST` | t | take off expected or held bundles, whose numbers a recut can use again |
| `BUNDLE` | r | send a whole bundle back to the selected station, to be sewn again |
| `BUNDLE-SHIRT` | r | send a shirt back to the selected station for repair |
| `BUNDLE-SHIRT` | f | pass a repaired shirt |
| | ↑ ↓ | select a station |
| | w | list the expected and held bundles |
| | m | see the suggested move and its gain, which y accepts |
| | c | see every move to or from the selected station |
| | u | undo an entry |
| | n | start the next shift, once this one is over |
| | Esc | close a dialog, or clear the line and any warning |
| | q | quit |

A bundle that's sent back whole loses its scan at that station, and at every operation that comes after it. Its other parts carry on. It's in that station's pile again, and goes down the line by ordinary tickets, so the likely output still counts it if there's time. It has to have a scan there, and can't be held or through the last operation.

Undoing a hold or a whole bundle's r changes nobody's pace. At each station whose pile it changes, a bundle that someone could have begun before the undo isn't timed, and the wait for a stall starts again.

The board can't know when someone who was moved really began. So the first bundle that they scan at their new station isn't timed, and that scan ends any changeover. It counts as sewn like any other, and their next bundle can be timed from it. Until that scan, the likely output and the wait for a stall allow for the changeover.

An entry has only digits and dashes. Once one has been begun, any other character that isn't a key shows on the entry line, where Backspace or Esc removes it. If it's still there when the entry is sent, the whole entry is refused with a warning. In pasted text no letter is a key. Spaces at the end do no harm, and a stray character on an empty line is ignored.

In [line.json](example/line.json):
- `hours` lists the working periods in local time. The gaps are breaks, and a shift may run past midnight.
- An operation has its standard `seconds` for one shirt, and comes `after` others that are listed above it. One that comes after several is a joining step. The last one finishes the shirt.
- An operator is `trained` for some operations, each with their usual pace as a percentage of the standard. Leave out `station` for someone who starts off the line.

## Limits
- The scanner shares the keyboard, so a digit that's left on the line runs into the next ticket. That isn't always refused: a stray `1` makes badge 1's scan badge 11's, if they're trained too.
- Only a bundle's finish is scanned, so a handover with no move on the board, or a ticket that's entered late, can lower a pace. So can holding or sending back a bundle that someone is sewing away from their own station.
- A bundle is on the line from the moment that it's added with b. Ones that are added before they arrive can make a first step look slow or stalled, so expect them with e instead. The likely output takes a late bundle to be about to come, however late it is.
- Sewing in a break with no scan in it can't be seen. Those shirts count toward a pace and their time doesn't, so the operator looks quicker than they are. The same goes for sewing before the shift.
- Each shift times people from its own entries alone. So a scan after the end of one shift doesn't keep that operator's first bundle of the next from being timed, and it can look quick.
- A shift that an older version saved has no number inside it, until it's next saved. It's opened if it has the highest name and its hours come after every other file's. So the board can't tell it from its copy. With both there it doesn't start, and with only the copy there it takes that for the shift.
- A running board only notices that its folder was replaced at its next entry, n or q. So if it's killed before then, the shift is as the copy has it. And it can't tell a copy that's older than the file it started with from another board's work, so it says NOT SAVED.
- A letter that works as a key does so even in the middle of a typed ticket, and the ticket goes on around it.

## What's proved
These rules hold for any line and any entries. Two things are outside all of them:
- The proofs don't rule out a crash.
- It's only tested that what you type reaches the right rule, with the right operator, bundle, shirt, station and time, and that the screen shows the answer.

**Piles**
- A bundle is in a station's pile exactly when all of its own parts have arrived, it has no scan there and it isn't on hold.
- A scan is accepted exactly when the bundle is in that pile and the operator is trained for it. It moves on only that part of that bundle.
- A refused entry leaves the shift as it was.

**Expected, held and taken-off bundles**
- They're in no pile, can't be scanned and add nothing to Finished.
- Only b brings in an expected bundle.
- A bundle can be held exactly when it's on the line, not held and not through the last operation. It can be released exactly when it's held, and keeps its scans.
- It can be taken off exactly when it's expected or held, so never once it's finished. A recut starts with no scans.
- Only tested: the size that a bundle comes in at, reading a due time, and what w shows.

**Pace**
- An operator's pace is the shirts in their last six timed bundles at that operation, over the time that those took.
- Their rating stands in until there's such a pace, and while it's both over three times the rating and over 150% of the standard.
- A bundle is timed from when the operator was free and the bundle was ready, until its scan. So a wait for work makes no difference, as long as the entries show it. [Limits](#limits) has the waits that they can't show.
- Someone who is moved counts as free from their first scan at the new station, even if it comes during the changeover.
- No time counts outside the shift's working periods.
- Only a scan times anyone, and only at their own station. Even there, a bundle isn't timed if:
  - it's their first there since they were moved
  - they could have begun it before someone was moved away from that station, or before a bundle was held or sent back out of their pile
  - they may still have been changing over from a scan elsewhere
  - a release put it back in that pile during this shift, unless it has since been sent back to be sewn there again
  - it's scanned outside working hours
  - their last scan was outside working hours, and it was ready when work began or resumed
- Only tested: placing the working periods on the clock, and adding up a crew's paces.
- Only tested: that undoing a hold or a sending back puts the bundles right, changes no pace, and keeps the wait out of later ones.

**Slow or out of work**
- A station with an empty pile is never slow or stalled. If anyone is at it, it's out of work.
- A station with a crew and a pile, unless it's stalled, is slow exactly when its Std is under 85%.
- It's only stalled if a bundle has been in its pile for over twice its standard time, and someone there has been free to sew for that long.
- Only tested: that every stall is noticed, and the arithmetic of Std.

**Repairs**
- Finished is the shirts whose bundle is through the last operation, less those in repair or counted in an earlier shift.
- Sending a finished shirt back takes off one, and passing it adds one. It can't be passed unless it's in repair.

**Sending a bundle back**
- It's accepted exactly when the bundle is on the line, not held, scanned at that station and not through the last operation.
- The bundle loses its scans there and at every operation that comes after that one. No other scan is lost, from it or any other bundle.
- Short of an undo, only its own ticket gives a scan back. None of its shirts is finished while it lacks one.
- It's in that station's pile again, and no time from before it was sent counts toward sewing it there.
- Its shirts in repair, Cut, Finished and everyone's timings stay as they were.

**The next shift**
- It starts with none finished, and can count just the shirts that this shift didn't finish.
- Its bundles keep their scans, shirt numbers, repairs and holds. Any that was ready is ready from the start.
- The same bundles are expected, at the same sizes, and are due at its start.
- It has no working time from before it was begun.

**The likely output**
- It's at least what's finished, and is exactly that once no working time is left.
- It's at most the shirts cut or expected, less those in repair, on hold or counted earlier.
- The forecast only expects a scan after that bundle's own parts have arrived.
- Only tested: where the figure falls between those limits, and when an expected bundle is taken to come.

**The tightest step**
- Of the steps with sewing left, it's the one that can let the fewest shirts through. A tie goes to the earlier.
- An expected bundle is sewing left for every step, and a held one for none.
- Only tested: how many shirts each step can let through.

**A suggested move**
- It takes a trained operator to the tightest step.
- It never takes the last operator from a station that a bundle has yet to pass, even an expected or held one.
- Of the moves that keep to those two rules, it has the highest projected output. There's a suggestion exactly when that's above the likely output. Moves to other steps, and two moves together, aren't considered.
- Only tested: working out the output with a move, and so the gain that's shown, and that accepting makes the move that was shown.

**Typing**
- An entry is refused if it has anything but digits and dashes, apart from blanks at its end.
- Once an entry has been begun, the entry line keeps each character that reaches it. Starting the next shift keeps the line as it is.
- Only tested: that every character that isn't a key reaches the line, that no key but Esc, Backspace or one that sends the entry takes anything off it, and that a good entry is read rightly.

**Restarts**
- The shift is always just what its entries give, even after an undo. Replaying them is never refused, and gives the very same shift.
- Before the screen shows a change, or the start of the next shift, it has been saved or marked as not saved.
- The next shift can't start while this one is unsaved.
- Only tested: writing the file, reading it back, telling the latest one from its copies, keeping a second board out of the folder, and never saving over a copy or another board's entries.

## What's only tested
Besides what's named above:
- The forecast, what each step can let through, Std and stalls are compared with plain versions on made-up lines and days, and with cases worked by hand. On the demo's pretend factory, the forecast has to be within a tenth of what's then made. None of them has been checked against a real line.
- On a made-up floor where work trickles in and people move about, changeovers take more or less than the listed time, bundles are held, released, recut and sent back, and holds and sendings back are undone, the board has to find each operator's true pace, and no stall. It has to find the true pace of someone who sews and scans outside working hours, too.
- The Idle column, and the lists of unmatched parts and repairs.
- Reading line.json.
- Beginning a shift afresh at a restart, if it has no entries yet.
- Saving, through kills, power cuts and a full disk, and with several boards on a folder that's swapped for copies.

## What's checked as it runs
- line.json is checked each time that it's read.
- A saved shift's entries go through the same rules again each time that it's opened. Its hours have to be in order, and its carried bundles have to be as a shift could have left them. An edit that keeps to those rules isn't noticed.
