# Sewing line balance board

This is a terminal board for the supervisor of a shirt line. Operators scan a ticket whenever they finish a bundle. From those scans, the board works out the pile at each station, the station's pace while it has work, and the likely output by the end of the shift. It tells a slow station from one that's out of work, and suggests a trained operator to move to the step that's holding the line back.

```text
 DEMO · a pretend shirt line                        10:00 · 6h 00m of work left
 Finished 50    Likely by 16:30 350    In repair 0    Cut 600
────────────────────────────────────────────────────────────────────────────────
 #     Operation         Who          Pile           Pace  Std Idle Status
 1 ●   Hem sleeves       Amina         450 ■■■■■■■+  79/h 101%   0% working
 2 ●   Attach cuffs      Bo, Carmen     10 ■        140/h  97%  44% working
 3 │ ● Sew plackets      Dev           440 ■■■■■■■+  82/h 108%   0% working
 4 │ ● Join shoulders    Esra           20 ■■        86/h 101%  13% working
 5 │ ● Attach collar ◆   Farid          60 ■■■■■■    49/h  66%  11% SLOW
 6 ●─╯ Set sleeves       Grace, Hoa     10 ■□□□□□□   91/h 106%  58% working
 7 ●   Close sides       Ines           10 ■         80/h 100%  59% working
 8 ●   Sew buttons       Jamal           0           79/h  96%  62% OUT OF WORK
 9 ●   Inspect           Kiran          10 ■         96/h  96%  73% working
 Set sleeves  standard 84s a shirt ─────────────────────────────────────────────
 Crew    Grace #7 46/h   Hoa #8 44/h
 Ready   bundle 108
 Apart   bundles 109 to 114 not through Attach collar

────────────────────────────────────────────────────────────────────────────────
 ◆ Tightest step: Attach collar, 49 shirts an hour while supplied
   Move Carmen from Attach cuffs: +150 shirts. Press m to review.
 Scan › _               10:00 Dev finished bundle 116 at Sew plackets
 b bundles  e expect  h hold  g release  t take off  r repair  f fixed  w list
 m move  c crew  u undo  q quit  s skip  p play
```

- **Pile** is the shirts that a station can work on, counting the bundles in hand. ■ is a bundle that's ready, and □ is one whose matching parts haven't arrived.
- **Pace** is shirts an hour while supplied, and **Std** compares that with the standard. **Idle** is the share of time spent without work.
- **Status** is SLOW under 85% of the standard, STALLED when a scan is long overdue, and OUT OF WORK when the pile is empty.

That picture is from the demo, whose pretend factory is a little different each time. In the demo, p pauses, s skips half an hour and q quits.

    stet build
    tmp/main

## Running a shift

A real line needs a folder with a line.json in it. This starts the board on the example line:

    stet build
    mkdir line-a
    cp example/line.json line-a/
    tmp/main line-a

You always type the numbers first, and then press a key that says what they mean. Try taking one bundle down the line:

1. Type `101-103` and press b, to add three bundles from the cutting room. Hem sleeves and Sew plackets each get a pile of 30 shirts.
2. Type `1-101-1` and press Enter. That's a ticket, which says that badge 1 has finished bundle 101 at operation 1. The board shows "Amina finished bundle 101 at Hem sleeves".
3. Enter `2-101-2` to finish the sleeves. Set sleeves shows □ and is still OUT OF WORK, because the bodies haven't come.
4. Enter `4-101-3`, `5-101-4` and `6-101-5` to sew the bodies. Set sleeves now has a pile of 10.
5. Enter `7-101-6`, `9-101-7`, `10-101-8` and `11-101-9`. The top of the board shows "Finished 10".
6. Press q, and run `tmp/main line-a` again. It still shows "Finished 10", since each entry is saved as it's made.

On the floor, a scanner that acts as a keyboard types the tickets, even while a dialog is open. When the board suggests a move, press m to see the gain and y to accept it. When the shift is over, press n to start the next one, which takes over the unfinished bundles.

| Type | Then press | To |
|-|-|-|
| `BADGE-BUNDLE-OPERATION` | Enter | scan a ticket |
| `FIRST`, `FIRST-LAST` or `FIRST-LAST-SHIRTS` | b | add cut bundles, at any size that they were expected at unless you give one |
| `FIRST-LAST-HHMM` or `FIRST-LAST-SHIRTS-HHMM` | e | expect bundles at that local time, or change when they're due |
| `FIRST` or `FIRST-LAST` | h | put bundles on hold |
| `FIRST` or `FIRST-LAST` | g | release held bundles |
| `FIRST` or `FIRST-LAST` | t | take off expected or held bundles, whose numbers a recut can use again |
| `BUNDLE` | r | send a whole bundle back to the selected station, to be sewn again |
| `BUNDLE-SHIRT` | r | send a shirt back to the selected station for repair |
| `BUNDLE-SHIRT` | f | pass a repaired shirt |
| | ↑ ↓ | select a station |
| | w | list the expected and held bundles |
| | m | see the suggested move and its gain, which y accepts |
| | c | see every move to or from the selected station |
| | u | undo an entry |
| | n | start the next shift, once this one is over |
| | Esc | close a dialog, or clear the line and any warning |
| | q | quit |

A second row of totals appears when shirts are **Expected** from cutting, **Late** or **On hold**. The likely output counts on the expected ones. It leaves out those on hold, which are still in Cut.

To describe your own line, edit your copy of [line.json](example/line.json):
- `hours` lists the working periods in local time. The gaps are breaks, and a shift may run past midnight.
- An operation has its standard `seconds` for one shirt, and comes `after` others that are listed above it. One that comes after several is a joining step. The last one finishes the shirt.
- An operator is `trained` for some operations. Each has their rating, which is their usual pace as a percentage of the standard. Leave out `station` for someone who starts off the line.

## What's proved

The compiler has proved these rules for any line and any entries. The proofs don't rule out a crash.

- A bundle is in a station's pile exactly when all of its own parts have arrived, it has no scan there and it isn't on hold.
- A scan is accepted exactly when the bundle is in that pile and the operator is trained for it. It moves on only that part of that bundle. A refused entry leaves the shift as it was.
- A bundle is only timed from when it was ready and the operator was free. So a wait for work never lowers a pace, as long as the entries show the wait.
- A station with an empty pile is never slow or stalled. One with a crew and a pile, unless it's stalled, is slow exactly when its Std is under 85%. It's only stalled if someone there has had a bundle to sew for over twice its standard time.
- Finished is the shirts whose bundle is through the last operation, less those in repair or counted in an earlier shift. Only a shirt that's in repair can be passed, so a repaired shirt counts once.
- The likely output is at least what's finished, and is exactly that once time is up. It's at most the shirts cut or expected, less those in repair, on hold or counted earlier. It only expects a scan after that bundle's own parts have arrived.
- Of the steps with sewing left, the tightest is the one that can let the fewest shirts through, and a tie goes to the earlier.
- A suggestion takes a trained operator to the tightest step, and never takes the last one from a station that a bundle has yet to pass, even an expected or held one. It's the best such single move, and there is one exactly when it's projected to gain.
- Replaying a shift's entries gives the very same shift, even after an undo. Before the screen shows a change, it has been saved or marked as not saved. The next shift can't start while this one is unsaved.
- An entry is refused if it has anything but digits and dashes, apart from blanks at its end. Starting the next shift keeps whatever has been typed.
- The finer rules under [Timing](#timing), [Holds and sending back](#holds-and-sending-back) and [The next shift](#the-next-shift) are proved too, apart from the parts that the next section names.

## What's only tested

- It's only tested that what you type reaches the right rule with the right numbers and time, and that the screen shows the answer.
- The forecast, what each step can let through, a move's gain, a crew's pace, Std and the noticing of stalls are tested against plain versions or cases worked by hand. On the demo's factory, the forecast has to be within a tenth of what's then made. None of this has been checked against a real line.
- What an undo does to piles and paces is tested. So is finding each operator's true pace on a made-up floor, where work trickles in, people move, and bundles are held and sent back.
- Idle, the lists of parts, repairs and bundles to come, the size that a bundle comes in at, and placing hours and due times on the clock are tested.
- Reading line.json, beginning an unused shift afresh, and the rest of what [Typing](#typing) and [Saving and backups](#saving-and-backups) say are tested. Saving is tried with kills, power cuts, a full disk, and several boards on one folder.

The board also checks line.json and a saved shift each time that it reads them. It won't notice an edit to a saved shift that keeps to the rules.

## The finer rules

### Timing
An operator's pace is the shirts in their last six timed bundles at that operation, over the working time that those took. Their rating stands in until they've been timed, and while the timed pace is both over three times the rating and over 150% of the standard.

Only a scan at the operator's own station is timed. Even there, a bundle isn't timed in these cases:
- It's their first there since they were moved. That scan ends their changeover, and their next bundle can be timed from it.
- They could have begun it before their station was interrupted. That happens when someone is moved away from it, or a bundle is held or sent back out of its pile.
- They could have begun it within a changeover of their scan at another station.
- A release put it back in that pile during this shift, and it hasn't since been sent back to be sewn there again.
- It's scanned outside working hours, or their last scan was and it was ready when work began or resumed.

### Holds and sending back
A bundle can be held if it's on the line and isn't through the last operation, and it comes back with its scans when it's released. Only b brings in an expected bundle. Until then, neither can be scanned or adds to Finished. Only an expected or held bundle can be taken off, and a recut starts with no scans.

A whole bundle can be sent back, any number of times, to any station where it has a scan, unless it's held or through the last operation. It loses that scan and those at every operation after it, and its other parts carry on. It's in that station's pile again, with no earlier time counted toward sewing it there, and goes down the line by ordinary tickets. Its shirts in repair, Cut, Finished and earlier timings don't change.

### Undoing
An entry can't be undone while a later one depends on it. Undoing a hold or a whole bundle's r changes nobody's pace, and interrupts each station whose pile it changes. Undoing any other entry leaves the shift as if that had never been made.

### The next shift
The next shift starts with none finished, and can count just the shirts that this one didn't finish. Its bundles keep their scans, shirt numbers, repairs and holds, and any that was ready is ready from the start. The same bundles are expected, and are due at its start. If it's begun late, it has no working time from before then.

### Typing
Once an entry has been begun, any character that isn't a key goes on the entry line, where Backspace or Esc removes it. If a stray one is still there when the entry is sent, the whole entry is refused. A stray character on an empty line is ignored, and in pasted text no letter is a key.

### Saving and backups
If a save fails, the board says NOT SAVED, goes on taking scans and keeps trying. If it still can't save when you quit, it prints the shift and exits with 1.

A shift's file, such as shift-0001.json, has the shift's number inside it too. So you can keep a copy under another name in the folder, and clear out earlier shifts at any time. If the next shift needs a copy's name, n is refused. If the board can't tell which file is the latest shift, as when one is damaged or only its copy is left, it doesn't start. Either way it names the file, for you to rename or move out.

Only one board can use a folder. If you put a copy in the folder's place, the running board takes that over when it next saves, which it also does at n or q if the copy lacks some of its entries. If a second board is using the copy or has saved in it, the first says NOT SAVED.

## Limits

A pace can be too low, or Idle too high:
- Only a bundle's finish is scanned. So a late ticket, or a handover with no move on the board, can lower a pace. So can holding or sending back a bundle that someone is sewing away from their own station.
- Bundles that are added with b before they arrive can make a first step look slow or stalled, so expect them with e instead.
- Undoing a scan is as if it had never been made, so the time until the undo can count against the operator.
- A folder's first shift counts from its listed start even if it's begun late, which raises Idle.

A pace can be too high:
- Sewing in a break or before the shift can't be seen if there's no scan in that time, so the operator looks quick.
- A scan after the end of one shift doesn't keep that operator's first bundle of the next from being timed, and it can look quick.
- A restart before a later shift's first entry moves its start, so a first bundle can look quick.
- Setting the clock back makes paces look quick.

The totals have gaps:
- A shirt that's scrapped after its bundle is through the last operation can only leave repair by f, which counts it as finished.
- The forecast puts a bundle that's sent back at the end of the pile. It takes a late bundle to be about to come, however late it is.

The scanner shares the keyboard:
- A digit that's left on the line runs into the next ticket. A stray `1` makes badge 1's scan badge 11's, if they're trained too.
- A letter that works as a key does so even in the middle of a ticket. So a scanned label with words on it presses keys, and can undo an entry or quit.

The screen and the folder have limits too:
- A narrow screen cuts off a large crew's details.
- A batch of tickets is slow on a very large line where everyone is trained for everything.
- line.json can't be a link out of the folder.
- A shift that an older version saved has no number inside it until it's next saved. It's opened if it has the highest name and its hours come after every other file's. So beside its copy the board doesn't start, and a lone copy is taken for the shift.
- A board only notices that its folder was replaced at its next entry, n or q, so if it's killed before then, the shift is as the copy has it. If the copy is older than the file that the board started with, it says NOT SAVED.
