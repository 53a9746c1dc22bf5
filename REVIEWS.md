# Reviews

## 2027-01-07, at 7637e42

Read the code and its claims, and drove the built program on a terminal. Timed cases were saved shifts with their times written in. Cases use the example line unless they say otherwise.

These all went right: 1,800 tickets typed at once; 4,000 bundles of 1,000 shirts through n and a restart; 19-digit bundle numbers; about 7,000 random entries, undos, moves and clicks with resizes, on real lines and in the demo, with the real lines compared after a restart; lines of 1 and 25 operations, with no operators, and with odd names; four ways of setting the time zone; a shift file cut short; and a second board through a link to the folder.

### Bugs, worst first

**1. A bundle that's scanned during a changeover counts as sewn in no time, so a slow operator looks quick.**
- Input: `1-60` b at 08:00. Amina is moved off the line at 09:00. Bo has already begun a bundle at Hem sleeves when his move there is entered, at 09:01. He scans `2-1-1` at 09:05, and `2-2-1` at 09:20.
- Right: the only bundle whose time is known took 15 minutes, which is 40/h, 51% and SLOW. His rating, 70/h, would also be fair if neither can be timed. Nobody sews ten shirts in no time, and telling a slow station is what the board is for. No limit in README.md warns of this.
- Seen: Bo shows 86/h, as a timed pace, and the station 110% and "working". That's 20 shirts in 14 minutes. It isn't the tightest step, and the likely output is 420.

**2. If the folder is replaced while a board is running, a second board can open it, and scans are lost with no warning.**
- Input: start a board on `a`, and enter `1-5` b. Run `mv a old`, scan `1-1-1`, and run `cp -r old a`, as when restoring a copy. Wait for NOT SAVED to clear. Start a second board on `a`, and scan `4-1-3` there. Then scan `1-2-1` on the first.
- Right: one of the boards is turned away, or says NOT SAVED. NOTES.md says that only one board can use a folder, and rule 7 that an accepted scan is kept.
- Seen: both boards run, and neither warns. The second shows "Dev finished bundle 1 at Sew plackets", and that scan is gone from a/shift-0001.json.

**3. n in the middle of a ticket drops the start of it, and the rest can be taken as someone else's scan.**
- Input: add Noor, with badge 14, trained for Sew plackets. Once a shift is over with bundle 101 still to sew, type `1`, n, `4-101-3` and Enter, as when n is pressed just as a scanner types.
- Right: Noor's scan, or a refusal. README.md says that a ticket goes on around a key, as it does around w.
- Seen: "Dev finished bundle 101 at Sew plackets", with no warning. `4-101`, n, `-3` is refused as `-3`.

### Gaps for the owner to decide
README.md or NOTES.md allows each of these. All were tried, and each could hurt.

Paces that come out too high:
- A move in a break, or before the shift, has its changeover taken from the working time that follows. Bo is moved to Hem sleeves at 12:10, sews from 12:30 and scans at 12:42. He shows 86/h and "working", for a true 50/h.
- Sewing through a break with no scan in it: a bundle added at 11:58 and scanned at 12:32 shows 150/h.
- A scan after one shift's end doesn't keep the next shift's first bundle from being timed. One showed 288%.

Paces that come out too low, though time without work shouldn't lower one:
- Sending back or holding a bundle that a helper has. Carmen helps at Attach collar until that bundle is sent back at 08:10, and scans one at her own station at 08:23. She shows 26/h, and Attach cuffs is SLOW.
- A late ticket, or a handover with no move. A bundle that's ready at 08:00 and scanned at 08:20 shows 30/h, however long it took.
- Bundles that are added with b 20 minutes before they come make Hem sleeves STALLED.
- A trainee who is rated 30%, and timed at 153%, shows 30% and SLOW.

The forecast and the advice:
- A bundle that's sent back goes to the end of the pile. With 100 bundles cut, sending bundle 1 from Inspect to Hem sleeves takes the likely output from 540 to 530, with eight hours left. That's the drop that the ticket set out to stop, if such bundles are really sewn first.
- 600 shirts that are five hours late still give a likely output of 190, with nothing cut. Late does show.
- With several stations empty, no one move gains. So the board says "No trained operator can be spared", even when someone who is trained for the tightest step is off the line.

The shared keyboard:
- A stray `1` before `1-101-1` scans for badge 11, if they're trained. `1-1`, c, `1-1` scans bundle 11. Neither warns.
- h in the middle of `4-101-3` holds bundles 4 to 101, and the warning is only about `-3`.
- `101-160-0930` with b in place of e adds bundles of 930 shirts.
- Only the latest refusal is shown. Of two bad tickets in a row, the first leaves no trace.

## 2027-01-07, at 80fe57b

A second look at the same code, where the review above didn't go. Its bugs and gaps aren't repeated. Drove the built program on a terminal, and let time pass by stopping it and shifting the times in its saved files. Cases use the example line unless they say otherwise.

These all went right: night shifts on both sides of midnight, and through both clock changes; a closed terminal, SIGHUP, SIGTERM and SIGKILL; n, q, Ctrl-C and SIGTERM while NOT SAVED; folder names that aren't UTF-8; line.json with a byte order mark, CRLF, a repeated key or overlapping hours; a scan during the undo dialog, and undoing every entry; the move dialog on screens as small as 80 by 8 and 30 by 20; and the demo through three shifts, and with a million shirts.

### Bugs, worst first

**1. Undoing a hold charges the whole wait to the operator.**
- Input: `1-60` b at 08:00. Amina scans bundles 1 to 5, one every 8 minutes, and shows 75/h. Enter `6-60` h at 08:40, so Hem sleeves is OUT OF WORK. The hold turns out to be a mistake, and at 09:40 it's undone with u and y. She scans `1-6-1` at 09:48.
- Right: 75/h and "working", which is what g in place of the undo gives. SPEC.md says that time without work never lowers a pace, and rule 11 says so of a held bundle. The board itself had barred her from those bundles for the hour. README.md says that its Limits have the waits that entries can't show, and this isn't among them.
- Seen: STALLED at once, and after the scan 33/h, 43% and SLOW. Hem sleeves becomes the tightest step, the likely output is 240 where g gives 410, and the board advises moving Bo there for +150. Nothing warns of it.
- Undoing a whole bundle's r does the same. Dev scans bundle 1 at 08:08, it's sent back to Sew plackets at once, and that's undone at 08:38. Esra sews it in 7 minutes, and shows 16/h for a true 86/h.

**2. A dated copy of a shift's file is opened in place of the shift, so accepted scans vanish at a restart.**
- Input: start a board on `a`, enter `1-5` b, and scan `1-1-1`. Take a backup with `cp a/shift-0001.json a/shift-20270107.json`. Scan `1-2-1` and `4-1-3`, and restart. A copy named `shift-0107.json` is opened too.
- Right: all three scans are there, by rule 7, or the board says that something's amiss. Neither README.md nor NOTES.md says that such names are taken.
- Seen: the last two scans are gone from the board, with no warning, and the pile at Join shoulders is 0. They're still in shift-0001.json, but new scans are saved into the backup. From then on neither file has the whole shift, and the screen doesn't say which one is open.

**3. A folder's first shift, if it's begun late, counts the hours before it as time without work.** This one is small.
- Input: start a board on a new folder at 14:00, and enter `1-60` b. Amina scans `1-1-1` at 14:08. Enter `70-71-0830` e.
- Right: Idle is 0% at Hem sleeves, and 0830 is refused, as in a shift that n begins at 14:00. TICKET.md says that a shift that's begun late starts then, for due times too. NOTES.md only says so of the next shift.
- Seen: Idle is 97%, though she has had work throughout, and the bundles are accepted as due at 08:30 and late.

### Gaps for the owner to decide
README.md or NOTES.md allows each of these, or doesn't say. All were tried.

Paces that come out too high:
- A restart before a shift's first entry moves its start. With bundles carried over, n the evening before and a restart at 08:07, a bundle sewn from 08:00 to 08:15 shows 75/h and "working". Without the restart it's 40/h and SLOW.
- Someone who is moved in and finishes a half-sewn bundle gets all of its shirts. Bo replaces Amina at 08:14, and scans her bundle at 08:24. He shows 120/h.
- After the computer's clock is set back, scans take no time until it catches up. With an hour's correction, a steady 40/h shows 80/h.

Repairs:
- A shirt that's scrapped after its bundle is through Inspect can only leave by f, which counts it as finished. h and t are refused. Otherwise it's in repair in every later shift, `1-60` b is refused for its bundle's number, and no operation can be added to line.json.

The screen:
- At 80 columns, a station's details are cut off after about three operators or ten repairs, and don't scroll. In a crew of five, the one slow operator wasn't shown.
- With 550 shirts on hold at Hem sleeves, it says "nothing, waiting for the cutting room".
- Advice gives no badge. Two operators with one name are both "Maria from Attach cuffs".

The shared keyboard:
- Scanning a label with words on it presses keys. `burgundy` undoes the latest scan, by its u and y, and the only warning is the hint for b. `https://example.com/buy` moved Bo to Hem sleeves, and `quilted` quits.

Setting up:
- A line.json that's a link to a file outside the folder, as when lines share one, stops the board from starting. The message is for a programmer, and says to edit package.stet.
- On a line of 60 operations, 1,000 bundles and 120 operators who are all trained for everything, 100 tickets at once take 28 seconds, whether typed or pasted. At 40 operations and 400 bundles, with four skills each, they take half a second.
