# Sewing line balance board

A full-screen terminal board for a shirt line. From the tickets that operators scan, it works out the pile at each operation, each station's pace while it has work, and the likely output by shift end. It tells a slow station from one that's out of work, and suggests a trained operator to move to the tightest step.

```text
 DEMO · a pretend shirt line                        10:00 · 6h 00m of work left
 Finished 50    Likely by 16:30 350    In repair 0    Cut 600
────────────────────────────────────────────────────────────────────────────────
 #     Operation         Who          Pile           Pace  Std Idle Status
 1 ●   Hem sleeves       Amina         450 ■■■■■■■+  79/h 101%   0% working
 2 ●   Attach cuffs      Bo, Carmen     10 ■        140/h  97%  44% working
 3 │ ● Sew plackets      Dev           440 ■■■■■■■+  82/h 108%   0% working
 4 │ ● Join shoulders    Esra           20 ■■        86/h 101%  13% working
 5 │ ● Attach collar ◆   Farid          60 ■■■■■■    49/h  66%  11% SLOW
 6 ●─╯ Set sleeves       Grace, Hoa     10 ■□□□□□□   91/h 106%  58% working
 7 ●   Close sides       Ines           10 ■         80/h 100%  59% working
 8 ●   Sew buttons       Jamal           0           79/h  96%  62% OUT OF WORK
 9 ●   Inspect           Kiran          10 ■         96/h  96%  73% working
────────────────────────────────────────────────────────────────────────────────
 Set sleeves  standard 84s a shirt
 Crew    Grace #7 46/h   Hoa #8 44/h
 Ready   bundle 108
 Apart   bundles 109 to 114 not through Attach collar

────────────────────────────────────────────────────────────────────────────────
 ◆ Tightest step: Attach collar, 49 shirts an hour while supplied
   Move Carmen from Attach cuffs: +150 shirts. Press m to review.
 Scan › _               10:00 Dev finished bundle 116 at Sew plackets
 m move  c crew  b bundles  r repair  f fixed  u undo  q quit  s skip  p play
```

**Pile** is the shirts that a station can work on, counting the bundles in hand. ■ is a bundle that's ready, and □ one whose matching parts haven't arrived. **Pace** is shirts an hour while supplied, and **Std** compares that with the standard time. **Idle** is the share of time spent without work.

## Running it

    stet build
    tmp/main            # a demo with a pretend factory: p pauses, s skips half an hour

For a real line, give it a folder that has a line.json. Each shift is saved there as it goes, and picked up again after a restart.

    mkdir line-a && cp example/line.json line-a/
    tmp/main line-a

Type `101-160` and `b` to add the day's bundles. Then `4-101-3` and Enter says that badge 4 has finished bundle 101 at operation 3. A scanner that acts as a keyboard can type that at any time, even while a dialog is open.

| Type | Then press | To |
|-|-|-|
| `BADGE-BUNDLE-OPERATION` | Enter | scan a ticket |
| `FIRST`, `FIRST-LAST` or `FIRST-LAST-SHIRTS` | b | add cut bundles |
| `BUNDLE-SHIRT` | r | send a shirt back to the selected station for repair |
| `BUNDLE-SHIRT` | f | pass a repaired shirt |
| | ↑ ↓ | select a station |
| | m | see the suggested move and its gain, which y accepts |
| | c | see every move to or from the selected station |
| | u | undo an entry |
| | n | start the next shift, once this one is over |
| | Esc | close a dialog, or clear the line and any warning |
| | q | quit |

In [line.json](example/line.json):
- `hours` lists the working periods in local time. The gaps are breaks, and a shift may run past midnight.
- An operation has its standard `seconds` for one shirt, and comes `after` others that are listed above it. One that comes after several is a joining step. The last one finishes the shirt.
- An operator is `trained` for some operations, each with their usual pace as a percentage of the standard. Leave out `station` for someone who starts off the line.

## What's proved
- A bundle is in a station's pile exactly when all of its own parts have arrived and it hasn't been scanned there. A scan is accepted exactly when the bundle is in that pile and the operator is trained for it. A refused entry leaves the shift as it was.
- The time that a scan counts against an operator never begins before the bundle was cut and all of its parts had arrived. Other operators' scans, cuts, moves and repairs don't change their timings. Averaging those into a pace, and leaving out breaks, are only tested.
- The finished count is the shirts whose bundle is through the last operation, less those in repair or counted in an earlier shift. Sending a finished shirt back takes off one, passing it adds one, and it can't be passed unless it's in repair. A bundle is handed over with just as many shirts still to count as weren't finished. Collecting those bundles into the next shift is only tested.
- A station whose pile is empty is never given the status slow or stalled. If anyone is at it, it's out of work.
- A suggested move takes a trained operator to the step that the forecast calls tightest. Its gain is above zero, and is the difference between the forecasts with and without it.

## What's only tested
- That the forecast and the tightest step are right, and that a helpful move is found. They're checked against cases worked by hand, and against the demo's pretend factory, where the forecast has to be within a tenth of what's then made. They haven't been checked against a real line.
- Reading line.json and tickets, the screen, the keys and undo.
- Saving, through kills, power cuts and a full disk. A saved shift is checked against the rules each time that it's opened.
