import system { FakeDisk }
import ./events { cut, hold, scan }
import ./keeper { BoardLock, Keeper, LockHolder }
import ./samples { cy, empty_journal, join, minute, small_layout, with_bundles }

fn disk_with_line() -> FakeDisk {
  var disk = FakeDisk.new()
  disk.files["a/line.json"] = copy small_layout.bytes
  disk
}

with Fs, Disk, FileInfo, FileControl = disk_with_line()

fn open_shift(path: Path, local: Zone, now: Moment) -> (Int, Journal) {
  with BoardLock = LockHolder.new() {
    var files = Keeper.new(path)
    files.open_shift(local, now)
  }
}

fn save_shift(path: Path, number: Int, current: Journal) {
  with BoardLock = LockHolder.new() {
    var files = Keeper.new(path)
    files.save_shift(number, current)
  }
}

fn open_now() -> (Int, Journal) { open_shift("a", Zone.new_utc(), minute(30)) }

test "a folder with no shifts begins the first, and doesn't write it yet" {
  expect open_now() == (1, empty_journal())
  expect Fs.files.keys() == ["a/line.json"]
}

test "the latest shift is resumed, with the layout that it began with" {
  var today = empty_journal()
  save_shift("a", 9999, today)
  today.add(cut(1, to: 2), minute(1))
  save_shift("a", 10_000, today)
  Fs.files["a/line.json"] = []
  Fs.files["a/shift-99999.json.bak"] = []
  expect open_now() == (10_000, today)
}

test "a damaged shift is reported, and never replaced by a new one" {
  Fs.files["a/shift-0001.json"] = copy "\{".bytes
  _ = open_now() catch e {
    expect e.reason.starts_with("shift-0001.json is damaged")
    return
  }

  expect false
}

test "one board uses a folder at a time" with BoardLock = LockHolder.new() {
  _held = Keeper.new("a")
  expect Keeper.new("a") fails Unusable { reason: "another board is using that folder" }
}

test "the next shift has line.json's hours as they are now, on the day that it's begun" {
  Fs.files["a/line.json"] = copy small_layout.replace("08:00", "07:00").bytes
  three_days = 3 * 24 * 60
  next = next_shift("a", empty_journal(), Zone.new_utc(), minute(three_days - 90))
  expect next.hours.start() == minute(three_days - 60)
}

// Nobody presses n until 09:00 the next day, so the first hour's scans go into yesterday's shift.
test "a shift that's begun late doesn't charge anyone for the time before it" {
  var ended = with_bundles(1)
  for part in [1, 2] { ended.add(scan(part, 1, part), minute(24 * 60 + 60)) }

  var next = next_shift("a", ended, Zone.new_utc(), minute(24 * 60 + 60))
  next.add(scan(3, 1, 3), minute(24 * 60 + 70))
  expect next.shift.pace(cy, join).per_hour() == 60.0
}

test "whenever the next shift is begun, its working time is just what's left of the listed hours" (
  seconds: u32,
) {
  now = minute(0) + 1s * (seconds % (72 * 3600))
  listed = Hours.upcoming(empty_journal().shift.line.layout.hours, Zone.new_utc(), now)
  next = next_shift("a", empty_journal(), Zone.new_utc(), now)
  expect next.hours.end() == listed.end()
  for minutes in 0..24 * 60 by 10 {
    later = now + 1m * minutes
    expect next.hours.worked_by(later) == listed.worked_by(later) - listed.worked_by(now)
  }
}

test "a shift with no entries is begun afresh at a restart, with the bundles that it carries" {
  var friday = empty_journal()
  friday.add(cut(1, to: 2), minute(1))
  save_shift("a", 2, next_shift("a", friday, Zone.new_utc(), minute(520)))
  Fs.files["a/line.json"] = copy small_layout.replace("Test line", "Edited line").bytes

  three_days = 3 * 24 * 60
  (number, monday) = open_shift("a", Zone.new_utc(), minute(three_days - 10))
  expect number == 2 and monday.hours.start() == minute(three_days)
  expect monday.shift.line.layout.name == "Edited line" and monday.shift.cut_shirts() == 20
}

test "an undone hold only keeps a shift from being begun afresh while it has bundles being sewn" {
  (is_carried, restart, is_kept) = each((true, 70, true), (false, 70, false), (true, 600, false))
  var ended = empty_journal()
  if is_carried { ended.add(cut(1), minute(0)) }

  var today = ended.next(ended.shift.line, ended.hours)
  if not is_carried { today.add(cut(1), minute(0)) }

  today.add(hold(1), minute(1))
  for index in reverse today.standing() { today.undo(index, minute(60)) }

  save_shift("a", 2, today)
  expect (open_shift("a", Zone.new_utc(), minute(restart)) == (2, today)) == is_kept
}

// Puts a file in the folder. It has the hours of so many days on, and one entry.
fn put(name: Str, day: Int, number: Int?) {
  small = empty_journal().shift.line
  var saved =
    Journal.new(small, Hours.upcoming(small.layout.hours, Zone.new_utc(), minute(1440 * day)))
  saved.add(cut(1), saved.hours.start())
  Fs.files["a/shift-{name}.json"] = copy shift_file.encode(saved, number).bytes
}

// The number of the shift that's opened, or why none is.
fn opened() -> Text {
  (number, _) = open_now() catch e { return e.reason }
  "{number}"
}

test "shifts that were saved with no number still open, even with earlier ones gone or damaged" {
  put("0007", day: 7, number: none)
  expect opened() == "7"
  put("0003", day: 3, number: none)
  expect opened() == "7"
  Fs.files["a/shift-0006.json"] = []
  expect opened() == "7"
}

test "a copy with no number is passed over once the real shift has one" {
  put("0002", day: 2, number: 2)
  put("20270107", day: each(1, 2), number: none)
  expect opened() == "2"
}

test "a real shift with no number is opened beside a copy that has one" {
  put("0002", day: 2, number: none)
  (day, number) = each((1, 1), (2, 2))
  put("20270107", day, number)
  expect opened() == "2"
}

test "if the board can't tell which file is the real shift, it names both" {
  (real_number, day, number) =
    each((none, 1, none), (none, 2, none), (some(2), 3, none), (some(2), 3, some(3)))
  put("0002", day: 2, number: real_number)
  put("20270107", day, number)
  expect opened().starts_with("can't tell")
    and opened().contains("shift-0002.json")
    and opened().contains("shift-20270107.json")
}

test "a copy doesn't stand in for a shift that's missing or damaged" {
  put("20270107", day: 1, number: 1)
  expect opened() == "shift-20270107.json is a copy of a shift that's missing"

  put("20270107", day: 1, number: each(some(1), none))
  Fs.files["a/shift-0001.json"] = []
  expect opened().starts_with("shift-0001.json is damaged")
}
