import system { FakeDisk }
import ./journal { Cut }
import ./samples { empty_journal, minute, small_layout }

fn disk_with_line() -> FakeDisk {
  var disk = FakeDisk.new()
  disk.files["a/line.json"] = copy small_layout.bytes
  disk
}

with Fs, Disk, FileInfo, FileControl = disk_with_line()

fn open_now() -> (Int, Journal) { open_shift("a", Zone.new_utc(), minute(30)) }

test "a folder with no shifts begins the first, and doesn't write it yet" {
  expect open_now() == (1, empty_journal())
  expect Fs.files.keys() == ["a/line.json"]
}

test "the latest shift is resumed, with the layout that it began with" {
  var today = empty_journal()
  save_shift("a", 9999, today)
  today.add(:cut(Cut { first: 1, last: 2, size: 10 }), minute(1))
  save_shift("a", 10_000, today)
  Fs.files["a/line.json"] = []
  Fs.files["a/shift-99999.json.bak"] = []
  expect open_now() == (10_000, today)
}

test "a damaged shift is reported, and never replaced by a new one" {
  Fs.files["a/shift-0001.json"] = copy "\{".bytes
  _ = open_now() catch e {
    expect e.reason.starts_with("shift-0001.json is damaged")
    return
  }

  expect false
}

test "one board uses a folder at a time" {
  _held = lock("a")
  expect lock("a") fails Unusable { reason: "another board is using that folder" }
}

test "the next shift has line.json's hours as they are now, on the day that it's begun" {
  Fs.files["a/line.json"] = copy small_layout.replace("08:00", "07:00").bytes
  three_days = 3 * 24 * 60
  next = next_shift("a", empty_journal(), Zone.new_utc(), minute(three_days))
  expect next.hours.start() == minute(three_days - 60)
}
