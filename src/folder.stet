// A line's folder. It has line.json, which people write, and a numbered file for each shift.
import io
import zone { Zone }
import ./hours { Hours }
import ./journal { Journal }
import ./line { Line }

pub data Unusable { reason: Text }

// Keeps other boards out of the folder, since each would save over the other's scans.
pub fn lock(folder: Path) -> io.Lock {
  io.lock("{folder}/", 0s) catch e {
    if e.reason is :busy {
      fail Unusable { reason: "another board is using that folder" }
    }

    fail Unusable { reason: "{e}" }
  }
}

// Returns the latest shift and its number. If there's none it begins the first, which has no file
// until something is entered.
pub fn open_shift(folder: Path, local: Zone, now: Moment) -> (Int, Journal) {
  names = io.list_names(folder) catch e { fail Unusable { reason: "{e}" } }
  if names.filter_map(name => shift_number(name)).max() is some(number) {
    saved = Journal.from_json(read(folder, file_name(number))) catch journal.Refused(e) {
      fail Unusable { reason: "{file_name(number)} is damaged: {e.reason}" }
    }

    // Until its first entry, a shift can still follow line.json, and move to a later day.
    if saved.is_unused(now) { return (number, next_shift(folder, saved, local, now)) }
    return (number, saved)
  }

  first = read_line(folder)
  (1, Journal.new(first, Hours.upcoming(first.layout.hours, local, now)))
}

// Begins the shift after `ended`, by line.json as it is now.
pub fn next_shift(folder: Path, ended: Journal, local: Zone, now: Moment) -> Journal {
  // It knows nothing of what went on before it was begun, so none of that time can count.
  claim if succeeds { result.hours.worked_by(now) == 0 }

  edited = read_line(folder)
  left = Hours.upcoming(edited.layout.hours, local, now).left_at(now)
  ended.next(edited, left) catch journal.Refused(e) { fail Unusable { reason: e.reason } }
}

pub fn save_shift(folder: Path, number: Int, current: Journal) {
  claim if succeeds { io.save returned _ }

  io.save("{folder}/{file_name(number)}", current.to_json())
}

fn read_line(folder: Path) -> Line {
  Line.from_json(read(folder, "line.json")) catch line.BadLayout(e) {
    fail Unusable { reason: "line.json: {e.reason}" }
  }
}

fn read(folder: Path, name: Str) -> List<u8> {
  io.read("{folder}/{name}") catch e { fail Unusable { reason: "{e}" } }
}

fn file_name(number: Int) -> Text { "shift-{number.zero_pad(4)}.json" }

fn shift_number(name: Str) -> Int? {
  digits = try (try name.strip_prefix("shift-")).strip_suffix(".json")
  number = try u32.of(try digits.to_int())
  if name == file_name(number) { number } else { none }
}
