// Reads a line's folder. It has line.json, which people write, and a numbered file for each shift,
// which only src/keeper writes.
import io
import zone { Zone }
import ./events { Refused }
import ./hours { Hours }
import ./journal { Journal }
import ./line { Line }
import ./shift_file { Label }

pub data Unusable { reason: Text }

pub fn first_shift(folder: Path, local: Zone, now: Moment) -> Journal {
  first = read_line(folder)
  Journal.new(first, Hours.upcoming(first.layout.hours, local, now))
}

// A file with the name of shift `named`. It's a copy if its label has another number.
data ShiftFile { named: Int, label: Label }

fn ShiftFile.is_original(self) -> Bool { @label.number == some(@named) }

// Returns the number of the latest shift that's saved, passing over copies.
pub fn latest_shift(folder: Path) -> Int? {
  names = io.list_names(folder) catch e { fail Unusable { reason: "{e}" } }
  numbers = names.filter_map(name => shift_number(name)).sorted()
  var files = List<ShiftFile>()
  for named in reverse numbers {
    label = read_label(folder, named) catch e {
      // A file with no number that carries on the run of names isn't a stray copy of this one.
      if files.any(file => file.label.number is none and numbers.has(file.named - 1)) { continue }
      fail e
    }

    files.push(ShiftFile { named, label })
    if label.number == some(named) { break }
  }

  if files.is_empty() { none } else { pick_latest(files).named }
}

// `files` has the highest name first.
fn pick_latest(files: [ShiftFile]) -> ShiftFile {
  require not files.is_empty()

  // It's never a file that says it's another shift's, or one that's behind a copy.
  claim if succeeds {
    (result.label.number is none or result.label.number == some(result.named))
      and every file in files {
        if file.label.number is some(number) { number <= result.named }
      }
  }

  latest = files.first_where(file => file.is_original())
    else files.first_where(file => file.label.number is none)
    else fail Unusable { reason: "{file_name(files[0].named)} is a copy of a shift that's missing" }
  for other in files {
    if casts_doubt(other, latest) {
      fail Unusable {
        reason: "can't tell whether {file_name(other.named)} or {file_name(latest.named)} is the latest shift, so move the other one out of the folder",
      }
    }
  }

  latest
}

// Where a number is lacking, the hours have to say which of two files is of the later shift.
fn casts_doubt(other: ShiftFile, latest: ShiftFile) -> Bool {
  if other.label.number is some(number) and (latest.is_original() or number >= latest.named) {
    return number > latest.named
  }

  if latest.is_original() {
    other.label.hours.start() >= latest.label.hours.end()
  } else {
    other.named != latest.named and other.label.hours.end() > latest.label.hours.start()
  }
}

// Begins the shift after `ended`, by line.json as it is now.
pub fn next_shift(folder: Path, ended: Journal, local: Zone, now: Moment) -> Journal {
  // It knows nothing of what went on before it was begun, so none of that time can count.
  claim if succeeds { result.hours.worked_by(now) == 0 }

  edited = read_line(folder)
  left = Hours.upcoming(edited.layout.hours, local, now).left_at(now)
  ended.next(edited, left) catch Refused(e) { fail Unusable { reason: e.reason } }
}

fn read_line(folder: Path) -> Line {
  Line.from_json(read(folder, "line.json")) catch line.BadLayout(e) {
    fail Unusable { reason: "line.json: {e.reason}" }
  }
}

fn read_label(folder: Path, number: Int) -> Label {
  Label.from_json(read(folder, file_name(number))) catch Refused(e) { fail damaged(number, e) }
}

pub fn damaged(number: Int, refused: Refused) -> Unusable {
  Unusable { reason: "{file_name(number)} is damaged: {refused.reason}" }
}

pub fn read(folder: Path, name: Str) -> List<u8> {
  io.read("{folder}/{name}") catch e { fail Unusable { reason: "{e}" } }
}

pub fn file_name(number: Int) -> Text { "shift-{number.zero_pad(4)}.json" }

fn shift_number(name: Str) -> Int? {
  digits = try (try name.strip_prefix("shift-")).strip_suffix(".json")
  number = try u32.of(try digits.to_int())
  if name == file_name(number) { number } else { none }
}
