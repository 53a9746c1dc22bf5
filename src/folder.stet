// Reads a line's folder. It has line.json, which people write, and a numbered file for each shift,
// which only src/keeper writes.
import io
import zone { Zone }
import ./events { Refused }
import ./hours { Hours }
import ./journal { Journal }
import ./line { Line }
import ./shift_file { Label }
import ./unnumbered

pub data Unusable { reason: Text }

// A file with the name of shift `named`. It's a copy if its label has another number.
pub data ShiftFile { named: Int, label: Label }

pub fn ShiftFile.is_original(self) -> Bool { @label.number == some(@named) }

// Returns the number of the latest shift that's saved, passing over copies. That's the original
// with the highest name. src/unnumbered has the exceptions for files that older versions saved.
pub fn latest_shift(folder: Path) -> Int? {
  names = io.list_names(folder) catch e { fail Unusable { reason: "{e}" } }
  files = read_to_original(folder, names.filter_map(name => shift_number(name)).sorted().reversed())
  if files.is_empty() { none } else { pick_latest(files).named }
}

// Reads the files, highest name first, as far as an original. It fails if one of those is damaged,
// since that may be the latest shift.
fn read_to_original(folder: Path, numbers: [Int]) -> List<ShiftFile> {
  var files = List<ShiftFile>()
  for at, named in numbers {
    file = read_shift_file(folder, named)
    files.push(file)
    if file.is_original() { break }
    if unnumbered.seems_original(file, numbers) {
      return files + unnumbered.read_earlier(folder, numbers[at + 1..])
    }
  }

  files
}

// `files` has the highest name first.
fn pick_latest(files: [ShiftFile]) -> ShiftFile {
  require not files.is_empty()

  // It's never a file that says it's another shift's, or one that's behind a copy.
  claim if succeeds {
    (result.label.number is none or result.label.number == some(result.named))
      and every file in files {
        if file.label.number is some(number) { number <= result.named }
      }
  }

  latest = files.first_where(file => file.is_original())
    else unnumbered.highest(files)
    else fail Unusable { reason: "{file_name(files[0].named)} is a copy of a shift that's missing" }
  for other in files {
    if may_be_later(other, latest) {
      fail Unusable {
        reason: "can't tell whether {file_name(other.named)} or {file_name(latest.named)} is the latest shift, so move the other one out of the folder",
      }
    }
  }

  latest
}

// True if `other` may be of a shift that came after `latest`, as a copy of one that's missing is.
fn may_be_later(other: ShiftFile, latest: ShiftFile) -> Bool {
  match (other.label.number, latest.label.number) {
    (some(its_number), some(latest_number)) => its_number > latest_number
    else => unnumbered.may_be_later(other, latest)
  }
}

pub fn first_shift(folder: Path, local: Zone, now: Moment) -> Journal {
  first = read_line(folder)
  Journal.new(first, Hours.upcoming(first.layout.hours, local, now))
}

// Begins the shift after `ended`, by line.json as it is now.
pub fn next_shift(folder: Path, ended: Journal, local: Zone, now: Moment) -> Journal {
  // It knows nothing of what went on before it was begun, so none of that time can count.
  claim if succeeds { result.hours.worked_by(now) == 0 }

  edited = read_line(folder)
  left = Hours.upcoming(edited.layout.hours, local, now).left_at(now)
  ended.next(edited, left) catch Refused(e) { fail Unusable { reason: e.reason } }
}

fn read_line(folder: Path) -> Line {
  Line.from_json(read(folder, "line.json")) catch line.BadLayout(e) {
    fail Unusable { reason: "line.json: {e.reason}" }
  }
}

pub fn read_shift_file(folder: Path, named: Int) -> ShiftFile {
  label = Label.from_json(read(folder, file_name(named))) catch Refused(e) {
    fail damaged(named, e)
  }

  ShiftFile { named, label }
}

pub fn damaged(number: Int, refused: Refused) -> Unusable {
  Unusable { reason: "{file_name(number)} is damaged: {refused.reason}" }
}

pub fn read(folder: Path, name: Str) -> List<u8> {
  io.read("{folder}/{name}") catch e { fail Unusable { reason: "{e}" } }
}

pub fn file_name(number: Int) -> Text { "shift-{number.zero_pad(4)}.json" }

fn shift_number(name: Str) -> Int? {
  digits = try (try name.strip_prefix("shift-")).strip_suffix(".json")
  number = try u32.of(try digits.to_int())
  if name == file_name(number) { number } else { none }
}
