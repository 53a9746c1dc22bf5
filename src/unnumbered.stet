// Older versions saved a shift with no number in its file, so an original can't be told from its
// copy. These are the exceptions that `folder.latest_shift` makes for such files.
import ./folder { ShiftFile, read_shift_file }

// Where there's no original, this is taken for the latest shift. `files` has the highest name
// first.
pub fn highest(files: [ShiftFile]) -> ShiftFile? {
  files.first_where(file => file.label.number is none)
}

// True for a file with no number whose name follows another's, as a stray copy's seldom does.
pub fn seems_original(file: ShiftFile, numbers: [Int]) -> Bool {
  file.label.number is none and numbers.has(file.named - 1)
}

// Reads the files below one that seems original, as far as an original. They're taken for earlier
// shifts, so any that can't be read is left out.
pub fn read_earlier(folder: Path, numbers: [Int]) -> List<ShiftFile> {
  var files = List<ShiftFile>()
  for named in numbers {
    found = read_shift_file(folder, named) catch _ { none }
    if found is some(file) {
      files.push(file)
      if file.is_original() { break }
    }
  }

  files
}

// True if `other` may be of a shift that came after `latest`, when one or both have no number. It's
// mostly their hours that have to say.
pub fn may_be_later(other: ShiftFile, latest: ShiftFile) -> Bool {
  (its_hours, latest_hours) = (other.label.hours, latest.label.hours)

  // The latest is known to be an original, so the other may be a copy of it, with the same hours.
  if latest.is_original() { return its_hours.start() >= latest_hours.end() }

  // A copy that says which shift it's of is believed.
  if other.label.number is some(number) and number >= latest.named { return number > latest.named }

  // The latest may be a copy itself, so any other file has to be wholly before it.
  other.named != latest.named and its_hours.end() > latest_hours.start()
}
