// A board's hold on its line's folder. A board only reaches the folder through here, so that it
// never saves over another's entries, even if the folder is replaced by a copy while it's running.
import io
import uuid
import zone { Zone }
import ./events { Refused }
import ./folder { Unusable, file_name }
import ./journal { Journal }
import ./shift_file { Label }

// A lock stays with the folder that it was taken on, wherever that's moved to.
data Locked { _lock: io.Lock, folder: io.Stat }

// The board's lock. It's kept behind a port, since the screen copies the rest of its state.
pub type LockHolder { held: Locked? = none }

pub shared port BoardLock = LockHolder { keep, is_on }

pub fn LockHolder.new() -> LockHolder { LockHolder {} }

fn LockHolder.keep(edit self, take locked: Locked) { @held = locked }

fn LockHolder.is_on(self, found: io.Stat) -> Bool {
  @held is some(locked) and locked.folder.is_same_file(found)
}

fn lock(place: io.Folder) -> Locked {
  taken = place.lock(0s) catch io.Error { reason: :busy, .. } {
    fail Unusable { reason: "another board is using that folder" }
  }

  Locked { _lock: taken, folder: identity(place) }
}

fn identity(place: io.Folder) -> io.Stat { place.stat() else fail place.error("", :missing) }

// The file that a board began with, as it found it.
data OpenedFile { number: Int, contents: Frozen<List<u8>> }

// `id` goes in each file that this board saves. `opened` lets it know the one that an earlier run
// saved, which has another id. `latest` is the number of the last file that it opened or saved.
pub type Keeper { path: Path, id: Text, opened: OpenedFile? = none, latest: Int? = none }

// Keeps other boards out of the folder, since each would save over the other's scans.
pub fn Keeper.new(take path: Path) -> Keeper {
  BoardLock.keep(lock(io.Folder.open_to_edit(path))) catch io.Error(e) {
    fail Unusable { reason: "{e}" }
  }

  Keeper { path, id: "{uuid.v4(Random.bytes(16))}" }
}

// Returns the latest shift and its number. If there's none it begins the first, which has no file
// until something is entered.
pub fn Keeper.open_shift(edit self, local: Zone, now: Moment) -> (Int, Journal) {
  number = folder.latest_shift(@path) else return (1, folder.first_shift(@path, local, now))
  contents = folder.read(@path, file_name(number))
  saved = shift_file.decode(contents) catch Refused(e) { fail folder.damaged(number, e) }
  @opened = OpenedFile { number, contents: Frozen.of(contents) }
  @latest = number

  // Until its first entry, a shift can still follow line.json, and move to a later day.
  (number, if saved.is_unused(now) { folder.next_shift(@path, saved, local, now) } else { saved })
}

// Returns shift `number`, which follows `ended` and has yet to be saved.
pub fn Keeper.begin_shift(self, number: Int, ended: Journal, local: Zone, now: Moment) -> Journal {
  // Refusing now keeps the board on a shift that it can save.
  @check_name_is_free(number)
  folder.next_shift(@path, ended, local, now)
}

pub fn Keeper.save_shift(edit self, number: Int, current: Journal) {
  claim if succeeds { io.Folder.save returned _ }

  // It's saved through the very folder that's found to be locked, whatever is moved meanwhile.
  place = io.Folder.open_to_edit(@path)
  if not BoardLock.is_on(identity(place)) { @move_in(place) }

  // A copy may have taken a new shift's name since it was begun. But the file may be this board's
  // own, from a save that was reported as failed.
  if @latest != some(number) and not @is_own(number) { @check_name_is_free(number) }
  place.save(file_name(number), shift_file.encode(current, number, @id))
  @latest = number
  if not (io.stat(@path) is some(found) and BoardLock.is_on(found)) {
    fail Unusable { reason: "the folder has been moved" }
  }
}

// Fails if a file has the name that a new shift needs, since saving the shift would replace it.
fn Keeper.check_name_is_free(self, number: Int) {
  is_taken = io.exists("{@path}/{file_name(number)}") catch e { fail Unusable { reason: "{e}" } }
  if is_taken {
    fail Unusable { reason: "The name {file_name(number)} is needed, but another file has it." }
  }
}

// Takes over a folder that has been put at the path, unless another board has got there first.
fn Keeper.move_in(edit self, place: io.Folder) {
  locked = lock(place)
  found = folder.latest_shift(@path)
  if found is some(number) and not @is_own(number) {
    fail Unusable { reason: "another board has saved {file_name(number)}" }
  }

  BoardLock.keep(locked)
  @latest = found
}

// True if a copy has taken the folder's place, and lacks entries of this shift that were saved.
pub fn Keeper.is_missing_entries(self, number: Int, current: Journal) -> Bool {
  found = (io.stat(@path) catch _ { return true }) else return false
  if @latest != some(number) or BoardLock.is_on(found) { return false }
  there = shift_file.decode(folder.read(@path, file_name(number))) catch _ { return true }
  there.entries.first_items(current.entries.size) != current.entries
}

// True if this shift's file is one that this board has opened or saved, and no other has saved
// since.
fn Keeper.is_own(self, number: Int) -> Bool {
  contents = folder.read(@path, file_name(number)) catch _ { return false }
  if @opened is some(first) and first.number == number and first.contents.value == contents {
    return true
  }

  label = Label.from_json(contents) catch _ { return false }
  label.number == some(number) and label.saved_by == some(@id)
}
