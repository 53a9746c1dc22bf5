// Everything that has been entered during a shift. This is what's saved, and the Shift is always
// what replaying it gives.
import ./bundle { BundleNumber }
import ./events { Entry, Event, Range, Refused }
import ./hours { Hours }
import ./interruptions
import ./line { Line }
import ./replay { Carried, due_at_start, opening, replayed, with_entry }
import ./shift { Shift }

part undo

pub type Journal {
  pub readonly hours: Hours,
  pub readonly carried: Carried,
  pub readonly entries: List<Entry>,
  pub readonly shift: Shift,
}
  // The shift is always just what the entries give, so nothing that's known lives only in memory.
  claim identical(replayed(@shift.line, @hours, @carried, @entries), some(@shift))
  claim every method {
    identical(@shift.line, old @shift.line)
      and @hours == old @hours
      and identical(@carried, old @carried)
  }

pub fn Journal.new(take line: Line, take hours: Hours) -> Journal {
  carried = Carried { bundles: Map(), expected: Map() }
  Journal.replay(line, hours, carried, []) catch _ { panic("an empty shift has nothing to refuse") }
}

// Goes through the entries from the start, and fails if any is refused.
pub fn Journal.replay(
  take line: Line,
  take hours: Hours,
  take carried: Carried,
  take entries: List<Entry>,
) -> Journal {
  claim if succeeds {
    identical(result.shift.line, old line)
      and result.hours == old hours
      and identical(result.carried, old carried)
      and identical(result.entries, old entries)
  }

  claim if fails {
    replayed(old line, old hours, old carried, old entries) is none
  }

  var current = opening(line, hours, carried)
  for done, entry in entries {
    invariant identical(current.line, old line)
    invariant identical(replayed(old line, hours, carried, entries[..done]), some(current))

    proof replay.refusal_is_final(old line, hours, carried, entries, done + 1)
    current = with_entry(current, hours, entry)
  }

  Journal { hours, carried, entries, shift: current }
}

// Begins the following shift, with whatever this one left on the line or still expected.
pub fn Journal.next(self, take line: Line, take hours: Hours) -> Journal {
  claim if succeeds {
    identical(result.shift.bundles.entry_list(), @shift.leftovers().entry_list())
      and result.entries.is_empty()
      and result.hours == old hours
  }

  // It has just the shirts that this shift didn't finish, and none of them is finished yet.
  claim if succeeds {
    result.shift.cut_shirts() == @shift.cut_shirts() - @shift.finished_shirts()
      and result.shift.finished_shirts() == 0
  }

  // It expects the same bundles, at its start.
  claim if succeeds {
    every number: BundleNumber {
      if @shift.expected.get(number) is some(before) {
        result.shift.expected.get(number) == some(due_at_start(before.size, result.hours))
      } else {
        not result.shift.expected.has(number)
      }
    }
  }

  var carried = Carried { bundles: @shift.leftovers(), expected: Map() }
  for number, coming in @shift.expected { carried.expected[number] = coming.size }
  if not carried.bundles.is_empty() and not line.has_same_flow(@shift.line) {
    fail Refused { reason: "The operations can't change while bundles are on the line." }
  }

  prove every number: BundleNumber {
    carried.expected.get(number) == @shift.expected.get(number)?.size
  }

  Journal.replay(line, hours, carried, [])
}

pub fn Journal.add(edit self, event: Event, at: Moment) {
  claim if succeeds { @entries == old @entries + [Entry { at, event }] }
  claim if fails { identical(self, old self) }

  // A ticket is scanned for its own bundle and operation, at the working time that it came in.
  claim if succeeds and event is :scan(ticket) {
    @shift.bundles.get(ticket.bundle) is some(bundle)
      and ticket.operation >= 1
      and bundle.done_at.get(ticket.operation - 1) == some(@hours.worked_by(at))
  }

  // Nobody is timed by an entry that's made outside the shift's periods.
  claim if every span in @hours.spans { at < span.from or span.to <= at } {
    every operator, worker in @shift.workers {
      worker.timings == (old @shift).workers[operator].timings
    }
  }

  // Nor is anyone timed by anything but a scan, such as a hold or a late bundle's arrival.
  claim if event is not :scan(_) {
    every operator, worker in @shift.workers {
      worker.timings == (old @shift).workers[operator].timings
    }
  }

  // Only b brings in an expected bundle, however late it is.
  claim if event is not :cut(_) {
    every number, _ in (old @shift).expected { not @shift.bundles.has(number) }
  }

  // Only its own ticket gives a bundle a scan, so nothing else brings back one that it lost.
  claim every number, bundle in @shift.bundles {
    every step, _ in bundle.done_at {
      ((old @shift).bundles.get(number) is some(before) and before.done_at.has(step))
        or (event is :scan(ticket) and ticket.bundle == number and ticket.operation == step + 1)
    }
  }

  // One event may cover several bundles, and either all of them are changed or none.
  @shift = with_entry(copy @shift, @hours, Entry { at, event })
  @entries.push(Entry { at, event })
}

// The positions of the entries that are standing, oldest first.
pub fn Journal.standing(self) -> List<Size> {
  var positions = List<Size>()
  for index, entry in @entries {
    if entry.is_standing() { positions.push(index) }
  }

  positions
}

pub fn Journal.latest(self) -> read Entry? { @entries.last_where(entry => entry.is_standing()) }

// True if nothing would be lost by beginning this shift afresh. An interruption only matters while
// there are bundles being sewn.
pub fn Journal.is_unused(self, now: Moment) -> Bool {
  is_sewing = not @shift.bundles.is_empty() and @hours.phase(now) is :working | :on_break
  if is_sewing { @entries.is_empty() } else { @latest() is none }
}

// Replaying what's saved of a journal is never refused, and gives the very same journal.
pub proof fn restart_changes_nothing(saved: Journal) {
  spec line = saved.shift.line
  claim if Journal.replay(line, saved.hours, saved.carried, saved.entries) fails _ { false }
  claim if Journal.replay(line, saved.hours, saved.carried, saved.entries) returns again {
    identical(again, saved)
  }
}
