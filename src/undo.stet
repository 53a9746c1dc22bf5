// Taking an entry back out of a Journal.
part of journal

// Takes out an entry that was a mistake, unless a later one depends on it.
//
// A hold or a sending back kept work from people until `now`, mistake or not. So its entry becomes
// just the interruption that it caused, and the undo adds another, for the piles that it changes.
pub fn Journal.undo(edit self, index: Size, now: Moment) {
  require index < @entries.size

  claim if succeeds and (old @entries)[index].event.pulled_bundles() is none {
    @entries == (old @entries)[..index] + (old @entries)[index + 1..]
  }

  claim if succeeds and (old @entries)[index].event.pulled_bundles() is not none {
    @entries.size == (old @entries).size + 1
      and @entries[@entries.size - 1].event is :interruption
      and @entries[@entries.size - 1].at == now
      and every position, before in old @entries {
        @entries[position].at == before.at
          and @entries[position].event
            == if position == index { Event.interruption } else { before.event }
      }
  }

  claim if fails { identical(self, old self) }
  claim if fails {
    replayed(@shift.line, @hours, @carried, @entries[..index] + @entries[index + 1..]) is none
  }

  without = @with_entries(@entries[..index] + @entries[index + 1..]) catch Refused(_) {
    fail Refused { reason: "A later entry depends on that one, so undo it first." }
  }

  pulled = @entries[index].event.pulled_bundles() else {
    self = without
    return
  }

  var entries = @with_interruptions_recorded(index, pulled) catch _ {
    panic("these entries were accepted")
  }

  entries[index].event = :interruption
  interrupted = interruptions.by_undo(@shift, without.shift)
  entries.push(Entry { at: now, event: :interruption, interrupted })
  self = @with_entries(entries) catch _ { panic("the bundles are as they are without it") }
}

fn Journal.with_entries(self, take entries: List<Entry>) -> Journal {
  Journal.replay(copy @shift.line, copy @hours, copy @carried, entries)
}

// Undoing the entry at `first` changes which piles its `bundles` were in from then on, but not who
// was interrupted. So this returns the entries with `interrupted` filled in for that one, and for
// each later one that pulls any of the same bundles.
fn Journal.with_interruptions_recorded(self, first: Size, bundles: Range) -> List<Entry> {
  claim if succeeds {
    result.size == @entries.size and every index, entry in @entries {
      result[index].at == entry.at and result[index].event == entry.event
    }
  }

  var current = opening(copy @shift.line, @hours, @carried), entries = copy @entries
  for index, entry in @entries {
    if index >= first
        and entry.event.pulled_bundles() is some(pulled)
        and pulled.overlaps(bundles) {
      entries[index].interrupted = interruptions.by_entry(current, entry)
    }

    current = with_entry(current, @hours, entry)
  }

  entries
}
