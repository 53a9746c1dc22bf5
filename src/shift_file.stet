// The form of a saved shift. It has the entries, and the Shift is rebuilt from those.
import json { Json }
import ./bundle { Bundle, BundleNumber }
import ./events { Entry, Refused }
import ./hours { Hours }
import ./journal { Journal }
import ./line { BundleSize, Layout, Line }
import ./replay { Carried }

// A shift keeps its own copy of the layout, so editing line.json doesn't change what was scanned.
data Saved {
  number: Int? = none,
  saved_by: Text? = none,
  layout: Layout,
  hours: Hours,
  carried: Map<BundleNumber, Bundle> = Map(),
  expected: Map<BundleNumber, BundleSize> = Map(),
  entries: List<Entry>,
}

Saved is Json { is_saved = true }

// The fields of Saved that say which shift it is, and which run of the board saved it. Older
// versions saved just `hours`.
pub data Label { number: Int? = none, saved_by: Text? = none, hours: Hours }

Label is Json

pub fn Label.from_json(bytes: [u8]) -> Label {
  json.decode<Label>(bytes) catch e { fail Refused { reason: "{e}" } }
}

pub fn encode(current: Journal, number: Int? = none, saved_by: Text? = none) -> Text {
  json.encode(Saved {
    number,
    saved_by,
    layout: current.shift.line.layout,
    hours: current.hours,
    carried: current.carried.bundles,
    expected: current.carried.expected,
    entries: current.entries,
  })
}

pub fn decode(bytes: [u8]) -> Journal {
  saved = json.decode_strict<Saved>(bytes) catch e { fail Refused { reason: "{e}" } }
  saved_line = Line.new(saved.layout) catch e { fail Refused { reason: e.reason } }
  if not saved.hours.are_in_order() { fail Refused { reason: "Its hours are out of order." } }

  carried = Carried { bundles: saved.carried, expected: saved.expected }
  opened = Journal.replay(saved_line, saved.hours, carried, saved.entries)
  for number, bundle in opened.carried.bundles {
    if not bundle.could_be_carried(opened.shift.line) {
      fail Refused { reason: "Bundle {number} isn't as a shift could have left it." }
    }
  }

  opened
}
