// The state of the board, and what the supervisor can do to it. There are no ports here, so the
// caller says what time it is.
import zone { Zone }
import ./advice { Projection }
import ./forecast
import ./journal { Journal }
import ./line { Step }
import ./station { Station }

// What the board has worked out, as of `now`. The view runs several times for each key, so this is
// only worked out again when the time or the journal changes.
pub data Outlook {
  now: Moment,
  stations: List<Station>,
  likely: Size,
  tightest: Step?,
  suggestion: Projection?,
}

pub data App { journal: Journal, local: Zone, outlook: Outlook, selected: Step = 0 }

pub fn App.new(take current: Journal, take local: Zone, now: Moment) -> App {
  outlook = look_ahead(current, now)
  App { journal: current, local, outlook }
}

pub fn App.refresh(edit self, now: Moment) { @outlook = look_ahead(@journal, now) }

fn look_ahead(current: Journal, now: Moment) -> Outlook {
  shift = current.shift
  (worked, end) = (current.hours.worked_by(now), current.hours.length())
  Outlook {
    now,
    stations: List.filled_by(
      shift.line.operations.size,
      step => station.report(shift, step, worked),
    ),
    likely: forecast.likely_output(shift, worked, end),
    tightest: forecast.tightest_step(shift, worked, end),
    suggestion: advice.suggest(shift, worked, end),
  }
}
