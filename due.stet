// When a time of day comes, by a zone's clocks.

import time { Date, TimeOfDay }
import zone { Zone }

// Returns the first instant, from `start` on, at which the zone's clocks have reached `time` on
// `date`. If they skip that time it's when they jump, and if they show it twice it's the first.
pub fn first_reaching(date: Date, time: TimeOfDay, start: Moment, zone: Zone) -> Moment {
  // The clocks run evenly from one change to the next, so each stretch is tried in turn.
  var from = start
  loop {
    reached = max(from, date.at(time) - 1s * zone.offset_at(from).seconds)
    change = zone.next_change(from) else return reached
    if reached < change { return reached }
    from = change
  }
}
