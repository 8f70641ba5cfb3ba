// When a time of day comes, by a zone's clocks.

import time { Date, TimeOfDay }
import zone { Zone }

// Returns the first instant, from `start` on, at which the zone's clocks have reached `time` on
// `date`. If they skip that time it's when they jump, and if they show it twice it's the first.
pub fn first_reaching(date: Date, time: TimeOfDay, start: Moment, zone: Zone) -> Moment {
  claim terminates
  claim start <= result
  claim if 1 <= date.year <= 9998 and zone.to_local(start).date == date {
    has_reached(result, date, time, zone) and every earlier: Moment {
      if start <= earlier < result { not has_reached(earlier, date, time, zone) }
    }
  }

  // The clocks run evenly from one change to the next, so each stretch is tried in turn.
  var from = start
  loop {
    // No zone's clocks are as much as 8 days behind UTC.
    decreases (date.at(time) + 24h * 8).micros() - from.micros()
    invariant start <= from
    invariant every earlier: Moment {
      if start <= earlier < from {
        earlier + 1s * zone.offset_at(earlier).seconds < date.at(time)
      }
    }

    reached = max(from, date.at(time) - 1s * zone.offset_at(from).seconds)
    change = zone.next_change(from) else return reached
    if reached < change { return reached }
    from = change
  }
}

// Whether the zone's clocks show this time on this date at `moment`, or anything later.
pub spec fn has_reached(moment: Moment, date: Date, time: TimeOfDay, zone: Zone) -> Bool {
  shown = zone.to_local(moment)
  shown.date > date or (shown.date == date and shown.time >= time)
}
