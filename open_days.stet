// Checks a calendar against a zone, and finds when each open day starts, for both kinds of
// rotation.

part of rotation

// Returns the open days and the first instant of each, earliest first. Call it before building any
// day's order, since a wrong calendar may have millions of days.
fn checked_open_days(calendar: Calendar, zone: Zone) -> (List<Date>, List<Moment>) fails Problem {
  claim succeeds == is_valid_calendar(calendar, zone)
  claim if fails problem { is_first_calendar_problem(problem, calendar, zone) }
  claim if succeeds {
    result.0 == calendar.open_days()
      and result.1.size == result.0.size
      and every index, date in result.0 { is_first_instant(result.1[index], date, zone) }
  }

  dates = calendar.open_days()
  if dates.is_empty() { fail :no_open_days }

  starts = dates.map(date => first_instant(date, zone))
  (dates, starts)
}

fn first_instant(date: Date, zone: Zone) -> Moment fails Problem {
  claim succeeds == can_be_open(date, zone)
  claim if succeeds { is_first_instant(result, date, zone) }

  // Local times are clamped in the years 0 and 9999, so a day's start can't be trusted there.
  if date.year is 0 | 9999 { fail :year_out_of_range(date) }

  // A zone can skip a whole date, as Samoa did in 2011. Nobody would see that day's order, so its
  // shift would be lost.
  at = zone.start_of_day(date)
  if zone.to_local(at).date != date { fail :date_skipped_by_zone(date) }
  at
}

// The claims are written in terms of these definitions.

// Whether the zone's clocks show `date` at `at`, and only earlier dates before then.
pub spec fn is_first_instant(at: Moment, date: Date, zone: Zone) -> Bool {
  zone.to_local(at).date == date and every earlier: Moment {
    if earlier < at { zone.to_local(earlier).date < date }
  }
}

pub spec fn is_valid_calendar(calendar: Calendar, zone: Zone) -> Bool {
  calendar.open_days().size > 0 and every date in calendar.open_days() { can_be_open(date, zone) }
}

pub spec fn can_be_open(date: Date, zone: Zone) -> Bool {
  1 <= date.year <= 9998 and zone.to_local(zone.start_of_day(date)).date == date
}
