// What can be wrong with one contest's base order, or with either kind of rotation's calendar.

part of rotation

pub type Problem =
  | no_candidates
  | repeated_candidate(Text)
  | no_open_days
  | year_out_of_range(Date)
  | date_skipped_by_zone(Date)

pub Problem is Shown {
  fn text(self) -> Text {
    match self {
      :no_candidates => "the base order has no candidates"
      :repeated_candidate(name) => "the base order has {name} more than once"
      :no_open_days => "the calendar has no open days"
      :year_out_of_range(date) => "{date} isn't in the years 1 to 9998"
      :date_skipped_by_zone(date) => "the time zone skips all of {date}, so it has to be closed"
    }
  }
}

// Whether the input really has this problem, so that the office is told the right thing to change.
pub spec fn is_true_of(problem: Problem, names: [Text], calendar: Calendar, zone: Zone) -> Bool {
  match problem {
    :no_candidates => names.size == 0
    :repeated_candidate(name) => is_repeated(name, names)
    else => is_true_of_calendar(problem, calendar, zone)
  }
}

// Whether it's the calendar that has this problem, and no earlier day has one.
spec fn is_first_calendar_problem(problem: Problem, calendar: Calendar, zone: Zone) -> Bool {
  is_true_of_calendar(problem, calendar, zone) and is_earliest(problem, calendar, zone)
}

spec fn is_true_of_calendar(problem: Problem, calendar: Calendar, zone: Zone) -> Bool {
  match problem {
    :no_candidates | :repeated_candidate(_) => false
    :no_open_days => every date: Date { not calendar.is_open(date) }
    :year_out_of_range(date) => calendar.is_open(date) and not (1 <= date.year <= 9998)
    :date_skipped_by_zone(date) => calendar.is_open(date)
      and every at: Moment { not is_first_instant(at, date, zone) }
  }
}

// Whether nothing is wrong with the open days before the one that the problem gives, if it gives
// one.
spec fn is_earliest(problem: Problem, calendar: Calendar, zone: Zone) -> Bool {
  match problem {
    :no_candidates | :repeated_candidate(_) | :no_open_days => true
    :year_out_of_range(date)
      | :date_skipped_by_zone(date) => every earlier in calendar.open_days() {
        if earlier < date { can_be_open(earlier, zone) }
      }
  }
}
