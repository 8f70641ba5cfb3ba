// Which days are open for early voting, which knows nothing of clocks.

import time { Date }

// The days of early voting, from `first` to `last` and including both. The closures may be in any
// order, and those outside the period have no effect, so an office can pass its whole year's.
pub data Calendar { first: Date, last: Date, closed: List<Date> = [] }

pub fn Calendar.is_open(self, date: Date) -> Bool {
  @first <= date <= @last and not @closed.has(date)
}

// Returns each open day once, earliest first.
pub fn Calendar.open_days(self) -> List<Date> {
  claim every date: Date { result.has(date) == @is_open(date) }
  claim every i in 0..result.size {
    every j in 0..i { result[j] < result[i] }
  }

  closed = Set.of(@closed)
  @first.through(@last).filter(date => not closed.has(date))
}

// Returns the closures that close nothing because they're outside the period, once each and
// earliest first. Show them to the office, since one may have a mistyped year.
pub fn Calendar.closures_outside_period(self) -> List<Date> {
  claim every date: Date {
    result.has(date) == (@closed.has(date) and not (@first <= date <= @last))
  }

  claim every i in 0..result.size {
    every j in 0..i { result[j] < result[i] }
  }

  Set.of(@closed).keys().filter(date => date < @first or @last < date).sorted()
}
