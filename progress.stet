// What one handler has succeeded for, and how that's saved.

part published

import crc
import json { Json }
import time { Date }
import ./rotation { Ballot, BallotCutover, Cutover }

// The cutovers that one handler has succeeded for. Save it as "{progress}", which is one line of
// text, and load that with `Progress.parse`.
//
// It keeps the days that have since been closed, since they may be reopened.
pub type Progress {
  // Every Run has a copy, so without sharing, a long calendar would take quadratic time.
  days: Frozen<Map<Date, Published>>,
}

Progress is Equal

// The progress of a handler that has never run.
pub fn Progress.new() -> Progress {
  claim every day: Date { not result.has_day(day) }

  Progress { days: Frozen.of(Map()) }
}

// Whether the handler has succeeded for a cutover with this date and open-day number, and this
// order or whole ballot.
pub fn Progress.has<C: ProgressQuery>(self, cutover: C) -> Bool {
  @days.get(cutover.date()) is some(published) and cutover.is_published_as(published)
}

// Whether the handler has succeeded for this day, with any number and order.
pub spec fn Progress.has_day(self, day: Date) -> Bool { @days.has(day) }

// Returns the whole ballot that the handler has succeeded for on this day, if there is one.
internal fn Progress.ballot_for(self, day: Date) -> read Ballot? {
  claim if not @has_day(day) { result is none }
  claim every cutover: Cutover {
    if cutover.date == day and @has(cutover) { result is none }
  }

  claim every cutover: BallotCutover {
    if cutover.date == day and @has(cutover) { result == cutover.ballot }
  }

  (try @days.get(day)).whole_ballot()
}

// Returns the latest day that the handler has succeeded for, if there is one.
pub fn Progress.latest_day(self) -> Date? {
  claim if result is some(latest) { @has_day(latest) }
  claim every day: Date {
    if @has_day(day) { result is some(latest) and day <= latest }
  }

  @days.keys().max()
}

// Forgets `day` and every later one, so that the handler runs for them again.
pub fn Progress.cut_back_before(edit self, day: Date) {
  claim every date: Date { @has_day(date) == ((old self).has_day(date) and date < day) }
  claim every cutover: Cutover {
    @has(cutover) == ((old self).has(cutover) and cutover.date < day)
  }

  claim every cutover: BallotCutover {
    @has(cutover) == ((old self).has(cutover) and cutover.date < day)
  }

  @days = Frozen.of(@days.filter((date, _) => date < day))
}

internal fn Progress.add<C: Publishable>(edit self, cutover: C) {
  claim every day: Date {
    @has_day(day) == ((old self).has_day(day) or day == cutover.date())
  }

  // These have to hold for any C. proved.stet says what they mean for each kind of cutover.
  claim every other: Cutover {
    @has(other)
      == if other.date == cutover.date() {
        other.is_published_as(cutover.published())
      } else {
        (old self).has(other)
      }
  }

  claim every other: BallotCutover {
    @has(other)
      == if other.date == cutover.date() {
        other.is_published_as(cutover.published())
      } else {
        (old self).has(other)
      }
  }

  @days.edit_value(days => days[cutover.date()] = cutover.published())
}

// Reads what "{progress}" gave. It returns none for anything else, such as a text that's damaged.
pub fn Progress.parse(saved: [u8]) -> Progress? {
  (sum, rest) = (try saved.utf8()).cut(' ')
  body = try rest
  if sum != checksum(body) { return none }
  Progress { days: Frozen.of((try json.try_decode<Saved>(body)).ballots) }
}

pub Progress is Shown, FromText {
  fn text(self) -> Text {
    body = json.encode(Saved { ballots: @days })
    "{checksum(body)} {body}"
  }

  fn read(text: Str) -> Progress? { Progress.parse(text) }
}

// Offices have this on disk, so `ballots` has to keep its name.
data Saved { ballots: Map<Date, Published> }

Saved is Json { is_saved = true }

// JSON with a wrong digit or letter is still JSON, so without this it would be misread.
fn checksum(body: Str) -> Text { crc.crc32(0, body).hex(8) }
