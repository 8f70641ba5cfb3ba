// What one contest's rotation and a whole ballot's have in common. Code that's written for these
// traits is built and proved for each of the two.

part of rotation

// A Rotation or a BallotRotation.
internal trait Schedule {
  type Cutover: DayStart
  type Refusal: Copy + Equal + Owned

  cutovers(self) -> [Self.Cutover]
  first_day(self) -> Date
  zone(self) -> read Zone

  // Returns what a start fails with, given the refusal of one of the handlers in `saved`.
  explained(self, refusal: RefusedProgress, saved: Map<Text, Progress>) -> Self.Refusal
}

// A Cutover or a BallotCutover.
internal trait DayStart: Publishable + Copy + Equal + Owned { at(self) -> Moment }

pub Rotation is Schedule {
  fn cutovers(self) -> [Cutover] { @cutovers }
  fn first_day(self) -> Date { @cutovers[0].date }
  fn zone(self) -> read Zone { @zone }

  fn explained(self, refusal: RefusedProgress, _saved: Map<Text, Progress>) -> RefusedProgress {
    refusal
  }
}

pub BallotRotation is Schedule {
  fn cutovers(self) -> [BallotCutover] { @cutovers }
  fn first_day(self) -> Date { @cutovers[0].date }
  fn zone(self) -> read Zone { @zone }

  fn explained(
    self,
    refusal: RefusedProgress,
    saved: Map<Text, Progress>,
  ) -> RefusedBallotProgress {
    RefusedProgress { handler, run_again_from, reason } = refusal
    titles = @differing_titles(saved.get(handler))
    RefusedBallotProgress { handler, run_again_from, reason, titles }
  }
}

pub Cutover is DayStart {
  fn at(self) -> Moment { @at }
}

pub BallotCutover is DayStart {
  fn at(self) -> Moment { @at }
}

// This compares instants and not local dates, because a clock that falls back just after midnight
// shows yesterday's date again, and that mustn't bring back yesterday's order.
fn Schedule.count_until(self, moment: Moment) -> Size {
  claim result == @cutovers().count(cutover => cutover.at() <= moment)
  claim every index, cutover in @cutovers() { (index < result) == (cutover.at() <= moment) }

  count = @cutovers().partition_point(cutover => cutover.at() <= moment)

  // All of the first part counts, and none of the rest.
  proof count_join(@cutovers()[..count], @cutovers()[count..], cutover => cutover.at() <= moment)
  count
}
