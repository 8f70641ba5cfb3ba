// What one contest's rotation and a whole ballot's have in common. Code that's written for these
// traits is built and proved for each of the two.

part of rotation

// A Rotation or a BallotRotation.
trait Schedule {
  type Cutover: DayStart

  cutovers(self) -> [Self.Cutover]
}

// A Cutover or a BallotCutover.
trait DayStart: Copy + Equal + Owned { at(self) -> Moment }

Rotation is Schedule {
  fn cutovers(self) -> [Cutover] { @cutovers }
}

BallotRotation is Schedule {
  fn cutovers(self) -> [BallotCutover] { @cutovers }
}

Cutover is DayStart {
  fn at(self) -> Moment { @at }
}

BallotCutover is DayStart {
  fn at(self) -> Moment { @at }
}

// This compares instants and not local dates, because a clock that falls back just after midnight
// shows yesterday's date again, and that mustn't bring back yesterday's order.
fn Schedule.count_until(self, moment: Moment) -> Size {
  claim result == @cutovers().count(cutover => cutover.at() <= moment)
  claim every index, cutover in @cutovers() { (index < result) == (cutover.at() <= moment) }

  @cutovers().partition_point(cutover => cutover.at() <= moment)
}
