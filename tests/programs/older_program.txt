// A program from before whole ballots, which gives runs a method.

import rotation { Calendar, Handler, Rotation, Run }
import time { Date }
import tzdata

trait Audited { line(self) -> Text }

Run is Audited {
  fn line(self) -> Text { "{@handler} {@cutover.order}" }
}

fn main() {
  day = Date { year: 2024, month: 10, day: 31 }
  zone = tzdata.load("America/Chicago") else panic("tzdata has Chicago")
  Rotation.new(["A", "B"], Calendar { first: day, last: day }, zone)
    .run_handlers(() => [Handler.new("log", _ => {})], run => Console.print(run.line()))
}
