// What progress keeps for one day, and how each kind of cutover is compared with that. No other
// file reads or sets a Published's fields.

part of progress

// What a handler published on one day: the day's number, and one contest's order or a whole ballot.
// A cutover's instant is left out, so that new rules for the zone don't undo any progress.
//
// It isn't a variant, because these fields are the saved text, which began with just `order`. A
// whole ballot is saved with an empty `order` beside it, and `ballot` tells the two kinds apart.
internal type Published {
  open_day: Int,
  order: List<Text>,

  // This is shared, since each save would otherwise copy every earlier day's.
  ballot: Frozen<Ballot>? = none,
}

Published is Equal
Published is Json

// Returns none if it was one contest's order that was published.
fn Published.whole_ballot(self) -> read Ballot? { (try @ballot).value }

// What `Progress.has` takes.
internal trait ProgressQuery {
  date(self) -> Date

  // Whether this is what's kept for that cutover, which is checked without a copy.
  is_published_as(self, published: Published) -> Bool
}

// What `Progress.add` takes, which is a Cutover or a BallotCutover.
internal trait Publishable: ProgressQuery { published(self) -> Published }

pub Cutover is Publishable, ProgressQuery {
  fn date(self) -> Date { @date }
  fn published(self) -> Published { Published { open_day: @open_day, order: @order } }

  fn is_published_as(self, published: Published) -> Bool {
    published.open_day == @open_day and published.order == @order and published.ballot is none
  }
}

pub BallotCutover is Publishable, ProgressQuery {
  fn date(self) -> Date { @date }

  fn published(self) -> Published {
    Published { open_day: @open_day, order: [], ballot: Frozen.of(@ballot) }
  }

  fn is_published_as(self, published: Published) -> Bool {
    published.open_day == @open_day and published.ballot is some(ballot) and ballot.value == @ballot
  }
}

// The next two lines are only for older programs, and are why ProgressQuery is a trait of its own.
// `Progress.has` once took a plain Cutover, so they could give it a frozen or a boxed one. Stet
// doesn't unwrap those for a generic parameter.

pub Frozen<C: ProgressQuery + Owned> is ProgressQuery {
  fn date(self) -> Date { @value.date() }
  fn is_published_as(self, published: Published) -> Bool { @value.is_published_as(published) }
}

pub Box<C: ProgressQuery> is ProgressQuery {
  fn date(self) -> Date { @value.date() }
  fn is_published_as(self, published: Published) -> Bool { @value.is_published_as(published) }
}
