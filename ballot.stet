// A whole ballot's contests and lines, which know nothing of dates.

part of rotation

// A contest as the office gives it. The names in `base_order` rotate, and `fixed_lines` stay below
// them. Either may be empty.
pub data Contest { title: Text, base_order: List<Text> = [], fixed_lines: List<Text> = [] }

// A contest as a voter sees it on one day.
pub data ContestLines { title: Text, lines: List<Text> }

// One day's whole ballot, or a voter's part of it.
pub data Ballot { contests: List<ContestLines> }

pub type BallotProblem =
  | no_contests
  | repeated_title(title: Text)
  | no_lines(title: Text)
  | repeated_name(title: Text, name: Text)

pub BallotProblem is Shown {
  fn text(self) -> Text {
    match self {
      :no_contests => "the ballot has no contests"
      :repeated_title(title) => "more than one contest is titled {title}"
      :no_lines(title) => "the contest {title} has no lines"
      :repeated_name(title, name) => "the contest {title} has {name} more than once"
    }
  }
}

pub data UnknownContest { title: Text }

pub UnknownContest is Shown {
  fn text(self) -> Text { "the ballot has no contest titled {@title}" }
}

// Returns just the contests with these titles, once each and in ballot order.
pub fn Ballot.only(self, titles: [Text]) -> Ballot fails UnknownContest {
  claim succeeds == every title in titles { @has_title(title) }
  claim if succeeds {
    result.contests == @contests.filter(contest => titles.has(contest.title))
  }

  claim if fails unknown {
    titles.first_where(title => not @has_title(title)) == unknown.title
  }

  known = @title_set()
  if titles.first_where(title => not known.has(title)) is some(title) {
    fail UnknownContest { title }
  }

  wanted = Set.of(titles)
  Ballot { contests: @contests.filter(contest => wanted.has(contest.title)) }
}

// Lists the contests that are new or whose lines differ, and then those that are gone.
fn Ballot.titles_changed_from(self, before: Ballot) -> List<Text> {
  claim result
    == (
      @contests.filter(contest => not before.contests.has(contest))
        + before.contests.filter(contest => not @has_title(contest.title))
    ).map(contest => contest.title)

  published = Set.of(before.contests)
  titles = @title_set()
  changed = @contests.filter(contest => not published.has(contest))
  gone = before.contests.filter(contest => not titles.has(contest.title))
  (changed + gone).map(contest => contest.title)
}

fn Ballot.title_set(self) -> Set<Text> {
  claim every title: Text { result.has(title) == @has_title(title) }

  Set.of(@contests.map(contest => contest.title))
}

// Returns the ballot on which every contest has been rotated by `positions`.
fn rotated_ballot(contests: [Contest], positions: Size) -> Ballot {
  claim is_rotated_ballot(result, contests, positions)

  Ballot { contests: contests.map(contest => contest.rotated_by(positions)) }
}

fn Contest.rotated_by(self, positions: Size) -> ContestLines {
  claim is_rotated_contest(result, self, positions)

  if @base_order.is_empty() { return ContestLines { title: @title, lines: @fixed_lines } }
  ContestLines { title: @title, lines: rotated(@base_order, positions) + @fixed_lines }
}

fn check_contests(contests: [Contest]) fails BallotProblem {
  claim succeeds == is_valid_ballot(contests)
  claim if fails problem { is_first_problem(problem, contests) }

  if contests.is_empty() { fail :no_contests }

  var titles = Set<Text>()
  for index, contest in contests {
    invariant every title: Text {
      titles.has(title) == any other in contests[..index] { other.title == title }
    }

    invariant every earlier in 0..index { contests[earlier].may_follow(contests[..earlier]) }

    if titles.has(contest.title) { fail :repeated_title(contest.title) }
    if contest.base_order.is_empty() and contest.fixed_lines.is_empty() {
      fail :no_lines(contest.title)
    }

    if contest.repeated_name() is some(name) { fail :repeated_name(contest.title, name) }
    titles.add(contest.title)
  }
}

// Returns the first line that repeats a rotating name.
fn Contest.repeated_name(self) -> Text? {
  claim (result is none) == @lists_each_name_once()
  claim if result is some(name) { @repeats(name) }

  if first_repeat(@base_order) is some(name) { return name }

  names = Set.of(@base_order)
  try @fixed_lines.first_where(line => names.has(line))
}

// The claims above are written in terms of these definitions.

pub spec fn Ballot.has_title(self, title: Str) -> Bool {
  any contest in @contests { contest.title == title }
}

// Whether the ballot has just these contests, in this order, and all rotated by the same amount.
pub spec fn is_rotated_ballot(ballot: Ballot, contests: [Contest], positions: Int) -> Bool {
  ballot.contests.size == contests.size and every index, contest in contests {
    is_rotated_contest(ballot.contests[index], contest, positions)
  }
}

// Whether the lines are the contest's rotated names, with nobody lost or repeated, and then its
// fixed lines.
pub spec fn is_rotated_contest(shown: ContestLines, contest: Contest, positions: Int) -> Bool {
  names = contest.base_order.size
  shown.title == contest.title
    and shown.lines.size >= names
    and is_rotated(shown.lines[..names], contest.base_order, positions)
    and is_permutation(shown.lines[..names], contest.base_order)
    and shown.lines[names..] == contest.fixed_lines
}

pub spec fn is_valid_ballot(contests: [Contest]) -> Bool {
  contests.size > 0 and every index, contest in contests { contest.may_follow(contests[..index]) }
}

spec fn Contest.may_follow(self, earlier: [Contest]) -> Bool {
  @has_own_title(earlier) and @has_lines() and @lists_each_name_once()
}

spec fn Contest.has_own_title(self, earlier: [Contest]) -> Bool {
  every other in earlier { other.title != @title }
}

spec fn Contest.has_lines(self) -> Bool { @base_order.size + @fixed_lines.size > 0 }

spec fn Contest.lists_each_name_once(self) -> Bool {
  has_no_repeats(@base_order) and every line in @fixed_lines { not @base_order.has(line) }
}

spec fn Contest.repeats(self, name: Str) -> Bool {
  is_repeated(name, @base_order) or (@base_order.has(name) and @fixed_lines.has(name))
}

// Whether this is the first thing that's wrong with the first wrong contest.
pub spec fn is_first_problem(problem: BallotProblem, contests: [Contest]) -> Bool {
  if problem is :no_contests { return contests.size == 0 }
  any index, contest in contests {
    (every earlier in 0..index { contests[earlier].may_follow(contests[..earlier]) })
      and contest.has_problem(problem, contests[..index])
  }
}

spec fn Contest.has_problem(self, problem: BallotProblem, earlier: [Contest]) -> Bool {
  match problem {
    :no_contests => false
    :repeated_title(title) => title == @title and not @has_own_title(earlier)
    :no_lines(title) => title == @title and @has_own_title(earlier) and not @has_lines()
    :repeated_name(title, name) => title == @title and @has_own_title(earlier) and @repeats(name)
  }
}
