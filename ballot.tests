import ./samples { ballot_text, council, mayor, measure, three_contests }

fn second_day() -> Ballot { rotated_ballot(three_contests(), 1) }

test "the names rotate, and the fixed lines stay below them" {
  expect ballot_text(second_day())
    == "Mayor: B C A Write-in; Council: E D Write-in Write-in; Measure 1: Yes No"
}

test "a voter's contests come once each, in ballot order" {
  expect ballot_text(second_day().only(["Measure 1", "Mayor", "Mayor"]))
    == "Mayor: B C A Write-in; Measure 1: Yes No"
  expect second_day().only([]).contests.is_empty()
}

test "the first unknown title is refused" {
  expect second_day().only(["Mayor", "mayor", "Sheriff"]) fails UnknownContest { title: "mayor" }
  expect "{UnknownContest { title: "mayor" }}" == "the ballot has no contest titled mayor"
}

fn check_mayor(base_order: List<Text>, fixed_lines: List<Text>) {
  check_contests([Contest { title: "Mayor", base_order, fixed_lines }])
}

test "a rotating name can't be on a second line of its contest" {
  expect check_mayor(["A", "B", "A"], []) fails :repeated_name("Mayor", "A")
  expect check_mayor(["A", "B"], ["A"]) fails :repeated_name("Mayor", "A")
  expect check_mayor(["A", "B", "B"], ["A"]) fails :repeated_name("Mayor", "B")
  expect check_mayor(["A", "B"], ["B", "A"]) fails :repeated_name("Mayor", "B")
  expect check_mayor(["A", "a", ""], ["A ", "Write-in", "Write-in"]) succeeds
  expect check_contests([mayor(), Contest { ..council(), base_order: ["A", "D"] }]) succeeds
}

test "the first wrong contest is refused, for the first thing that's wrong with it" {
  judge = Contest { title: "Judge" }
  expect check_contests([]) fails :no_contests
  expect check_contests([mayor(), judge, mayor()]) fails :no_lines("Judge")
  expect check_contests([mayor(), mayor()]) fails :repeated_title("Mayor")
  expect check_contests([mayor(), Contest { title: "Mayor" }]) fails :repeated_title("Mayor")
  expect check_contests([mayor(), Contest { ..measure(), title: "mayor" }]) succeeds
}

test "a ballot's problem names what has to be changed" {
  expect "{BallotProblem.no_contests}" == "the ballot has no contests"
  expect "{BallotProblem.repeated_title("Mayor")}" == "more than one contest is titled Mayor"
  expect "{BallotProblem.no_lines("Judge")}" == "the contest Judge has no lines"
  expect "{BallotProblem.repeated_name("Mayor", "A")}" == "the contest Mayor has A more than once"
}
