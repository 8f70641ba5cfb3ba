import ./samples { abc, day, just_mayor, mayor, progress_of, whole_ballot }

// The 19th, the 21st and the 22nd.
fn cutovers() -> List<Cutover> {
  abc("America/Chicago", "2026-10-19", "2026-10-22", ["2026-10-20"]).cutovers
}

test "progress has a cutover only with the same date, number and order" {
  first = cutovers()[0]
  progress = progress_of([first])
  expect progress.has(first)
  expect progress.has(Cutover { ..first, at: first.at + 1h })
  expect not progress.has(Cutover { ..first, date: day("2026-10-20") })
  expect not progress.has(Cutover { ..first, open_day: 4 })
  expect not progress.has(Cutover { ..first, order: ["A", "C", "B"] })
}

// Returns the latest day that's left.
fn after_cutting_back(before: Str) -> Text {
  var progress = progress_of(cutovers())
  progress.cut_back_before(day(before))
  if progress.latest_day() is some(date) { "{date}" } else { "none" }
}

test after_cutting_back {
  "2026-10-19" => "none"
  "2026-10-20" => "2026-10-19"
  "2026-10-21" => "2026-10-19"
  "2026-10-22" => "2026-10-21"
  "2026-10-23" => "2026-10-22"
}

// Offices have these on disk. The checksum is from Python's zlib.
const saved = `d505934f {"ballots":{"2026-10-19":{"open_day":1,"order":["A","B","C"]},`
  + `"2026-10-21":{"open_day":2,"order":["B","C","A"]}}}`

test "progress is saved as a checksum and JSON" {
  expect "{progress_of(cutovers()[..2])}" == saved
  expect Progress.parse(saved) == progress_of(cutovers()[..2])
}

test "any progress is one line that reads back, whatever the names hold" (any: List<Cutover>) {
  progress = progress_of(any)
  expect Progress.parse("{progress}") == progress
  expect not "{progress}".has('\n')
}

test "progress can be saved inside JSON, as a date can" {
  by_handler: Map<Text, Progress> =
    Map.of_pairs([("log", progress_of(cutovers())), ("new", Progress.new())])
  expect json.try_decode<Map<Text, Progress>>(json.encode(by_handler)) == by_handler
}

test "a date, or a text that's cut off or added to, is refused" {
  expect Progress.parse(each("2024-11-04", `"2024-11-04"`, "\{}", saved + saved)) is none
  for size in 0..saved.size {
    expect Progress.parse(saved[..size]) is none
    expect Progress.parse(saved[size + 1..]) is none
  }
}

test "a line break after the text, or a space before it, counts as damage" {
  progress = progress_of(just_mayor().cutovers[..2])
  expect Progress.parse("{progress}") == progress
  expect Progress.parse("{progress}\n") is none
  expect Progress.parse(" {progress}") is none
}

test "a text with any byte changed or lost is refused" {
  for at in 0..saved.size {
    expect Progress.parse(saved[..at] + saved[at + 1..]) is none
    var damaged = copy saved.bytes
    for change in 1..=255 {
      damaged[at] = saved[at] ^ u8(change)
      expect Progress.parse(damaged) is none
    }
  }
}

test "progress has a whole ballot only with the same date, number, titles and lines" {
  first = whole_ballot().cutovers[0]
  progress = progress_of([first])
  expect progress.has(BallotCutover { ..first, at: first.at + 1h })
  expect progress.has(Frozen.of(first)) and progress.has(Box.of(first))
  expect not progress.has(BallotCutover { ..first, date: day("2026-10-30") })
  expect not progress.has(BallotCutover { ..first, open_day: 7 })

  var contests = copy first.ballot.contests
  match each(0..5) {
    0 => contests.swap(0, 1)
    1 => contests.truncate(2)
    2 => contests[2].title = "Measure 2"
    3 => contests[2].lines.reverse()
    else => contests[1].lines.truncate(3)
  }

  expect not progress.has(BallotCutover { ..first, ballot: Ballot { contests } })
}

test "one contest's run never counts for a whole ballot, or the reverse" (
  one: Cutover,
  ballot: Ballot,
) {
  whole = BallotCutover { open_day: one.open_day, date: one.date, at: one.at, ballot }
  var progress = progress_of([one])
  expect not progress.has(whole)

  progress.add(whole)
  expect progress.has(whole) and not progress.has(one)
}

// The checksum is from Python's zlib.
const saved_whole = `dc228ced {"ballots":{"2026-10-29":{"open_day":1,"order":[],`
  + `"ballot":{"contests":[{"title":"Mayor","lines":["A","B","C","Write-in"]}]}}}}`

test "a whole ballot's progress is saved with each title and line" {
  progress = progress_of(whole_ballot([mayor()]).cutovers[..1])
  expect "{progress}" == saved_whole
  expect Progress.parse(saved_whole) == progress
}

test "a whole ballot's progress is one line that reads back, whatever it holds" (
  earlier: List<Cutover>,
  any: List<BallotCutover>,
) {
  var progress = progress_of(earlier)
  for cutover in any { progress.add(cutover) }
  expect Progress.parse("{progress}") == progress
  expect not "{progress}".has('\n')
}
