test rotated {
  ["A", "B", "C"], 0 => ["A", "B", "C"]
  ["A", "B", "C"], 1 => ["B", "C", "A"]
  ["A", "B", "C"], 2 => ["C", "A", "B"]
  ["A", "B", "C"], 3 => ["A", "B", "C"]
  ["A", "B", "C"], 7 => ["B", "C", "A"]
  ["A"], 5           => ["A"]
}

test "in a full round, each candidate stands in each place" {
  names: List<Text> = ["A", "B", "C", "D", "E"]
  start = each(0..7)
  place = each(0..5)
  expect List.filled_by(5, day => rotated(names, start + day)[place]).sorted() == names
}
