fn answer(origins: [Stop], destinations: [Stop], seconds: [List<Seconds?>]) -> Answer {
  Answer.of(Tile { origins, destinations }, seconds) else panic("the test's rows fit its tile")
}

test "a time says nothing about the return trip" {
  var times = Table.new(["a", "b"])
  times.record(answer(["a"], ["a", "b"], [[0, 5]]))
  times.record(answer(["b"], ["b"], [[0]]))
  expect times.missing_pairs() == 1 and times.complete_rows() is none

  times.record(answer(["b"], ["a"], [[9]]))
  expect times.complete_rows() == [[0, 5], [9, 0]]
}

test "the table follows the route's order, and repeats a stop that the route repeats" {
  var times = Table.new(["b", "a", "b"])
  times.record(answer(["a", "b"], ["a", "b"], [[0, 5], [9, 0]]))
  expect times.complete_rows() == [[0, 9, 0], [5, 0, 5], [0, 9, 0]]
}

test "a pair that has no time stays missing" {
  var times = Table.new(["a", "b"])
  partial = answer(["a", "b"], ["a", "b"], [[0, none], [9, 0]])
  times.record(partial)
  expect times.missing_pairs() == 1
  expect partial.gap_among(["b", "a"]) == ("a", "b")
  expect partial.gap_among(["a"]) is none
}

test "rows of the wrong shape aren't an answer" {
  tile = Tile { origins: ["a"], destinations: ["b", "c"] }
  expect Answer.of(tile, []) is none
  expect Answer.of(tile, [[1]]) is none
  expect Answer.of(tile, [[1], [2]]) is none
  expect Answer.of(tile, [[1, 2, 3]]) is none
}
