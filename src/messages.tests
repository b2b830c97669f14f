test "notes beyond the backlog's limit are counted, and other messages are still kept" {
  var backlog = Backlog.new()
  for n in 0..10_003 { backlog.add_if_room("note {n}") }
  backlog.add("summary")
  lines = backlog.take_lines() else []
  expect lines.size == 10_002
  expect lines.last_items(3) == ["note 9999", "summary", "gather: left out 3 messages"]

  backlog.add_if_room("later")
  expect backlog.take_lines() == ["later"]
}

test "a backlog ends once it's closed and empty" {
  var backlog = Backlog.new()
  expect backlog.take_lines() == []
  backlog.add("last")
  backlog.close()
  expect backlog.take_lines() == ["last"]
  expect backlog.take_lines() is none
}
