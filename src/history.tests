test "only the oldest reports are forgotten" {
  var history = History()
  expect history.after(0, limit: 9) == []

  last = max_reports + 2
  for id in 1..=last { history.record(:canceled(id)) }
  for id in [Int.min_value(), 0, 2, last + 1, Int.max_value()] { expect history.find(id) is none }
  expect history.after(1, limit: 2) is none
  expect history.after(2, limit: 2) == [:canceled(3), :canceled(4)]
  expect history.after(last - 1, limit: 2) == [:canceled(last)]
}
