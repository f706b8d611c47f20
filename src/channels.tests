import ./spacing { nearest }

test "runs share a row unless they'd touch" {
  var channels = Channels.new()
  left = channels.add_run(0, :siblings, 5, [0, 10])
  right = channels.add_run(0, :siblings, 25, [20, 30])
  across = channels.add_run(0, :siblings, 28, [8, 28])
  rows = channels.assign_rows(2)
  expect [rows.of(left), rows.of(right), rows.of(across)] == [3, 3, 4]
  expect rows.symbols == [1, 6]
}

test "a column is free only to its one owner" {
  var channels = Channels.new()
  channels.reserve(0, 5, :union(1))
  expect channels.is_free(0, 5, :union(1)) and channels.is_free(1, 5, :union(2))
  expect nearest(5, x => channels.is_free(0, x, :union(2))) == 6

  channels.reserve(0, 5, :union(2))
  expect not channels.is_free(0, 5, :union(1)) and not channels.is_free(0, 5, :union(2))
}
