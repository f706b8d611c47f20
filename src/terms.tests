test "ancestors, aunts and nephews" {
  expect plain_term(2, 0, :female) == "grandmother" and plain_term(0, 3, :male) == "great-grandson"
  expect plain_term(4, 0, :unknown) == "great-great-grandparent"
  expect plain_term(5, 0, :male) == "3× great-grandfather"
  expect plain_term(2, 1, :female) == "aunt" and plain_term(1, 3, :male) == "great-nephew"
}

test "cousins" {
  expect plain_term(2, 2, :male) == "first cousin"
  expect plain_term(2, 3, :male) == "first cousin once removed"
  expect plain_term(5, 3, :male) == "second cousin twice removed"
  expect plain_term(13, 16, :male) == "12th cousin 3 times removed"
  expect plain_term(23, 23, :male) == "22nd cousin"
}
