type Item = Int where 0 <= it < 5
type Gap = Int where -3 <= it <= 3

test "a rule that can't be met is met as nearly as it can be" {
  var spacing = Spacing.new([0, 0, 0])
  expect spacing.keep_after(0, 1, 2) and spacing.keep_after(1, 2, 2)
  expect not spacing.keep_at(0, 2, 3)
  expect spacing.positions == [0, 2, 4]
}

test "a later rule never breaks an earlier one" (rules: List<(Item, Item, Gap)>) {
  var spacing = Spacing.new([0, 3, 1, 1, 0]), kept = List<(Item, Item, Gap)>()
  for rule in rules {
    if spacing.keep_after(rule.0, rule.1, rule.2) { kept.push(rule) }
    expect kept.all(((a, b, gap)) => spacing.positions[b] >= spacing.positions[a] + gap)
  }
}
