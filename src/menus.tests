import ./example

test "no two choices in a menu have the same key" {
  menu = each(Menu.relatives, :links, :sexes(:current), :marks)
  keys = choices(App.new(example.example_chart()), menu).map(choice => choice.key)
  expect Set.of(keys).size == keys.size
}
