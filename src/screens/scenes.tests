// Families that the tests of several features start from.
import ../app { App }
import ../chart { Chart }
import ./trainee { down, escape, left, right, type_at, type_into, up }

pub const cousins = "Al + Ada > Bob Bea; Bob > Cy; Bea > Cia"

// Opens the example, and gives Emil a child called Leo by these keys. Emil is then selected.
pub fn with_leo(keys_to_add: Str) -> App {
  var state = App.new(Chart.empty())
  _ = type_into(edit state, "o{down}{down}{left}{left}{keys_to_add}{down}{left}{left}rLeo\r{up} ")
  state
}

// The example, with six of its people marked.
pub fn marked_example() -> App {
  var state = App.new(Chart.empty())
  _ = type_into(edit state, "o")
  for (name, typed) in [
    ("Jade", "cpca"),
    ("Kofi", "cacy7\r"),
    ("Finn", "cc"),
    ("Gita", "cc"),
    ("Arthur", "cacdcy81\r"),
    ("Ivy", "ca"),
  ] {
    _ = type_at(edit state, name, typed)
  }

  state
}

// Emil has a son, and is Ivy's partner. Both are affected and died at 100, and she's the proband.
pub fn marked_partners() -> App {
  var state = with_leo("acm")
  _ = type_into(edit state, "{right.repeat(3)}jr{escape}")
  _ = type_at(edit state, "Emil", "cacdcy100\r")
  _ = type_at(edit state, "Ivy", "cacdcy100\rcp")
  state
}
