// A family with a place for each person. Only `Chart.new` makes one, so every chart, whether it
// comes from an edit or from a file, keeps the rules that are claimed here.
import ./family { Family, Id, Person, Refusal, is_well_formed }

// Neighbors are at least two columns apart, which leaves one for a child who is centered below
// them.
pub const min_spacing = 2

// This is wide enough for 100,000 people side by side.
pub type Column = Int where -100_000 <= it <= 100_000

pub data Place { generation: Size, column: Column }

pub fn place_at(generation: Size, column: Int) -> Place {
  Place { generation, column: Column.of(column) else fail Refusal.off_the_edge }
}

pub type Chart { pub readonly family: Family, pub readonly places: List<Place> }
  claim @places.size == @family.people.size
  claim is_well_formed(@family)
  claim are_below_parents(@family.people, @places)
  claim are_twins_level(@family.people, @places)
  claim are_apart(@places)

pub spec fn are_below_parents(people: [Person], places: [Place]) -> Bool {
  every child in 0..people.size {
    are_above(people[child].birth_parents, child, places)
      and are_above(people[child].adoptive_parents, child, places)
  }
}

pub spec fn are_above(parents: [Id], child: Int, places: [Place]) -> Bool {
  0 <= child < places.size and every parent in parents {
    parent < places.size and places[parent].generation < places[child].generation
  }
}

pub spec fn are_twins_level(people: [Person], places: [Place]) -> Bool {
  people.size == places.size and every b in 0..people.size {
    every a in 0..b {
      if people[a].twin is some(first)
          and people[b].twin is some(second)
          and first.birth == second.birth {
        places[a].generation == places[b].generation
      }
    }
  }
}

pub spec fn are_apart(places: [Place]) -> Bool {
  every b in 0..places.size {
    every a in 0..b {
      places[a].generation != places[b].generation
        or (places[a].column - places[b].column).abs() >= 2
    }
  }
}

pub fn Chart.empty() -> Chart { Chart { family: Family {}, places: [] } }

pub fn Chart.new(take family: Family, take places: List<Place>) -> Chart {
  claim succeeds
    == (is_well_formed(old family)
      and are_twins_level((old family).people, old places)
      and are_below_parents((old family).people, old places)
      and are_apart(old places))
  claim if succeeds { result.family == old family and result.places == old places }

  family.check()
  if places.size != family.people.size { fail Refusal.misplaced }
  check_parents(family.people, places)
  check_pairs(family.people, places)
  Chart { family, places }
}

fn check_parents(people: [Person], places: [Place]) {
  require people.size == places.size
  claim succeeds == are_below_parents(people, places)

  for child, person in people {
    is_below = person.parents().all(parent => {
      parent < places.size and places[parent].generation < places[child].generation
    })

    if not is_below { fail Refusal.misplaced }
  }
}

fn check_pairs(people: [Person], places: [Place]) {
  require people.size == places.size
  claim succeeds == (are_twins_level(people, places) and are_apart(places))

  for b in 0..people.size {
    for a in 0..b {
      if places[a].generation == places[b].generation {
        if (places[a].column - places[b].column).abs() < min_spacing { fail Refusal.misplaced }
      } else if people[a].is_born_with(people[b]) {
        fail Refusal.twins_not_level
      }
    }
  }
}

// Says that each person in `line` is a parent, by birth or by adoption, of the one before.
pub spec fn is_line_of_ancestors(people: [Person], line: [Id]) -> Bool {
  every at in 1..line.size {
    people.get(line[at - 1]) is some(child)
      and (child.birth_parents.has(line[at]) or child.adoptive_parents.has(line[at]))
  }
}

// However far you follow parents, you never come back to where you began.
pub proof fn nobody_is_their_own_ancestor(chart: Chart, line: [Id]) {
  require line.size >= 2 and is_line_of_ancestors(chart.family.people, line)
  claim line[line.size - 1] != line[0]

  ancestors_are_above(chart, line, line.size - 1)
}

proof fn ancestors_are_above(chart: Chart, line: [Id], at: Int) {
  require 1 <= at < line.size and is_line_of_ancestors(chart.family.people, line)
  claim are_above([line[at]], line[0], chart.places)

  if at > 1 { ancestors_are_above(chart, line, at - 1) }
}

// Returns each person's generation, as an Int that can be shifted up or down.
pub fn generations_of(places: [Place]) -> List<Int> { places.map(place => Int(place.generation)) }

// Returns the people of each generation, from left to right.
pub fn rows_of(places: [Place]) -> List<List<Id>> {
  var rows = List<List<Id>>()
  for id, place in places {
    rows.grow_to(place.generation + 1, [])
    rows[place.generation].push(id)
  }

  for edit row in rows { row.sort_by(id => places[id].column) }
  rows
}

// Puts the one who is in the later generation first. That one can't be an ancestor of the other.
pub fn Chart.later_first(self, a: Id, b: Id) -> (Id, Id) {
  if @places[a].generation >= @places[b].generation { (a, b) } else { (b, a) }
}
