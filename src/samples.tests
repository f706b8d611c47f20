// Families for the tests of other modules.
import random
import ./chart { Chart, Place, place_at, rows_of }
import ./family { Family, Id, Person, Sex, Twin }
import ./generations
import ./marks { Age, Marks, Status }

// Builds a family from statements that semicolons separate:
//
//     Al + Bea > Cy Di     Cy and Di are born to Al and Bea. The second parent is optional.
//     Al + Bea ~ Ed        Ed is adopted.
//     Al + Bea             They're partners.
//     Cy ^ Di              They're fraternal twins, or with = identical ones.
//
// A name that ends in "a" is a woman's, one that ends in "x" is of unknown sex, and any other is a
// man's.
pub fn family_of(statements: Str) -> Family {
  var family = Family {}
  for statement in statements.split(';') {
    words = statement.words().list()
    arrow = words.find_where(word => word == ">" or word == "~") else words.size
    var adults = List<Id>()
    for at in 0..arrow by 2 { adults.push(find_or_add(edit family, words[at])) }

    if adults is [a, b] {
      if words[1] != "+" {
        family.join_twins(a, b, are_identical: words[1] == "=")
      } else if not family.are_partners(a, b) {
        family.join_partners(a, b)
      }
    }

    for at in arrow + 1..words.size {
      child = find_or_add(edit family, words[at])
      for parent in adults {
        if words[arrow] == ">" {
          family.add_birth_parent(child, parent)
        } else {
          family.adopt(child, parent)
        }
      }
    }
  }

  family
}

fn find_or_add(edit family: Family, name: Str) -> Id {
  if family.people.find_where(person => person.name == name) is some(id) { return id }

  id = family.add_person(
    if name.ends_with("a") { :female } else if name.ends_with("x") { :unknown } else { :male }
  )
  family.people[id].name = name
  id
}

// Returns the statements for this many generations of a brother and a sister, each born to the pair
// before. The founders have M1 and F1a, who have M2 and F2a, and so on.
pub fn sibling_marriages(count: Size, founders: Str = "M0 + F0a") -> Text {
  var statements: Text = "{founders} > M1 F1a"
  for n in 1..count { statements.add("; M{n} + F{n}a > M{n + 1} F{n + 1}a") }
  statements
}

pub fn id_of(family: Family, name: Str) -> Id {
  family.people.find_where(person => person.name == name) else panic("nobody is called {name}")
}

pub fn chart_of(statements: Str) -> Chart { charted(family_of(statements)) }

// Packs each generation from the left, in the order that its people were added.
pub fn charted(family: Family) -> Chart {
  var places = List<Place>()
  for generation in generations.level(family, List.filled(family.people.size, 0)) {
    places.push(Place {
      generation,
      column: 2 * places.count(place => place.generation == generation),
    })
  }

  Chart.new(family, places)
}

// Puts each person in this column, in the order that the statements name them. They're in the
// generations that their links give, unless `levels` says otherwise.
pub fn placed_at(statements: Str, columns: [Int], levels: List<Int>? = none) -> Chart {
  family = family_of(statements)
  rows = levels else generations.level(family, List.filled(family.people.size, 0))
  Chart.new(family, List.filled_by(columns.size, id => place_at(rows[id], columns[id])))
}

pub fn columns_of(drawn: Chart) -> List<Int> { drawn.places.map(place => Int(place.column)) }

// Returns a tangled family of this many people, with adoptions, twins, unknown parents and couples
// who are related or from different generations.
pub fn random_chart(seed: u64, size: Size) -> Chart {
  var rng = random.new(seed), family = Family {}
  for id in 0..size {
    _ = family.add_person(:unknown)
    if id < 2 { continue }

    if rng.below(5) == 0 and family.people[id - 1].birth_parents.size == 2 {
      family.join_twins(id - 1, id, are_identical: rng.below(2) == 0)
    } else {
      for _ in 0..2 {
        parent = rng.below(id)
        if rng.below(5) > 0 and not family.people[id].has_parent(parent) {
          family.add_birth_parent(id, parent)
        }
      }
    }

    // Twins are added one after the other, so this can't be the person's own twin.
    adopter = rng.below(family.born_with(id)[0])
    if rng.below(4) == 0 and not family.people[id].has_parent(adopter) { family.adopt(id, adopter) }
  }

  charted(family)
}

// Returns the same chart after some of its couples have adopted a child together.
pub fn with_adopting_couples(original: Chart, seed: u64) -> Chart {
  var rng = random.new(seed), family = copy original.family
  for couple in original.family.couples {
    child = rng.below(family.people.size)
    parents = [couple.first, couple.second]
    can_adopt = family.people[child].adoptive_parents.is_empty() and parents.all(parent => {
      original.places[parent].generation < original.places[child].generation
        and not family.people[child].has_parent(parent)
    })

    if can_adopt { family.people[child].adoptive_parents.extend(parents) }
  }

  Chart.new(family, original.places)
}

// Returns the same chart after some of its adopted children have been adopted again, by anybody.
fn with_later_adoptions(original: Chart, seed: u64) -> Chart {
  var rng = random.new(seed), family = copy original.family
  for child in original.family.ids_where(person => not person.adoptive_parents.is_empty()) {
    for _ in 0..rng.below(3) {
      parent = rng.below(family.people.size)
      is_above = original.places[parent].generation < original.places[child].generation
      if is_above and not family.people[child].has_parent(parent) { family.adopt(child, parent) }
    }
  }

  Chart.new(family, original.places)
}

// Returns the same chart with up to this many more couples, from any generations.
pub fn with_more_partners(original: Chart, count: Size, seed: u64) -> Chart {
  var rng = random.new(seed), family = copy original.family
  for _ in 0..count {
    (a, b) = (rng.below(family.people.size), rng.below(family.people.size))
    if a != b and not family.are_partners(a, b) { family.join_partners(a, b) }
  }

  Chart.new(family, original.places)
}

// Returns a family that has every kind of link, in a random order.
pub fn untidy_chart(seed: u64, size: Size) -> Chart {
  adopted = with_later_adoptions(with_adopting_couples(random_chart(seed, size), seed), seed)
  shuffled(adopted, seed)
}

// Returns the same family with each generation in a random order, and unevenly spaced.
pub fn shuffled(original: Chart, seed: u64) -> Chart {
  var rng = random.new(seed), places = copy original.places, rows = rows_of(places)
  for edit row in rows {
    rng.shuffle(edit row)
    var column = rng.below(3) - 4
    for id in row {
      places[id].column = column
      column += 2 + rng.below(4) / 3
    }
  }

  Chart.new(original.family, places)
}

// Returns both families as one, with no link between them. The second's people come last.
pub fn side_by_side(take family: Family, second: Family) -> Family {
  first = family.people.size
  for person in second.people {
    family.people.push(Person {
      ..person,
      birth_parents: person.birth_parents.map(parent => first + parent),
      adoptive_parents: person.adoptive_parents.map(parent => first + parent),
      twin: person.twin.map(twin => Twin { birth: first + twin.birth, egg: first + twin.egg }),
    })
  }

  for couple in second.couples {
    family.join_partners(first + couple.first, first + couple.second)
  }

  family
}

// Returns separate families of these sizes, as if arranged by hand. Each starts in any generation,
// and they stand in among each other.
pub fn separate_families(seed: u64, sizes: [Size]) -> Chart {
  var rng = random.new(seed), family = Family {}, levels = List<Int>()
  for size in sizes {
    one = untidy_chart(u64(rng.below(1_000_000)), size)
    top = rng.below(3)
    levels.extend(one.places.map(place => top + place.generation))
    family = side_by_side(family, one.family)
  }

  var places = List<Place>()
  for id, generation in generations.level(family, levels) {
    places.push(Place { generation, column: 2 * id })
  }

  shuffled(Chart.new(family, places), seed)
}

// Returns the same chart with any sexes that its links allow.
pub fn with_random_sexes(original: Chart, seed: u64) -> Chart {
  var rng = random.new(seed), current = copy original
  for id in 0..original.places.size {
    var family = copy current.family
    family.set_sex(id, Sex.all[rng.below(Sex.all.size)])
    current = Chart.new(family, original.places) catch _ { continue }
  }

  current
}

// Returns the same links and sexes as another trainee might have entered, named and placed them,
// and the id that each person has there.
pub fn reentered(original: Chart, seed: u64) -> (Chart, List<Id>) {
  var rng = random.new(seed), order = original.family.ids(), family = Family {}
  rng.shuffle(edit order)
  var new_ids = copy order
  for new_id, id in order { new_ids[id] = new_id }

  for id in order {
    person = original.family.people[id]
    new_id = family.add_person(person.sex)
    edit again = family.people[new_id]
    again.twin = person.twin
    again.birth_parents = person.birth_parents.map(parent => new_ids[parent])
    again.adoptive_parents = person.adoptive_parents.map(parent => new_ids[parent])
    rng.shuffle(edit again.birth_parents)
    rng.shuffle(edit again.adoptive_parents)
  }

  for couple in original.family.couples {
    family.join_partners(new_ids[couple.first], new_ids[couple.second])
  }

  rng.shuffle(edit family.couples)
  (shuffled(charted(family), seed), new_ids)
}

// Returns the same chart with a proband, and any marks on anybody. Ages of each length are common,
// and so are names that fill their room.
pub fn with_random_marks(original: Chart, seed: u64) -> Chart {
  var rng = random.new(seed), family = copy original.family
  proband = rng.below(family.people.size)
  for id in 0..family.people.size {
    ages: List<Age?> = [
      none,
      none,
      Age(rng.below(10)),
      Age(rng.below(100)),
      Age(100 + rng.below(31)),
    ]
    if rng.below(2) == 0 {
      family.people[id].name = family.people[id].name.pad_end(7, 'x')
    }

    family.people[id].marks = Marks {
      status: Status.all[rng.below(Status.all.size)],
      is_deceased: rng.below(2) == 0,
      is_proband: id == proband,
      age: ages[rng.below(ages.size)],
    }
  }

  Chart.new(family, original.places)
}
