// The changes that a trainee can make to a family. Each returns a new chart or fails with a
// Refusal, so a refused change alters nothing.
//
// A tidy chart stays tidy. On one that was arranged by hand, people move only to make room.
import unicode
import ./chart { Chart, Place, generations_of, min_spacing, place_at }
import ./family {
  Family, Id, Name, Person, Refusal, Relation, Sex, has_parents_of, keeps_links, keeps_marks,
}
import ./generations
import ./marks { Marks }
import ./merging
import ./placing
import ./relatedness { keeps_shares, shares_follow_from_births }
import ./tidy

// Says that `relative` is that relation of `anchor`.
spec fn is_related_as(family: Family, relative: Id, relation: Relation, anchor: Id) -> Bool {
  (some(theirs), some(ours)) =
    (family.people.get(relative), family.people.get(anchor)) else return false
  match relation {
    :parent => ours.birth_parents.has(relative)
    :partner => any couple in family.couples {
      couple.first == min(relative, anchor) and couple.second == max(relative, anchor)
    }
    :child => theirs.birth_parents.has(anchor)
    :sibling => has_parents_of(family, relative, anchor)
    :twin => ours.is_born_with(theirs)
    :identical_twin => ours.is_identical_to(theirs)
    :adopted_child => theirs.adoptive_parents.has(anchor)
    :adoptive_parent => ours.adoptive_parents.has(relative)
  }
}

// Places somebody who has no relatives yet at the right end of a generation. They get the next id.
pub fn add_stranger(original: Chart, sex: Sex, generation: Size) -> Chart {
  claim if succeeds { keeps_links(original.family, result.family) }

  var family = copy original.family
  id = family.add_person(sex)
  settle(original, family, generations_of(original.places) + [generation], [id])
}

// Adds whichever of the person's birth parents are missing.
pub fn add_parents(original: Chart, id: Id) -> Chart {
  claim if succeeds { keeps_links(original.family, result.family) }
  claim if succeeds { result.family.people[id].birth_parents.size == 2 }

  if original.family.people[id].birth_parents.size == 2 { fail Refusal.too_many_parents }

  var family = copy original.family, levels = generations_of(original.places)
  family.complete_parents(id)
  levels.grow_to(family.people.size, levels[id] - 1)
  settle(original, family, levels, ids_from(original.places.size, family))
}

// Adds a relative of `anchor`, who gets the next id. A child may have an `other_parent` too.
pub fn add_relative(
  original: Chart,
  anchor: Id,
  relation: Relation,
  sex: Sex,
  other_parent: Id? = none,
) -> Chart {
  claim if succeeds { keeps_links(original.family, result.family) }
  claim if succeeds and (other_parent is none or relation is :child | :adopted_child) {
    is_related_as(result.family, original.places.size, relation, anchor)
  }

  claim if succeeds and other_parent is some(parent) {
    is_related_as(result.family, original.places.size, relation, parent)
  }

  claim if succeeds and relation is :partner | :adopted_child | :adoptive_parent {
    keeps_shares(original, result)
  } by {
    shares_follow_from_births(original, result)
  }

  var family = copy original.family, levels = generations_of(original.places)
  id = family.add_person(sex)
  link(edit family, id, relation, anchor)
  if other_parent is some(parent) { link(edit family, id, relation, parent) }

  // Levelling only moves people down, so a sibling who began too low would sink the whole family.
  start = if relation is :sibling { highest_sibling(original, anchor) } else { anchor }
  levels.push(levels[start] + relation.descent)
  levels.grow_to(family.people.size, levels[anchor] - 1)
  settle(original, family, levels, ids_from(id + 1, family) + [id])
}

// Returns whoever is highest on the chart of the person and their full siblings.
fn highest_sibling(original: Chart, id: Id) -> Id {
  parents = original.family.people[id].birth_parents.sorted()
  siblings = original.family.ids_where(
    other => parents.size == 2 and other.birth_parents.sorted() == parents
  )
  siblings.min_by(sibling => original.places[sibling].generation) else id
}

// Makes `relative` that relation of `anchor`. Siblings and twins are given any parents they lack.
pub fn join(original: Chart, relative: Id, relation: Relation, anchor: Id) -> Chart {
  claim if succeeds { keeps_links(original.family, result.family) }
  claim if succeeds { is_related_as(result.family, relative, relation, anchor) }
  claim if succeeds and relation is :partner | :adopted_child | :adoptive_parent {
    keeps_shares(original, result)
  } by {
    shares_follow_from_births(original, result)
  }

  var family = copy original.family, levels = generations_of(original.places)
  link(edit family, relative, relation, anchor)
  if family == original.family { fail Refusal.already_joined }

  var places = copy original.places, newcomers = ids_from(places.size, family)
  stays_tidy = tidy.is_tidy(original)

  // A sibling ends up level with the highest of the others. Aligning them with a lower one would
  // sink the larger family too, onto whoever was placed below it.
  (theirs, ours) = if relation is :sibling and not stays_tidy {
    (highest_sibling(original, relative), highest_sibling(original, anchor))
  } else {
    (relative, anchor)
  }

  var movers = Set<Id>()
  match align_families(original.family, theirs, ours, relation.descent, edit levels) {
    :nobody => {}
    :loner(id) => if stays_tidy { newcomers.push(id) }
    :family(ids) => if stays_tidy { move_clear(edit places, ids) } else { movers = ids }
  }

  levels.grow_to(family.people.size, levels[anchor] - 1)
  arranged(family, places, levels, newcomers, stays_tidy, movers)
}

// Makes the two one person. Each id after `gone` goes down by one.
pub fn merge(original: Chart, kept: Id, gone: Id) -> Chart {
  claim if succeeds { merging.is_merge(original.family, result.family, kept, gone) }

  family = merging.merged(original.family, kept, gone)

  var places = copy original.places, levels = generations_of(original.places)
  stays_tidy = tidy.is_tidy(original)
  var movers = List<Id>()
  match align_families(original.family, gone, kept, 0, edit levels) {
    :nobody => {}
    :loner(id) => if stays_tidy and id == kept { places[kept] = places[gone] }
    :family(ids) => if stays_tidy { move_clear(edit places, ids) } else { movers = ids.keys() }
  }

  _ = places.remove(gone)
  _ = levels.remove(gone)
  movers = movers.filter(id => id != gone).map(id => merging.id_after(id, kept, gone))
  arranged(family, places, levels, [], stays_tidy, Set.of(movers))
}

// Who was brought to the level of another family. A loner has no links, and may have been there
// already.
type Aligned = nobody | loner(Id) | family(Set<Id>)

// If the two belong to separate families, moves the smaller one until `relative` is `descent`
// generations below `anchor`.
fn align_families(
  family: Family,
  relative: Id,
  anchor: Id,
  descent: Int,
  edit levels: List<Int>,
) -> Aligned {
  theirs = family.relatives_of([relative])
  if theirs.has(anchor) { return :nobody }

  ours = family.relatives_of([anchor])
  steps = levels[anchor] + descent - levels[relative]
  (movers, shift) = if theirs.size <= ours.size { (theirs, steps) } else { (ours, -steps) }
  for id in movers { levels[id] += shift }

  if movers.keys() is [loner] { return :loner(loner) }
  if shift == 0 { :nobody } else { :family(movers) }
}

// Moves a group to the right of everybody else, unless it's already to one side of them, so that
// tidying doesn't shuffle it in among them when it changes generation.
fn move_clear(edit places: List<Place>, group: Set<Id>) {
  var inside = List<Int>(), outside = List<Int>()
  for id, place in places {
    if group.has(id) { inside.push(place.column) } else { outside.push(place.column) }
  }

  (some(left), some(right)) = (inside.min(), inside.max()) else return
  if outside.all(column => column > right) { return }

  shift = max((outside.max() else left) + min_spacing - left, 0)
  for id in group {
    places[id] = place_at(places[id].generation, places[id].column + shift)
  }
}

// Says that one is the other's birth parent, or that they're twins.
spec fn are_linked_by_birth(family: Family, a: Id, b: Id) -> Bool {
  (some(first), some(second)) = (family.people.get(a), family.people.get(b)) else return false
  first.birth_parents.has(b) or second.birth_parents.has(a) or first.is_born_with(second)
}

pub fn unlink(original: Chart, a: Id, b: Id) -> Chart {
  claim if succeeds { keeps_marks(original.family, result.family) }
  claim if succeeds and not are_linked_by_birth(original.family, a, b) {
    keeps_shares(original, result)
  } by {
    shares_follow_from_births(original, result)
  }

  var family = copy original.family
  family.unlink(a, b)
  settle(original, family, generations_of(original.places), [])
}

// Each later person's id goes down by one.
pub fn remove(original: Chart, id: Id) -> Chart {
  claim if succeeds {
    result.family.people.size == original.family.people.size - 1
      and every at, person in result.family.people {
        person.marks == original.family.people[if at < id { at } else { at + 1 }].marks
      }
  }

  var family = copy original.family, places = copy original.places
  family.remove(id)
  _ = places.remove(id)
  arranged(family, places, generations_of(places), [], tidy.is_tidy(original))
}

pub fn rename(original: Chart, id: Id, name: Str) -> Chart {
  claim if succeeds { keeps_marks(original.family, result.family) }

  var family = copy original.family
  family.people[id].name = Name.of(unicode.trim(name)) else fail Refusal.bad_name
  Chart.new(family, original.places)
}

pub fn set_sex(original: Chart, id: Id, sex: Sex) -> Chart {
  claim if succeeds { keeps_marks(original.family, result.family) }

  var family = copy original.family
  family.set_sex(id, sex)
  Chart.new(family, original.places)
}

pub fn set_marks(original: Chart, id: Id, marks: Marks) -> Chart {
  claim if succeeds {
    result.places == original.places and result.family.couples == original.family.couples
  }

  claim if succeeds {
    every other, person in original.family.people {
      kept = Marks { ..person.marks, is_proband: person.marks.is_proband and not marks.is_proband }
      result.family.people[other]
        == Person { ..person, marks: if other == id { marks } else { kept } }
    }
  }

  claim if succeeds { keeps_shares(original, result) } by {
    shares_follow_from_births(original, result)
  }

  var family = copy original.family
  family.set_marks(id, marks)
  Chart.new(family, original.places)
}

fn link(edit family: Family, relative: Id, relation: Relation, anchor: Id) {
  require relative < family.people.size and anchor < family.people.size
  claim keeps_links(old family, family)
  claim if succeeds { is_related_as(family, relative, relation, anchor) }
  claim if relation is :partner | :adopted_child | :adoptive_parent {
    family.people.size == (old family).people.size and every id, person in (old family).people {
      family.people[id].birth_parents == person.birth_parents
        and family.people[id].twin == person.twin
    }
  }

  match relation {
    :parent => family.add_birth_parent(anchor, relative)
    :partner => family.join_partners(anchor, relative)
    :child => family.add_birth_parent(relative, anchor)
    :sibling => family.join_siblings(anchor, relative)
    :twin => family.join_twins(anchor, relative, are_identical: false)
    :identical_twin => family.join_twins(anchor, relative, are_identical: true)
    :adopted_child => family.adopt(relative, anchor)
    :adoptive_parent => family.adopt(anchor, relative)
  }
}

fn ids_from(first: Id, family: Family) -> List<Id> { family.ids()[first..] }

fn settle(original: Chart, family: Family, levels: [Int], newcomers: [Id]) -> Chart {
  arranged(family, original.places, levels, newcomers, tidy.is_tidy(original))
}

// Makes a chart of a family whose links have changed, starting from these columns and levels. The
// `movers` are a family that was placed by hand and has changed generation.
fn arranged(
  family: Family,
  take places: List<Place>,
  levels: [Int],
  newcomers: [Id],
  stays_tidy: Bool,
  movers: Set<Id> = Set(),
) -> Chart {
  claim if succeeds { result.family == family }

  places.grow_to(family.people.size, Place { generation: 0, column: 0 })

  // This comes first, since a loop of ancestors matters more than whatever else is wrong.
  for id, generation in generations.level(family, levels) { places[id].generation = generation }
  family.check()

  seated = placing.place(family, places, movers, newcomers)
  changed = Chart.new(family, placing.without_overlaps(seated, [Set.of(newcomers)]))
  if stays_tidy { tidy.tidied(changed) } else { changed }
}
