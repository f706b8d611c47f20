// The changes that a trainee can make to a family. Each returns a new chart or fails with a
// Refusal, so a refused change alters nothing. This module makes the links, and placing.stet
// decides where people then go.
import unicode
import ./chart { Chart }
import ./family {
  Family, Id, Name, Person, Refusal, Relation, Sex, has_parents_of, keeps_links, keeps_marks,
}
import ./marks { Marks }
import ./merging
import ./placing { Layout }
import ./relatedness { keeps_shares, shares_follow_from_births }

// Says that `relative` is that relation of `anchor`.
spec fn is_related_as(family: Family, relative: Id, relation: Relation, anchor: Id) -> Bool {
  (some(theirs), some(ours)) =
    (family.people.get(relative), family.people.get(anchor)) else return false
  match relation {
    :parent => ours.birth_parents.has(relative)
    :partner => any couple in family.couples {
      couple.first == min(relative, anchor) and couple.second == max(relative, anchor)
    }
    :child => theirs.birth_parents.has(anchor)
    :sibling => has_parents_of(family, relative, anchor)
    :twin => ours.is_born_with(theirs)
    :identical_twin => ours.is_identical_to(theirs)
    :adopted_child => theirs.adoptive_parents.has(anchor)
    :adoptive_parent => ours.adoptive_parents.has(relative)
  }
}

// Places somebody who has no relatives yet at the right end of a generation. They get the next id.
pub fn add_stranger(original: Chart, sex: Sex, generation: Size) -> Chart {
  claim if succeeds { keeps_links(original.family, result.family) }

  var family = copy original.family
  _ = family.add_person(sex)

  var layout = Layout.of(original)
  layout.add_person(generation)
  layout.finish(family)
}

// Adds whichever of the person's birth parents are missing.
pub fn add_parents(original: Chart, id: Id) -> Chart {
  claim if succeeds { keeps_links(original.family, result.family) }
  claim if succeeds { result.family.people[id].birth_parents.size == 2 }

  if original.family.people[id].birth_parents.size == 2 { fail Refusal.too_many_parents }

  var family = copy original.family
  family.complete_parents(id)

  var layout = Layout.of(original)
  layout.add_invented_parents(family, id)
  layout.finish(family)
}

// Adds a relative of `anchor`, who gets the next id. A child may have an `other_parent` too.
pub fn add_relative(
  original: Chart,
  anchor: Id,
  relation: Relation,
  sex: Sex,
  other_parent: Id? = none,
) -> Chart {
  claim if succeeds { keeps_links(original.family, result.family) }
  claim if succeeds and (other_parent is none or relation is :child | :adopted_child) {
    is_related_as(result.family, original.places.size, relation, anchor)
  }

  claim if succeeds and other_parent is some(parent) {
    is_related_as(result.family, original.places.size, relation, parent)
  }

  claim if succeeds and relation is :partner | :adopted_child | :adoptive_parent {
    keeps_shares(original, result)
  } by {
    shares_follow_from_births(original, result)
  }

  var family = copy original.family
  id = family.add_person(sex)
  link(edit family, id, relation, anchor)
  if other_parent is some(parent) { link(edit family, id, relation, parent) }

  var layout = Layout.of(original)
  layout.add_relative(relation, anchor)
  layout.add_invented_parents(family, anchor)
  layout.finish(family)
}

// Makes `relative` that relation of `anchor`. Siblings and twins are given any parents they lack.
pub fn join(original: Chart, relative: Id, relation: Relation, anchor: Id) -> Chart {
  claim if succeeds { keeps_links(original.family, result.family) }
  claim if succeeds { is_related_as(result.family, relative, relation, anchor) }
  claim if succeeds and relation is :partner | :adopted_child | :adoptive_parent {
    keeps_shares(original, result)
  } by {
    shares_follow_from_births(original, result)
  }

  var family = copy original.family
  link(edit family, relative, relation, anchor)
  if family == original.family { fail Refusal.already_joined }

  var layout = Layout.of(original)
  layout.join(relative, relation, anchor)
  layout.add_invented_parents(family, anchor)
  layout.finish(family)
}

// Makes the two one person. Each id after `gone` goes down by one.
pub fn merge(original: Chart, kept: Id, gone: Id) -> Chart {
  claim if succeeds { merging.is_merge(original.family, result.family, kept, gone) }

  family = merging.merged(original.family, kept, gone)

  var layout = Layout.of(original)
  layout.merge(kept, gone)
  layout.finish(family)
}

// Says that one is the other's birth parent, or that they're twins.
spec fn are_linked_by_birth(family: Family, a: Id, b: Id) -> Bool {
  (some(first), some(second)) = (family.people.get(a), family.people.get(b)) else return false
  first.birth_parents.has(b) or second.birth_parents.has(a) or first.is_born_with(second)
}

pub fn unlink(original: Chart, a: Id, b: Id) -> Chart {
  claim if succeeds { keeps_marks(original.family, result.family) }
  claim if succeeds and not are_linked_by_birth(original.family, a, b) {
    keeps_shares(original, result)
  } by {
    shares_follow_from_births(original, result)
  }

  var family = copy original.family
  family.unlink(a, b)
  Layout.of(original).finish(family)
}

// Each later person's id goes down by one.
pub fn remove(original: Chart, id: Id) -> Chart {
  claim if succeeds {
    result.family.people.size == original.family.people.size - 1
      and every at, person in result.family.people {
        person.marks == original.family.people[if at < id { at } else { at + 1 }].marks
      }
  }

  var family = copy original.family
  family.remove(id)

  var layout = Layout.of(original)
  layout.remove(id)
  layout.finish(family)
}

pub fn rename(original: Chart, id: Id, name: Str) -> Chart {
  claim if succeeds { keeps_marks(original.family, result.family) }

  var family = copy original.family
  family.people[id].name = Name.of(unicode.trim(name)) else fail Refusal.bad_name
  Chart.new(family, original.places)
}

pub fn set_sex(original: Chart, id: Id, sex: Sex) -> Chart {
  claim if succeeds { keeps_marks(original.family, result.family) }

  var family = copy original.family
  family.set_sex(id, sex)
  Chart.new(family, original.places)
}

pub fn set_marks(original: Chart, id: Id, marks: Marks) -> Chart {
  claim if succeeds {
    result.places == original.places and result.family.couples == original.family.couples
  }

  claim if succeeds {
    every other, person in original.family.people {
      kept = Marks { ..person.marks, is_proband: person.marks.is_proband and not marks.is_proband }
      result.family.people[other]
        == Person { ..person, marks: if other == id { marks } else { kept } }
    }
  }

  claim if succeeds { keeps_shares(original, result) } by {
    shares_follow_from_births(original, result)
  }

  var family = copy original.family
  family.set_marks(id, marks)
  Chart.new(family, original.places)
}

fn link(edit family: Family, relative: Id, relation: Relation, anchor: Id) {
  require relative < family.people.size and anchor < family.people.size
  claim keeps_links(old family, family)
  claim if succeeds { is_related_as(family, relative, relation, anchor) }
  claim if relation is :partner | :adopted_child | :adoptive_parent {
    family.people.size == (old family).people.size and every id, person in (old family).people {
      family.people[id].birth_parents == person.birth_parents
        and family.people[id].twin == person.twin
    }
  }

  match relation {
    :parent => family.add_birth_parent(anchor, relative)
    :partner => family.join_partners(anchor, relative)
    :child => family.add_birth_parent(relative, anchor)
    :sibling => family.join_siblings(anchor, relative)
    :twin => family.join_twins(anchor, relative, are_identical: false)
    :identical_twin => family.join_twins(anchor, relative, are_identical: true)
    :adopted_child => family.adopt(relative, anchor)
    :adoptive_parent => family.adopt(anchor, relative)
  }
}
