// Makes one person of two, for somebody who was entered twice. Nothing is guessed, so it's refused
// if the two disagree.
part merging_rules

import ./family {
  Couple, Family, Id, Person, Refusal, Sex, Twin, id_without, is_well_formed, keeps_twin_rules,
}
import ./marks { Marks, Status }

// Returns the id that somebody has after `gone` has been merged into `kept`.
pub fn id_after(id: Id, kept: Id, gone: Id) -> Id {
  id_without(if id == gone { kept } else { id }, gone)
}

// Returns the family in which `kept` has the links and marks of both. Like any Family, it's a draft
// that has yet to be checked.
pub fn merged(family: Family, kept: Id, gone: Id) -> Family {
  proved require is_well_formed(family)
  claim if succeeds { is_merge(family, result, kept, gone) }

  check_links_between(family, kept, gone)
  people = people_after(family.people, kept, gone)

  // The chart's own check would refuse these too, but in words that don't fit a merge.
  parents = people[id_after(kept, kept, gone)].birth_parents
  if parents.size > 2 { fail Refusal.merge_parents_first }
  if people.any(person => person.birth_parents.any(id => person.adoptive_parents.has(id))) {
    fail Refusal.born_and_adopted
  }

  var couples = couples_after(family.couples, kept, gone)
  if parents is [a, b] { couples.push_unique(Couple.of(a, b)) }
  Family { people, couples }
}

fn check_links_between(family: Family, a: Id, b: Id) {
  if a == b { fail Refusal.same_person }
  if family.are_partners(a, b) { fail Refusal.own_partner }
  if family.people[a].is_born_with(family.people[b]) { fail Refusal.own_twin }
  if family.descendants_of(a).has(b) or family.descendants_of(b).has(a) {
    fail Refusal.own_ancestor
  }
}

fn people_after(before: [Person], kept: Id, gone: Id) -> List<Person> {
  require kept != gone and kept < before.size and gone < before.size
  proved require every a in before {
    every b in before { keeps_twin_rules(a, b) }
  }

  claim if succeeds { result.size == before.size - 1 }
  claim if succeeds { has_same_people(before, result, kept, gone) }
  claim if succeeds { has_same_parents(before, result, kept, gone) }
  claim if succeeds { has_same_twins(before, result, kept, gone) }

  (first, second) = (before[kept], before[gone])
  one = combined(first, second)
  List.filled_by(before.size - 1, at => {
    id = if at < gone { at } else { at + 1 }
    person = if id == kept { one } else { before[id] }
    is_identical = person.is_identical_to(first) or person.is_identical_to(second)
    Person {
      ..person,
      sex: if is_identical { one.sex } else { person.sex },
      birth_parents: ids_after(person.birth_parents, kept, gone),
      adoptive_parents: ids_after(person.adoptive_parents, kept, gone),
      twin: relabeled(person.twin, first.twin, second.twin),
    }
  })
}

// A parent whom both have is named twice in the result.
fn combined(first: Person, second: Person) -> Person {
  Person {
    name: first.name,
    sex: combined_sex(first.sex, second.sex),
    birth_parents: first.birth_parents + second.birth_parents,
    adoptive_parents: first.adoptive_parents + second.adoptive_parents,
    twin: first.twin else second.twin,
    marks: combined_marks(first.marks, second.marks),
  }
}

fn combined_sex(first: Sex, second: Sex) -> Sex {
  if first is :unknown { return second }
  if second is not :unknown and second != first { fail Refusal.sexes_differ }
  first
}

fn combined_marks(first: Marks, second: Marks) -> Marks {
  if (first.status, second.status) is (:affected, :carrier) | (:carrier, :affected) {
    fail Refusal.statuses_differ
  }

  if first.age is not none and second.age is not none and first.age != second.age {
    fail Refusal.ages_differ
  }

  Marks {
    status: if first.status is :neither { second.status } else { first.status },
    is_deceased: first.is_deceased or second.is_deceased,
    is_proband: first.is_proband or second.is_proband,
    age: first.age else second.age,
  }
}

// If both of the merged people have twins, the labels of the one who goes give way to the other's.
fn relabeled(twin: Twin?, kept: Twin?, gone: Twin?) -> Twin? {
  (some(labels), some(to), some(from)) = (twin, kept, gone) else return twin
  Twin {
    birth: if labels.birth == from.birth { to.birth } else { labels.birth },
    egg: if labels.egg == from.egg { to.egg } else { labels.egg },
  }
}

// Names each person once.
fn ids_after(ids: [Id], kept: Id, gone: Id) -> List<Id> {
  require kept != gone
  claim every was in ids { result.has(id_after(was, kept, gone)) }
  claim every id in result {
    any was in ids { id == new_id(was, kept, gone) }
  }

  Set.of(ids.map(id => id_after(id, kept, gone))).keys()
}

// Names each couple once.
fn couples_after(couples: [Couple], kept: Id, gone: Id) -> List<Couple> {
  require kept != gone
  claim every was in couples {
    any now in result { is_couple_after(now, was, kept, gone) }
  }

  claim every now in result {
    any was in couples { is_couple_after(now, was, kept, gone) }
  }

  Set.of(couples.map(couple => {
    Couple.of(id_after(couple.first, kept, gone), id_after(couple.second, kept, gone))
  })).keys()
}
