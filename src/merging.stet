// Makes one person of two, for somebody who was entered twice. Nothing is guessed, so it's refused
// if the two disagree.
import ./family { Couple, Family, Id, Person, Refusal, Sex, Twin, id_without }
import ./marks { Marks }
import ./moving

// Returns the id that somebody has after `gone` has been merged into `kept`.
pub fn id_after(id: Id, kept: Id, gone: Id) -> Id {
  id_without(if id == gone { kept } else { id }, gone)
}

// Returns the family in which `kept` has the links and marks of both. Like any Family, it's a draft
// that has yet to be checked.
pub fn merged(family: Family, kept: Id, gone: Id) -> Family {
  check_links_between(family, kept, gone)

  (first, second) = (family.people[kept], family.people[gone])
  var people = copy family.people
  people[kept] = combined(first, second)
  sex = people[kept].sex
  _ = people.remove(gone)
  for edit person in people {
    if person.is_identical_to(first) or person.is_identical_to(second) { person.sex = sex }
    person.twin = relabeled(person.twin, first.twin, second.twin)
    person.birth_parents = ids_after(person.birth_parents, kept, gone)
    person.adoptive_parents = ids_after(person.adoptive_parents, kept, gone)
  }

  var couples = Set.of(family.couples.map(couple => {
    Couple.of(id_after(couple.first, kept, gone), id_after(couple.second, kept, gone))
  }))

  // The chart's own check would refuse these too, but in words that don't fit a merge.
  parents = people[id_after(kept, kept, gone)].birth_parents
  if parents.size > 2 { fail Refusal.merge_parents_first }
  if people.any(person => person.birth_parents.any(id => person.adoptive_parents.has(id))) {
    fail Refusal.born_and_adopted
  }

  if parents is [a, b] { _ = couples.add(Couple.of(a, b)) }
  Family { people, couples: couples.keys() }
}

fn check_links_between(family: Family, a: Id, b: Id) {
  if a == b { fail Refusal.same_person }
  if family.are_partners(a, b) { fail Refusal.own_partner }
  if family.people[a].is_born_with(family.people[b]) { fail Refusal.own_twin }
  if moving.descendants_of(family, a).has(b) or moving.descendants_of(family, b).has(a) {
    fail Refusal.own_ancestor
  }
}

// A parent whom both have is named twice in the result.
fn combined(first: Person, second: Person) -> Person {
  Person {
    name: first.name,
    sex: combined_sex(first.sex, second.sex),
    birth_parents: first.birth_parents + second.birth_parents,
    adoptive_parents: first.adoptive_parents + second.adoptive_parents,
    twin: first.twin else second.twin,
    marks: combined_marks(first.marks, second.marks),
  }
}

fn combined_sex(first: Sex, second: Sex) -> Sex {
  if first is :unknown { return second }
  if second is not :unknown and second != first { fail Refusal.sexes_differ }
  first
}

fn combined_marks(first: Marks, second: Marks) -> Marks {
  if (first.status, second.status) is (:affected, :carrier) | (:carrier, :affected) {
    fail Refusal.statuses_differ
  }

  if first.age is not none and second.age is not none and first.age != second.age {
    fail Refusal.ages_differ
  }

  Marks {
    status: if first.status is :neither { second.status } else { first.status },
    is_deceased: first.is_deceased or second.is_deceased,
    is_proband: first.is_proband or second.is_proband,
    age: first.age else second.age,
  }
}

// If both of the merged people have twins, the labels of the one who goes give way to the other's.
fn relabeled(twin: Twin?, kept: Twin?, gone: Twin?) -> Twin? {
  (some(labels), some(to), some(from)) = (twin, kept, gone) else return twin
  Twin {
    birth: if labels.birth == from.birth { to.birth } else { labels.birth },
    egg: if labels.egg == from.egg { to.egg } else { labels.egg },
  }
}

// Names each person once.
fn ids_after(ids: [Id], kept: Id, gone: Id) -> List<Id> {
  Set.of(ids.map(id => id_after(id, kept, gone))).keys()
}
