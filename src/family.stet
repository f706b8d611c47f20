// The people of a family and the links between them. This module knows nothing about where they're
// drawn.
//
// A Family is a draft. Its edits don't judge the result, so call `check` after them.
import ./marks { Marks }
import ./names

// A person's position in `Family.people`.
pub type Id = Size

pub table Sex | symbol: Str {
  female      | "○"
  male        | "□"
  unknown     | "◇"
}

pub type Name = Text
  where not it.is_blank() and it.chars.all(c => not c.is_unsafe_to_print()),
    "can't be blank or hold control characters"

// Twins have the same `birth`, and identical twins the same `egg` too. Both are just labels, and no
// egg belongs to two births.
pub data Twin { birth: Int, egg: Int }

pub data Person {
  name: Name,
  sex: Sex,
  birth_parents: List<Id> = [],
  adoptive_parents: List<Id> = [],
  twin: Twin? = none,
  marks: Marks = Marks {},
}

pub data Couple { first: Id, second: Id } where first < second

// A child's two birth parents are always among the `couples`.
pub data Family { people: List<Person> = [], couples: List<Couple> = [] }

// What one person is to another, and how many generations lower that puts them.
pub table Relation | label: Str        | descent: Int {
  parent           | "parent"          | -1
  partner          | "partner"         | 0
  child            | "child"           | 1
  sibling          | "sibling"         | 0
  twin             | "twin"            | 0
  identical_twin   | "identical twin"  | 0
  adopted_child    | "adopted child"   | 1
  adoptive_parent  | "adoptive parent" | -1
}

// Why a change can't be made, or a saved family can't be used.
pub table Refusal        | message: Str {
  own_ancestor           | "Nobody can be their own ancestor."
  twins_not_level        | "Twins have to be in the same generation."
  misplaced              | "Everybody needs a place of their own, below their parents."
  off_the_edge           | "That's beyond the edge of the chart."
  bad_name               | "A name can't be blank or hold control characters."
  bad_age                | "An age is a whole number from 0 to 130."
  which_partner          | "There's more than one partner. Select the other parent with Space first."
  no_such_person         | "A link names somebody who isn't on the chart."
  same_person            | "That takes two different people."
  already_joined         | "They're already joined in that way."
  not_joined             | "No link joins those two directly."
  repeated_parent        | "That person is already a parent of this child."
  too_many_parents       | "Nobody has more than two birth parents."
  same_sex_parents       | "Two birth parents can't be of the same sex."
  parents_not_joined     | "Two birth parents stay joined while they have a child."
  twins_need_parents     | "Twins need the same two birth parents. Unlink the twins first."
  identical_not_twins    | "Identical twins belong to the same birth."
  identical_sexes_differ | "Identical twins are of the same sex."
  two_probands           | "A chart has at most one proband."
  own_partner            | "They're each other's partner, so they can't be the same person."
  own_twin               | "They're each other's twin. If they're one person, unlink them first (j, then x)."
  sexes_differ           | "One is male and the other female, so they can't be the same person."
  statuses_differ        | "One is affected and the other a carrier, so they can't be the same person."
  ages_differ            | "They have different ages, so they can't be the same person."
  merge_parents_first    | "That would make more than two birth parents. Merge the parents first."
  born_and_adopted       | "Somebody would be both born to and adopted by the same person."
}

pub fn Couple.of(a: Id, b: Id) -> Couple { Couple { first: min(a, b), second: max(a, b) } }

// Birth parents first, and then adoptive ones.
pub fn Person.parents(self) -> List<Id> { @birth_parents + @adoptive_parents }

// The parents whom the person is drawn below: their birth parents, or else their adoptive ones.
pub fn Person.main_parents(self) -> [Id] {
  if @birth_parents.is_empty() { @adoptive_parents } else { @birth_parents }
}

pub fn Person.has_parent(self, id: Id) -> Bool {
  @birth_parents.has(id) or @adoptive_parents.has(id)
}

pub fn Person.shares_a_parent_with(self, other: Person) -> Bool {
  @parents().any(parent => other.has_parent(parent))
}

pub fn Person.is_born_with(self, other: Person) -> Bool {
  @twin is some(mine) and other.twin is some(theirs) and mine.birth == theirs.birth
}

pub fn Person.is_identical_to(self, other: Person) -> Bool {
  @twin is not none and @twin == other.twin
}

pub fn Family.are_partners(self, a: Id, b: Id) -> Bool { a != b and @couples.has(Couple.of(a, b)) }

pub fn Family.proband(self) -> Id? { @people.find_where(person => person.marks.is_proband) }

pub fn Family.partners_of(self, id: Id) -> List<Id> {
  @couples.filter_map(couple => {
    if couple.first == id {
      couple.second
    } else if couple.second == id {
      couple.first
    } else {
      none
    }
  })
}

// Returns each person's children, by birth or by adoption.
pub fn Family.children(self) -> List<List<Id>> {
  var children = List.filled(@people.size, List<Id>())
  for id, person in @people {
    for parent in person.parents() { children[parent].push(id) }
  }

  children
}

// Returns each person's children, partners and parents.
pub fn Family.neighbors(self) -> List<List<Id>> {
  var neighbors = @children()
  for couple in @couples {
    neighbors[couple.first].push(couple.second)
    neighbors[couple.second].push(couple.first)
  }

  for id, person in @people { neighbors[id].append(person.parents()) }
  neighbors
}

// Returns the person, and their descendants by birth or adoption.
pub fn Family.descendants_of(self, id: Id) -> Set<Id> { reached_from([id], @children()) }

// Returns these people, and everybody whom any chain of links joins to one of them.
pub fn Family.relatives_of(self, ids: [Id]) -> Set<Id> { reached_from(ids, @neighbors()) }

fn reached_from(starts: [Id], next: [List<Id>]) -> Set<Id> {
  var reached = Set<Id>(), waiting = copy starts
  while waiting.pop() is some(id) {
    if reached.add(id) { waiting.extend(next[id]) }
  }

  reached
}

// A person counts as one of their own ancestors here.
pub fn Family.have_common_birth_ancestor(self, a: Id, b: Id) -> Bool {
  (above_a, above_b) = (@birth_ancestry(a), @birth_ancestry(b))
  for id, is_above in above_a {
    if is_above and above_b[id] { return true }
  }

  false
}

// Flags the person and each of their ancestors by birth.
fn Family.birth_ancestry(self, id: Id) -> List<Bool> {
  var is_reached = List.filled(@people.size, false), waiting: List<Id> = [id]
  while waiting.pop() is some(next) {
    if not is_reached[next] { waiting.extend(@people[next].birth_parents) }
    is_reached[next] = true
  }

  is_reached
}

// Returns the person and their twins, if they have any.
pub fn Family.born_with(self, id: Id) -> List<Id> {
  if @people[id].twin is none { return [id] }
  @ids_where(other => other.is_born_with(@people[id]))
}

pub fn Family.ids(self) -> List<Id> { List.filled_by(@people.size, id => Id(id)) }

pub fn Family.ids_where(self, is_wanted: fn(Person) -> Bool) -> List<Id> {
  claim result.all_distinct(id => id)
  claim every id: Id {
    result.has(id) == (id < @people.size and is_wanted(@people[id]))
  }

  var ids = List<Id>()
  for id, person in @people {
    if is_wanted(person) { ids.push(id) }
  }

  ids
}

// The rules that a family's links and marks keep, wherever its people are drawn.
pub spec fn is_well_formed(family: Family) -> Bool {
  family.couples.all_distinct(couple => couple)
    and every couple in family.couples { couple.second < family.people.size }
    and has_one_proband_at_most(family)
    and every person in family.people {
      has_valid_parents(family, person)
        and every other in family.people { keeps_twin_rules(person, other) }
    }
}

pub spec fn has_one_proband_at_most(family: Family) -> Bool {
  every a, first in family.people {
    every b, second in family.people {
      if first.marks.is_proband and second.marks.is_proband { a == b }
    }
  }
}

// Each parent is on the chart, and is named once. At most two are birth parents, and two have to be
// a couple who aren't both male or both female.
pub spec fn has_valid_parents(family: Family, person: Person) -> Bool {
  parents = person.birth_parents + person.adoptive_parents
  if any parent in parents { parent >= family.people.size } { return false }
  if not parents.all_distinct(parent => parent) { return false }

  [a, b] = person.birth_parents else return person.birth_parents.size < 2
  sexes = (family.people[a].sex, family.people[b].sex)
  sexes is not (:male, :male) | (:female, :female)
    and any couple in family.couples { couple.first == min(a, b) and couple.second == max(a, b) }
}

// Twins have the same two birth parents. Identical ones are of the same birth and the same sex.
pub spec fn keeps_twin_rules(a: Person, b: Person) -> Bool {
  (some(first), some(second)) = (a.twin, b.twin) else return true
  if first.egg == second.egg and (first.birth != second.birth or a.sex != b.sex) { return false }

  first.birth != second.birth or are_same_two(a.birth_parents, b.birth_parents)
}

pub spec fn are_same_two(xs: [Id], ys: [Id]) -> Bool {
  xs.size == 2
    and ys.size == 2
    and ((xs[0] == ys[0] and xs[1] == ys[1]) or (xs[0] == ys[1] and xs[1] == ys[0]))
}

// Fails if the links or the marks make no sense. A loop of ancestors isn't found here, but when the
// family is sorted into generations.
pub fn Family.check(self) {
  claim succeeds == is_well_formed(self)

  couples = Set.of(@couples)
  if couples.size != @couples.size { fail Refusal.already_joined }
  if @couples.any(couple => couple.second >= @people.size) { fail Refusal.no_such_person }
  @check_probands()

  for id, person in @people {
    parents = person.parents()
    if parents.any(parent => parent >= @people.size) { fail Refusal.no_such_person }
    if Set.of(parents).size != parents.size { fail Refusal.repeated_parent }
    if person.birth_parents.size > 2 { fail Refusal.too_many_parents }
    if person.birth_parents is [a, b] {
      if not @can_have_child(a, b) { fail Refusal.same_sex_parents }
      if not couples.has(Couple.of(a, b)) { fail Refusal.parents_not_joined }
    }

    if person.twin is some(twin) { @check_twins_of(id, twin) }
  }
}

fn Family.check_probands(self) {
  claim succeeds == has_one_proband_at_most(self)

  if @proband() != @people.find_last_where(person => person.marks.is_proband) {
    fail Refusal.two_probands
  }
}

pub fn Family.can_have_child(self, a: Id, b: Id) -> Bool {
  @people[a].sex is :unknown or @people[a].sex != @people[b].sex
}

// A parent who isn't on the chart counts as a stranger to everyone, so twins who lacked one would
// come out as half siblings.
fn Family.check_twins_of(self, id: Id, labels: Twin) {
  require id < @people.size and @people[id].twin == labels
  claim succeeds == every other in @people { keeps_twin_rules(@people[id], other) }

  if @people.any(other => other.twin is some(twin) and twin.egg == labels.egg and twin != labels) {
    fail Refusal.identical_not_twins
  }

  person = @people[id]
  if person.birth_parents.size != 2 { fail Refusal.twins_need_parents }
  twins = @born_with(id)
  for at, twin in twins {
    invariant every done in twins[..at] { keeps_twin_rules(person, @people[done]) }

    other = @people[twin]
    if other.birth_parents.sorted() != person.birth_parents.sorted() {
      fail Refusal.twins_need_parents
    }

    if other.is_identical_to(person) and other.sex != person.sex {
      fail Refusal.identical_sexes_differ
    }
  }

  prove every other in 0..@people.size { twins.has(other) == @people[other].is_born_with(person) }
}

// Says that everybody is still there, with their name, sex, marks, parents and partners.
pub spec fn keeps_parents_and_partners(before: Family, after: Family) -> Bool {
  before.people.size <= after.people.size
    and before.couples.is_prefix_of(after.couples)
    and every id, person in before.people {
      now = after.people[id]
      now.name == person.name
        and now.sex == person.sex
        and now.marks == person.marks
        and person.birth_parents.is_prefix_of(now.birth_parents)
        and person.adoptive_parents.is_prefix_of(now.adoptive_parents)
    }
}

// Says that the same people are there, with the same marks.
pub spec fn keeps_marks(before: Family, after: Family) -> Bool {
  after.people.size == before.people.size
    and every id, person in before.people { after.people[id].marks == person.marks }
}

// Says that any two who were twins still are.
pub spec fn keeps_twins(before: Family, after: Family) -> Bool {
  before.people.size <= after.people.size and every a, first in before.people {
    every b, second in before.people {
      if first.is_born_with(second) { after.people[a].is_born_with(after.people[b]) }
    }
  }
}

pub spec fn keeps_links(before: Family, after: Family) -> Bool {
  keeps_parents_and_partners(before, after) and keeps_twins(before, after)
}

// Says that b has each of a's birth parents, and that there are at least two of them.
pub spec fn has_parents_of(family: Family, b: Id, a: Id) -> Bool {
  (some(first), some(second)) = (family.people.get(a), family.people.get(b)) else return false
  first.birth_parents.size >= 2
    and every parent in first.birth_parents { second.birth_parents.has(parent) }
}

// Adds a person with an invented name and no relatives.
pub fn Family.add_person(edit self, sex: Sex) -> Id {
  // allow(slow-guard): an invented name has only a few letters to check.
  @people.push(Person { name: names.unused_name(@people, sex), sex })
  @people.size - 1
}

pub fn Family.join_partners(edit self, a: Id, b: Id) {
  if a == b { fail Refusal.same_person }
  @couples.push(Couple.of(a, b))
}

// A second birth parent becomes the partner of the first.
pub fn Family.add_birth_parent(edit self, child: Id, parent: Id) {
  edit parents = @people[child].birth_parents
  parents.push(parent)
  if parents is [a, b] and a != b { @couples.push_unique(Couple.of(a, b)) }
}

pub fn Family.adopt(edit self, child: Id, parent: Id) {
  @people[child].adoptive_parents.push(parent)
}

// Adds people to stand for whichever of the child's birth parents are missing.
pub fn Family.complete_parents(edit self, child: Id) {
  claim keeps_links(old self, self) and @people[child].birth_parents.size >= 2

  while @people[child].birth_parents.size < 2 {
    invariant keeps_links(old self, self)

    has_father = @people[child].birth_parents.any(parent => @people[parent].sex is :male)
    parent = @add_person(if has_father { :female } else { :male })
    @add_birth_parent(child, parent)
  }
}

// Gives both people the same two birth parents.
pub fn Family.join_siblings(edit self, a: Id, b: Id) {
  claim keeps_links(old self, self)
  claim if succeeds { a != b and has_parents_of(self, b, a) }

  if a == b { fail Refusal.same_person }
  @share_birth_parents(b, a)
  @complete_parents(a)
  @share_birth_parents(a, b)
}

fn Family.share_birth_parents(edit self, from: Id, to: Id) {
  require from != to
  claim keeps_links(old self, self) and @people[from] == (old @people)[from]
  claim every parent in @people[from].birth_parents { @people[to].birth_parents.has(parent) }

  parents = copy @people[from].birth_parents
  for at, parent in parents {
    invariant keeps_links(old self, self) and @people[from] == (old @people)[from]
    invariant every done in parents[..at] { @people[to].birth_parents.has(done) }

    if not @people[to].birth_parents.has(parent) { @add_birth_parent(to, parent) }
  }
}

// Any twins that either already has become part of the same birth.
pub fn Family.join_twins(edit self, a: Id, b: Id, are_identical: Bool) {
  claim keeps_links(old self, self)
  claim if succeeds { @people[a].is_born_with(@people[b]) }
  claim if succeeds and are_identical { @people[a].is_identical_to(@people[b]) }

  @join_siblings(a, b)
  if not are_identical and @people[a].is_identical_to(@people[b]) { @people[b].twin = none }

  kept = @label_as_twin(a)
  merged = @label_as_twin(b)
  for edit person in @people {
    if person.twin is some(twin) and twin.birth == merged.birth {
      egg = if are_identical and twin.egg == merged.egg { kept.egg } else { twin.egg }
      person.twin = Twin { birth: kept.birth, egg }
    }
  }
}

// Returns the person's labels, after giving them unused ones if they had none.
fn Family.label_as_twin(edit self, id: Id) -> Twin {
  if @people[id].twin is some(twin) { return twin }

  used = Set.of(@people.filter_map(person => person.twin).flat_map(twin => [twin.birth, twin.egg]))
  var label = 1
  while used.has(label) { label += 1 }

  twin = Twin { birth: label, egg: label }
  @people[id].twin = twin
  twin
}

// Identical twins change together.
pub fn Family.set_sex(edit self, id: Id, sex: Sex) {
  for twin in @born_with(id) {
    if twin == id or @people[twin].is_identical_to(@people[id]) { @people[twin].sex = sex }
  }
}

// A new proband takes that from the previous one.
pub fn Family.set_marks(edit self, id: Id, marks: Marks) {
  if marks.is_proband and @proband() is some(previous) {
    @people[previous].marks.is_proband = false
  }

  @people[id].marks = marks
}

// Removes one link between the two. Twins stay siblings, and it's `b` who leaves a set of triplets.
pub fn Family.unlink(edit self, a: Id, b: Id) {
  if a == b { fail Refusal.same_person }

  if @people[a].has_parent(b) {
    @people[a].forget_parent(b)
  } else if @people[b].has_parent(a) {
    @people[b].forget_parent(a)
  } else if @people[a].is_born_with(@people[b]) {
    @separate_from_twins(b)
  } else if @are_partners(a, b) {
    @couples.retain(couple => couple != Couple.of(a, b))
  } else {
    fail Refusal.not_joined
  }
}

fn Person.forget_parent(edit self, id: Id) {
  @birth_parents.retain(parent => parent != id)
  @adoptive_parents.retain(parent => parent != id)
}

fn Family.separate_from_twins(edit self, id: Id) {
  others = @born_with(id).filter(other => other != id)
  @people[id].twin = none
  if others is [last] { @people[last].twin = none }
}

// Removes a person and their links. Each later person's id goes down by one.
pub fn Family.remove(edit self, id: Id) {
  @separate_from_twins(id)
  _ = @people.remove(id)
  for edit person in @people {
    person.forget_parent(id)
    for edit parent in person.birth_parents { parent = id_without(parent, id) }
    for edit parent in person.adoptive_parents { parent = id_without(parent, id) }
  }

  @couples.retain(couple => couple.first != id and couple.second != id)
  for edit couple in @couples {
    couple = Couple.of(id_without(couple.first, id), id_without(couple.second, id))
  }
}

// Returns the id that somebody has once `removed` is gone.
pub fn id_without(id: Id, removed: Id) -> Id {
  if id > removed { id - 1 } else { id }
}
