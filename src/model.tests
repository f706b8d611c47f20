// A family as a plain set of facts, and what each edit should do to them. It's written from
// README.md and NOTES.md, and calls none of the code that it checks.
import ./family { Family, Id, Relation, Sex }
import ./marks { Marks }

pub type Tie = born_to | adopted_by | partner | twin | identical

// It reads "a is born to b". A tie that's mutual is there both ways round.
pub type Fact = (Id, Tie, Id)

pub data Model { sexes: List<Sex>, marks: List<Marks>, facts: Set<Fact> = Set() }

pub data Refused {}

pub fn model_of(family: Family) -> Model {
  var model = Model {
    sexes: family.people.map(person => person.sex),
    marks: family.people.map(person => person.marks),
  }

  for couple in family.couples { model.tie_both_ways(couple.first, :partner, couple.second) }
  for a, person in family.people {
    for parent in person.birth_parents { _ = model.facts.add((a, :born_to, parent)) }
    for parent in person.adoptive_parents { _ = model.facts.add((a, :adopted_by, parent)) }
    for b, other in family.people {
      (some(mine), some(theirs)) = (person.twin, other.twin) else continue
      if mine.birth == theirs.birth { model.tie_both_ways(a, :twin, b) }
      if mine.egg == theirs.egg { model.tie_both_ways(a, :identical, b) }
    }
  }

  model
}

fn Model.tie_both_ways(edit self, a: Id, tie: Tie, b: Id) {
  if a != b { @facts.extend([(a, tie, b), (b, tie, a)]) }
}

fn Model.tied_to(self, a: Id, tie: Tie) -> List<Id> {
  @facts.filter_map(fact => if fact.0 == a and fact.1 == tie { fact.2 } else { none }).sorted()
}

fn Model.cut_ties(edit self, id: Id, tie: Tie) {
  @facts.retain(fact => fact.1 != tie or (fact.0 != id and fact.2 != id))
}

pub fn Model.add_person(edit self, sex: Sex) -> Id {
  @sexes.push(sex)
  @marks.push(Marks {})
  @sexes.size - 1
}

fn Model.give_birth_parent(edit self, child: Id, parent: Id) {
  for other in @tied_to(child, :born_to) { @tie_both_ways(other, :partner, parent) }
  _ = @facts.add((child, :born_to, parent))
}

pub fn Model.add_parents(edit self, child: Id) {
  for sex in [Sex.male, :female] {
    parents = @tied_to(child, :born_to)
    if parents.size < 2 and parents.all(parent => @sexes[parent] != sex) {
      @give_birth_parent(child, @add_person(sex))
    }
  }
}

fn Model.make_siblings(edit self, a: Id, b: Id) {
  for parent in @tied_to(b, :born_to) { @give_birth_parent(a, parent) }
  @add_parents(a)
  for parent in @tied_to(a, :born_to) { @give_birth_parent(b, parent) }
}

// Ties the two, and everybody who already has that tie to either of them.
fn Model.tie_groups(edit self, a: Id, tie: Tie, b: Id) {
  members = [a, b] + @tied_to(a, tie) + @tied_to(b, tie)
  for x in members {
    for y in members { @tie_both_ways(x, tie, y) }
  }
}

pub fn Model.join(edit self, relative: Id, relation: Relation, anchor: Id) {
  if relative == anchor { fail Refused {} }

  before = copy self
  match relation {
    :parent => @give_birth_parent(anchor, relative)
    :child => @give_birth_parent(relative, anchor)
    :partner => @tie_both_ways(relative, :partner, anchor)
    :adopted_child => _ = @facts.add((relative, :adopted_by, anchor))
    :adoptive_parent => _ = @facts.add((anchor, :adopted_by, relative))
    :sibling | :twin | :identical_twin => @make_siblings(anchor, relative)
  }

  if relation is :twin | :identical_twin { @tie_groups(relative, :twin, anchor) }
  if relation is :identical_twin { @tie_groups(relative, :identical, anchor) }
  if relation is :twin and @facts.has((relative, :identical, anchor)) {
    @cut_ties(relative, :identical)
  }

  if self == before { fail Refused {} }
}

// Of several links between the two, a parent's goes first, and a couple's last.
pub fn Model.unlink(edit self, a: Id, b: Id) {
  tie = Tie.all
      .filter(tie => @facts.has((a, tie, b)) or @facts.has((b, tie, a)))
      .min_by(tie => tie is :partner)
    else fail Refused {}
  if tie is :twin {
    @cut_ties(b, :twin)
    @cut_ties(b, :identical)
  } else {
    @facts.retain(fact => fact != (a, tie, b) and fact != (b, tie, a))
  }
}

pub fn Model.remove(edit self, id: Id) {
  for tie in Tie.all { @cut_ties(id, tie) }
  _ = @sexes.remove(id)
  _ = @marks.remove(id)
  @facts = Set.of(@facts.map(((a, tie, b)) => (renumbered(a, id), tie, renumbered(b, id))))
}

// Whatever was said of `gone` is said of `kept` instead.
pub fn Model.merge(edit self, kept: Id, gone: Id) {
  both = [kept, gone]
  sexes = both.map(id => @sexes[id]).filter(sex => sex is not :unknown)
  marks = both.map(id => @marks[id])
  statuses = marks.map(theirs => theirs.status).filter(status => status is not :neither)
  ages = marks.filter_map(theirs => theirs.age)
  if kept == gone or @facts.has((kept, :partner, gone)) or @facts.has((kept, :twin, gone)) {
    fail Refused {}
  }

  if sexes.first() != sexes.last() or statuses.first() != statuses.last() { fail Refused {} }
  if ages.first() != ages.last() { fail Refused {} }

  @marks[kept] = Marks {
    status: statuses.first() else :neither,
    is_deceased: marks.any(theirs => theirs.is_deceased),
    is_proband: marks.any(theirs => theirs.is_proband),
    age: ages.first(),
  }

  for (a, tie, b) in copy @facts {
    _ = @facts.add((if a == gone { kept } else { a }, tie, if b == gone { kept } else { b }))
  }

  for tie in [Tie.twin, :identical] { @tie_groups(kept, tie, kept) }
  for parent in @tied_to(kept, :born_to) { @give_birth_parent(kept, parent) }
  @set_sex(kept, sexes.first() else :unknown)
  @remove(gone)
}

fn renumbered(id: Id, removed: Id) -> Id {
  if id < removed { id } else { id - 1 }
}

pub fn Model.set_sex(edit self, id: Id, sex: Sex) {
  for changed in [id] + @tied_to(id, :identical) { @sexes[changed] = sex }
}

pub fn Model.set_marks(edit self, id: Id, marks: Marks) {
  for edit other in @marks { other.is_proband = other.is_proband and not marks.is_proband }
  @marks[id] = marks
}

pub fn Model.keeps_the_rules(self) -> Bool {
  @can_be_levelled() and @facts.all(((a, tie, b)) => {
    parents = @tied_to(a, :born_to)
    match tie {
      :born_to => parents.size <= 2 and parents.all(other => {
        other == b
          or (@facts.has((other, :partner, b))
            and (@sexes[other] != @sexes[b] or @sexes[b] is :unknown))
      })
      :adopted_by => not parents.has(b)
      :partner => true
      :twin => parents.size == 2 and parents == @tied_to(b, :born_to)
      :identical => @sexes[a] == @sexes[b]
    }
  })
}

// Pushes children below their parents, and twins level, which only goes on forever round a loop.
fn Model.can_be_levelled(self) -> Bool {
  var levels = List.filled(@sexes.size, 0)
  for _ in 0..=@sexes.size {
    before = copy levels
    for (a, tie, b) in @facts {
      if tie is :born_to | :adopted_by { levels[a] = max(levels[a], levels[b] + 1) }
      if tie is :twin { levels[a] = max(levels[a], levels[b]) }
    }

    if levels == before { return true }
  }

  false
}
