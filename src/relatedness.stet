// The expected share of inherited material between two people, as an exact fraction.
//
// It's the sum over every line of descent that they share, but there can be astronomically many of
// those, so it's worked out by the tabular method, which gives the same number.
part proofs/relatedness

import ./chart { Chart }
import ./family { Id }
import ./fraction { Exact, Fraction, half_of, in_units, is_same_number, sum_of, whole }

// The tabular method's definition:
//
// - With themselves or an identical twin, a person has 1, plus half of what their parents share.
// - With anyone else in their own or an earlier generation, a person has half of what each of their
//   birth parents has with that person. A parent who isn't on the chart has nothing.
pub spec fn defined_share(chart: Chart, a: Int, b: Int) -> Exact {
  decreases depth(chart, a) + depth(chart, b)
  claim 0 <= result.halvings <= depth(chart, a) + depth(chart, b) + 1

  people = chart.family.people
  if not (0 <= a < people.size and 0 <= b < people.size) { return whole(0) }

  if a == b or (people[a].twin is some(twin) and people[b].twin == twin) {
    parents = people[a].birth_parents
    if parents.size < 2 { return whole(1) }
    return sum_of(whole(1), half_of(defined_share(chart, parents[0], parents[1])))
  }

  (later, other) = if depth(chart, a) >= depth(chart, b) { (a, b) } else { (b, a) }
  parents = people[later].birth_parents
  first = if parents.size > 0 { defined_share(chart, parents[0], other) } else { whole(0) }
  second = if parents.size > 1 { defined_share(chart, parents[1], other) } else { whole(0) }
  half_of(sum_of(first, second))
}

// Says that the two are one person, or identical twins.
pub spec fn have_same_genes(chart: Chart, a: Int, b: Int) -> Bool {
  a == b
    or (chart.family.people.get(a)?.twin is some(twin) and chart.family.people.get(b)?.twin == twin)
}

pub spec fn depth(chart: Chart, id: Int) -> Int {
  if 0 <= id < chart.places.size { chart.places[id].generation } else { 0 }
}

pub fn share(chart: Chart, a: Id, b: Id) -> Fraction {
  require a < chart.places.size and b < chart.places.size
  claim result.exact() == defined_share(chart, a, b)

  var known = Map<(Id, Id), Fraction>()
  remembered_share(chart, a, b, edit known)
}

// Returns a's share with each of the others. Their ancestors overlap, so most of the work is
// shared.
pub fn shares_with(chart: Chart, a: Id, others: [Id]) -> List<Fraction> {
  claim result.size == others.size
  claim every at, b in others { result[at].exact() == defined_share(chart, a, b) }

  var known = Map<(Id, Id), Fraction>(), shares = List<Fraction>()
  for b in others { shares.push(remembered_share(chart, a, b, edit known)) }
  shares
}

spec fn are_right(chart: Chart, known: Map<(Id, Id), Fraction>) -> Bool {
  every pair, value in known { value.exact() == defined_share(chart, pair.0, pair.1) }
}

fn remembered_share(chart: Chart, a: Id, b: Id, edit known: Map<(Id, Id), Fraction>) -> Fraction {
  require a < chart.places.size and b < chart.places.size
  proved require are_right(chart, known)
  claim result.exact() == defined_share(chart, a, b)
  claim are_right(chart, known)

  if known.get((a, b)) is some(found) { return found }

  people = chart.family.people
  var value = Fraction.of(1)
  if a == b or people[a].is_identical_to(people[b]) {
    parents = people[a].birth_parents
    if parents.size >= 2 {
      value = value.add(remembered_share(chart, parents[0], parents[1], edit known).half())
    }
  } else {
    (later, other) = chart.later_first(a, b)
    parents = people[later].birth_parents
    var first = Fraction.of(0), second = Fraction.of(0)
    if parents.size > 0 {
      first = remembered_share(chart, parents[0], other, edit known)
    }

    if parents.size > 1 {
      second = remembered_share(chart, parents[1], other, edit known)
    }

    value = first.add(second).half()
  }

  known[(a, b)] = value
  value
}

// Says that `ancestor` is the person, or is reached from them by birth links alone.
pub spec fn is_born_of(chart: Chart, id: Int, ancestor: Int) -> Bool {
  decreases depth(chart, id)

  if not 0 <= id < chart.places.size { return false }
  parents = chart.family.people[id].birth_parents
  id == ancestor
    or (parents.size > 0 and is_born_of(chart, parents[0], ancestor))
    or (parents.size > 1 and is_born_of(chart, parents[1], ancestor))
}

// No adoption and no marriage can give two people a share. That takes a common ancestor by birth,
// or ancestors who are identical twins.
pub proof fn only_birth_gives_a_share(chart: Chart, a: Id, b: Id) {
  require every x in 0..chart.places.size {
    every y in 0..chart.places.size {
      if is_born_of(chart, a, x) and is_born_of(chart, b, y) {
        x != y and not chart.family.people[x].is_identical_to(chart.family.people[y])
      }
    }
  }

  claim defined_share(chart, a, b).numerator == 0
  decreases depth(chart, a) + depth(chart, b)

  if a < chart.places.size and b < chart.places.size {
    prove is_born_of(chart, a, a) and is_born_of(chart, b, b)
    (later, other) = chart.later_first(a, b)
    parents = chart.family.people[later].birth_parents
    if parents.size > 0 { only_birth_gives_a_share(chart, parents[0], other) }
    if parents.size > 1 { only_birth_gives_a_share(chart, parents[1], other) }
  }
}

// The definition takes the first person's parents when the two are level, but that doesn't matter.
pub proof fn either_may_be_selected_first(chart: Chart, a: Id, b: Id) {
  require a < chart.places.size and b < chart.places.size
  claim is_same_number(defined_share(chart, a, b), defined_share(chart, b, a))

  scale = depth(chart, a) + depth(chart, b) + 1
  units_are_mutual(chart, a, b, scale)
  fraction.any_scale_compares(defined_share(chart, a, b), defined_share(chart, b, a), scale)
}

// Says that everybody on the first chart has the same birth parents and twins on the second. That
// may have other generations, adoptions and couples, and more people.
pub spec fn keeps_births(before: Chart, after: Chart) -> Bool {
  before.places.size <= after.places.size and every id in 0..before.places.size {
    after.family.people[id].birth_parents == before.family.people[id].birth_parents
      and after.family.people[id].twin == before.family.people[id].twin
  }
}

// Says that any two people on the first chart have the same share on the second.
pub spec fn keeps_shares(before: Chart, after: Chart) -> Bool {
  every a in 0..before.places.size {
    every b in 0..before.places.size {
      is_same_number(defined_share(before, a, b), defined_share(after, a, b))
    }
  }
}

// The definition reads generations, which moves and adoptions can change, but only to choose the
// order of its work.
pub proof fn shares_follow_from_births(before: Chart, after: Chart) {
  claim if keeps_births(before, after) { keeps_shares(before, after) }

  if keeps_births(before, after) {
    prove every a in 0..before.places.size {
      every b in 0..before.places.size {
        is_same_number(defined_share(before, a, b), defined_share(after, a, b))
      }
    } by {
      scale = depth(before, a) + depth(before, b) + depth(after, a) + depth(after, b) + 1
      units_are_kept(before, after, a, b, scale)
      fraction.any_scale_compares(defined_share(before, a, b), defined_share(after, a, b), scale)
    }
  }
}
