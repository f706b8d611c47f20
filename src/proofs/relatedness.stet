// Why the share doesn't depend on whose parents the definition takes first.
part of relatedness

pub spec fn units(chart: Chart, a: Int, b: Int, scale: Int) -> Int {
  in_units(defined_share(chart, a, b), scale)
}

// Says that both are on the chart, and that their share is a whole number at this scale.
pub spec fn fits(chart: Chart, a: Int, b: Int, scale: Int) -> Bool {
  0 <= a < chart.places.size
    and 0 <= b < chart.places.size
    and depth(chart, a) + depth(chart, b) < scale
}

// One of the two birth parents, or -1 if that one isn't on the chart.
pub spec fn parent(chart: Chart, id: Int, side: Int) -> Int {
  person = chart.family.people.get(id) else return -1
  if 0 <= side < person.birth_parents.size { person.birth_parents[side] } else { -1 }
}

// Adds up what each of a's birth parents shares with b.
pub spec fn parents_units(chart: Chart, a: Int, b: Int, scale: Int) -> Int {
  units(chart, parent(chart, a, 0), b, scale) + units(chart, parent(chart, a, 1), b, scale)
}

proof fn same_genes_are_level(chart: Chart, a: Int, b: Int) {
  require have_same_genes(chart, a, b)
  claim depth(chart, a) == depth(chart, b)
  claim (parent(chart, a, 0) == parent(chart, b, 0) and parent(chart, a, 1) == parent(chart, b, 1))
    or (parent(chart, a, 0) == parent(chart, b, 1) and parent(chart, a, 1) == parent(chart, b, 0))
}

pub proof fn missing_parents_share_nothing(chart: Chart, id: Int, scale: Int) {
  claim units(chart, -1, id, scale) == 0 and units(chart, id, -1, scale) == 0
}

// The definition's first case, in whole numbers.
proof fn units_of_same_genes(chart: Chart, a: Int, b: Int, scale: Int) {
  require fits(chart, a, b, scale) and have_same_genes(chart, a, b)
  claim 2 * units(chart, a, b, scale)
    == 2 * in_units(whole(1), scale) + units(chart, parent(chart, a, 0), parent(chart, a, 1), scale)

  if parent(chart, a, 1) >= 0 {
    between = defined_share(chart, parent(chart, a, 0), parent(chart, a, 1))
    fraction.units_add(whole(1), half_of(between), scale)
  }
}

// Its second case.
pub proof fn units_of_later(chart: Chart, a: Int, b: Int, scale: Int) {
  require fits(chart, a, b, scale) and not have_same_genes(chart, a, b)
  require depth(chart, a) >= depth(chart, b)
  claim 2 * units(chart, a, b, scale) == parents_units(chart, a, b, scale)
  claim if depth(chart, a) > depth(chart, b) {
    units(chart, b, a, scale) == units(chart, a, b, scale)
  }

  first = defined_share(chart, parent(chart, a, 0), b)
  second = defined_share(chart, parent(chart, a, 1), b)
  fraction.units_add(first, second, scale)
}

pub proof fn units_are_mutual(chart: Chart, a: Int, b: Int, scale: Int) {
  require a == -1 or b == -1 or fits(chart, a, b, scale)
  claim units(chart, a, b, scale) == units(chart, b, a, scale)
  decreases if a == -1 or b == -1 { 0 } else { depth(chart, a) + depth(chart, b) + 1 }

  (a0, a1, b0, b1) =
    (parent(chart, a, 0), parent(chart, a, 1), parent(chart, b, 0), parent(chart, b, 1))
  if a >= 0 and b >= 0 and have_same_genes(chart, a, b) {
    same_genes_are_level(chart, a, b)
    units_of_same_genes(chart, a, b, scale)
    units_of_same_genes(chart, b, a, scale)
    units_are_mutual(chart, a0, a1, scale)
  } else if a >= 0 and b >= 0 and depth(chart, a) == depth(chart, b) {
    // Either way round, two steps lead to the same four pairs of parents.
    units_of_later(chart, a, b, scale)
    units_of_later(chart, b, a, scale)
    units_of_earlier(chart, a0, b, scale)
    units_of_earlier(chart, a1, b, scale)
    units_of_earlier(chart, b0, a, scale)
    units_of_earlier(chart, b1, a, scale)
    units_are_mutual(chart, a0, b0, scale)
    units_are_mutual(chart, a0, b1, scale)
    units_are_mutual(chart, a1, b0, scale)
    units_are_mutual(chart, a1, b1, scale)
  }
}

// The second case again, for an `a` who is above b or is missing.
proof fn units_of_earlier(chart: Chart, a: Int, b: Int, scale: Int) {
  require a == -1 or (fits(chart, a, b, scale) and depth(chart, a) < depth(chart, b))
  claim 2 * units(chart, a, b, scale) == parents_units(chart, b, a, scale)

  if a >= 0 { units_of_later(chart, b, a, scale) }
}

// On `after`, the second case also holds for whoever is the later on `before`, since that one can't
// be an ancestor of the other.
proof fn units_in_other_order(before: Chart, after: Chart, a: Int, b: Int, scale: Int) {
  require keeps_births(before, after) and 0 <= a < before.places.size and b < before.places.size
  require b == -1
    or (fits(after, a, b, scale)
      and not have_same_genes(before, a, b)
      and depth(before, a) >= depth(before, b))
  claim 2 * units(after, a, b, scale) == parents_units(after, a, b, scale)
  decreases if b == -1 { 0 } else { depth(after, b) + 1 }

  (a0, a1) = (parent(after, a, 0), parent(after, a, 1))
  (b0, b1) = (parent(after, b, 0), parent(after, b, 1))
  if b >= 0 and depth(after, a) >= depth(after, b) {
    units_of_later(after, a, b, scale)
  } else if b >= 0 {
    // Here the definition takes b's parents first, and two steps lead to the same four pairs.
    units_of_earlier(after, a, b, scale)
    units_of_earlier(after, a0, b, scale)
    units_of_earlier(after, a1, b, scale)
    units_in_other_order(before, after, a, b0, scale)
    units_in_other_order(before, after, a, b1, scale)
    units_are_mutual(after, a, b0, scale)
    units_are_mutual(after, a, b1, scale)
    units_are_mutual(after, a0, b0, scale)
    units_are_mutual(after, a0, b1, scale)
    units_are_mutual(after, a1, b0, scale)
    units_are_mutual(after, a1, b1, scale)
  }
}

proof fn units_are_kept(before: Chart, after: Chart, a: Int, b: Int, scale: Int) {
  require keeps_births(before, after)
  require a == -1 or b == -1 or (fits(before, a, b, scale) and fits(after, a, b, scale))
  claim units(before, a, b, scale) == units(after, a, b, scale)
  decreases if a == -1 or b == -1 { 0 } else { depth(before, a) + depth(before, b) + 1 }

  if a >= 0 and b >= 0 {
    (later, other) = if depth(before, a) >= depth(before, b) { (a, b) } else { (b, a) }
    (first, second) = (parent(before, later, 0), parent(before, later, 1))
    prove first == parent(after, later, 0) and second == parent(after, later, 1)
    units_are_mutual(before, a, b, scale)
    if have_same_genes(before, later, other) {
      units_of_same_genes(before, later, other, scale)
      units_of_same_genes(after, later, other, scale)
      units_are_kept(before, after, first, second, scale)
    } else {
      units_of_later(before, later, other, scale)
      units_in_other_order(before, after, later, other, scale)
      units_are_kept(before, after, first, other, scale)
      units_are_kept(before, after, second, other, scale)
    }
  }
}
