// What a merge has to do, for the claims. None of this is built.
part of merging

// Where somebody is in the list of people after the merge.
pub spec fn new_id(id: Int, kept: Int, gone: Int) -> Int {
  survivor = if id == gone { kept } else { id }
  if survivor < gone { survivor } else { survivor - 1 }
}

// Says that `after` is `before` with `gone` merged into `kept`.
pub spec fn is_merge(before: Family, after: Family, kept: Id, gone: Id) -> Bool {
  after.people.size == before.people.size - 1
    and kept != gone
    and kept < before.people.size
    and gone < before.people.size
    and has_same_people(before.people, after.people, kept, gone)
    and has_same_parents(before.people, after.people, kept, gone)
    and has_same_twins(before.people, after.people, kept, gone)
    and has_same_couples(before, after, kept, gone)
}

// The one who stays has their own name, any sex that was known and the marks of both. Everybody
// else keeps all three, except that an identical twin of either has the merged person's sex.
pub spec fn has_same_people(before: [Person], after: [Person], kept: Id, gone: Id) -> Bool {
  (some(first), some(second)) = (before.get(kept), before.get(gone)) else return false
  one = after.get(new_id(kept, kept, gone)) else return false
  one.name == first.name
    and is_both(one.sex, first.sex, second.sex, Sex.unknown)
    and has_marks_of_both(one.marks, first.marks, second.marks)
    and every id, person in before {
      if id != kept and id != gone {
        is_identical = person.is_identical_to(first) or person.is_identical_to(second)
        after.get(new_id(id, kept, gone)) is some(now)
          and now.name == person.name
          and now.marks == person.marks
          and now.sex == if is_identical { one.sex } else { person.sex }
      }
    }
}

pub spec fn has_marks_of_both(marks: Marks, a: Marks, b: Marks) -> Bool {
  is_both(marks.status, a.status, b.status, Status.neither)
    and is_both(marks.age, a.age, b.age, none)
    and is_both(marks.is_deceased, a.is_deceased, b.is_deceased, false)
    and is_both(marks.is_proband, a.is_proband, b.is_proband, false)
}

// Says that `value` comes from one of the two, and agrees with each that isn't blank.
pub spec fn is_both<T: Exact + Equal>(value: T, a: T, b: T, blank: T) -> Bool {
  (value == a or value == b) and (a == blank or a == value) and (b == blank or b == value)
}

// Everybody has just the parents that they had, of each kind, and the merged person those of both.
pub spec fn has_same_parents(before: [Person], after: [Person], kept: Id, gone: Id) -> Bool {
  every id, person in before {
    other = if id == kept { gone } else if id == gone { kept } else { id }
    (before.get(other), after.get(new_id(id, kept, gone))) is (some(also), some(now))
      and are_renumbered(now.birth_parents, person.birth_parents, also.birth_parents, kept, gone)
      and are_renumbered(
        now.adoptive_parents, person.adoptive_parents, also.adoptive_parents, kept, gone,
      )
  }
}

// Says that `now` names everybody in either list, and nobody else.
pub spec fn are_renumbered(now: [Id], xs: [Id], ys: [Id], kept: Id, gone: Id) -> Bool {
  every was in xs {
    any id in now { id == new_id(was, kept, gone) }
  }
    and every was in ys {
      any id in now { id == new_id(was, kept, gone) }
    }
    and every id in now {
      any was in xs { id == new_id(was, kept, gone) }
        or any was in ys { id == new_id(was, kept, gone) }
    }
}

// Two people are twins just if they were, or each was a twin of one of the merged two. The same
// goes for identical twins.
pub spec fn has_same_twins(before: [Person], after: [Person], kept: Id, gone: Id) -> Bool {
  (some(first), some(second)) = (before.get(kept), before.get(gone)) else return false
  every a, x in before {
    every b, y in before {
      (is_a_merged, is_b_merged) = (a == kept or a == gone, b == kept or b == gone)
      if not (is_a_merged and is_b_merged) {
        (after.get(new_id(a, kept, gone)), after.get(new_id(b, kept, gone)))
            is (some(new_x), some(new_y))
          and new_x.is_born_with(new_y)
            == (x.is_born_with(y)
              or ((is_a_merged or x.is_born_with(first) or x.is_born_with(second))
                and (is_b_merged or y.is_born_with(first) or y.is_born_with(second))))
          and new_x.is_identical_to(new_y)
            == (x.is_identical_to(y)
              or ((is_a_merged or x.is_identical_to(first) or x.is_identical_to(second))
                and (is_b_merged or y.is_identical_to(first) or y.is_identical_to(second))))
      }
    }
  }
}

// Every couple is still one, and only the merged person's birth parents may be a new one.
pub spec fn has_same_couples(before: Family, after: Family, kept: Id, gone: Id) -> Bool {
  one = after.people.get(new_id(kept, kept, gone)) else return false
  every was in before.couples {
    any now in after.couples { is_couple_after(now, was, kept, gone) }
  }
    and every now in after.couples {
      any was in before.couples { is_couple_after(now, was, kept, gone) }
        or (one.birth_parents.has(now.first) and one.birth_parents.has(now.second))
    }
}

pub spec fn is_couple_after(now: Couple, was: Couple, kept: Id, gone: Id) -> Bool {
  (a, b) = (new_id(was.first, kept, gone), new_id(was.second, kept, gone))
  now.first == min(a, b) and now.second == max(a, b)
}
