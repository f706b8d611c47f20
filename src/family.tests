fn strangers(sexes: [Sex]) -> Family {
  var family = Family {}
  for sex in sexes { _ = family.add_person(sex) }
  family
}

test "a child's two birth parents become a couple, and can't be parted" {
  var family = strangers([:male, :female, :female])
  family.add_birth_parent(2, 1)
  family.add_birth_parent(2, 0)
  family.check()
  expect family.are_partners(0, 1)

  family.unlink(0, 1)
  expect family.check() fails :parents_not_joined
}

test "a second birth parent has to be a new one, of another sex" {
  (second, refusal) = each((0, Refusal.repeated_parent), (1, Refusal.same_sex_parents))
  var family = strangers([:male, :male, :female])
  family.add_birth_parent(2, 0)
  family.add_birth_parent(2, second)
  expect family.check() fails refusal
}

test "two men can adopt a child who has two birth parents, but not be a third" {
  var family = strangers([:male, :male, :female])
  family.complete_parents(2)
  family.join_partners(0, 1)
  family.adopt(2, 0)
  family.adopt(2, 1)
  family.check()

  family.unlink(2, 0)
  family.add_birth_parent(2, 0)
  expect family.check() fails :too_many_parents
}

test "twins are given the parents that they lack, and have to keep them" {
  var family = strangers([:female, :male, :female])
  family.add_birth_parent(1, 2)
  family.join_twins(0, 1, are_identical: false)
  family.check()
  expect family.people[0].birth_parents == [2, 3] and family.people[3].sex == :male

  family.remove(3)
  expect family.check() fails :twins_need_parents
}

test "triplets can be an identical pair and a third" {
  var family = strangers([:female, :female, :male])
  family.join_twins(0, 1, are_identical: true)
  family.join_twins(2, 1, are_identical: false)
  family.check()
  expect family.born_with(2) == [0, 1, 2]
  expect family.people[0].is_identical_to(family.people[1])
  expect not family.people[0].is_identical_to(family.people[2])

  family.join_twins(0, 2, are_identical: true)
  expect family.check() fails :identical_sexes_differ
}

test "identical twins change sex together, and can be made fraternal" {
  var family = strangers([:female, :female])
  family.join_twins(0, 1, are_identical: true)
  family.set_sex(1, :male)
  expect family.people[0].sex == :male

  family.join_twins(0, 1, are_identical: false)
  expect family.born_with(0) == [0, 1] and not family.people[0].is_identical_to(family.people[1])
}

test "removing somebody keeps everyone else's links, and leaves no lone twin" {
  var family = strangers([:female, :female])
  family.join_twins(0, 1, are_identical: true)
  family.remove(0)
  family.check()
  expect family.people[0] == Person { name: "Bea", sex: :female, birth_parents: [1, 2] }
  expect family.couples == [Couple.of(1, 2)]
}

test "strangers can't be unlinked, and nobody is their own partner" {
  var family = strangers([:female, :male])
  expect family.unlink(0, 1) fails :not_joined
  expect family.join_partners(0, 0) fails :same_person
}

// No edit makes these, but a file that was changed by hand can hold them.
test "one egg can't belong to two births, nor a couple to somebody who isn't there" {
  var family = strangers([:female, :female])
  family.join_twins(0, 1, are_identical: true)
  expect Family {
    ..family,
    couples: family.couples + [Couple.of(0, 4)],
  }.check() fails :no_such_person

  family.people[1].twin = Twin { birth: 2, egg: 1 }
  expect family.check() fails :identical_not_twins
}
