import ./model { Model, model_of }
import ./samples { charted, family_of, id_of, untidy_chart, with_more_partners, with_random_marks }

fn merged_by_name(family: Family, kept: Str, gone: Str) -> Family {
  charted(merged(family, id_of(family, kept), id_of(family, gone))).family
}

fn Family.named(self, name: Str) -> Person { @people[id_of(self, name)] }

test "a link that both had is kept once" {
  family = family_of("Al + Ada > Bob Ben; Cy ~ Bob Ben; Bob + Dia; Ben + Dia; Bob ~ Ed; Ben ~ Ed")
  expect merged_by_name(family, "Bob", "Ben")
    == family_of("Al + Ada > Bob; Cy ~ Bob; Bob + Dia; Bob ~ Ed")
}

test "a father and a mother become partners, and the father's other son isn't given her" {
  family = merged_by_name(family_of("Al > Bob Cy; Ada > Ben"), "Bob", "Ben")
  expect family.couples == [Couple.of(id_of(family, "Al"), id_of(family, "Ada"))]
  expect family.named("Bob").birth_parents.size == 2 and family.named("Cy").birth_parents.size == 1
}

test "the twins of both become one birth, and an identical twin takes the sex too" {
  before = family_of("Al + Ada > Max Rex Bob Ben Bea; Max = Rex; Bob = Ben; Bob ^ Bea")
  family = merged_by_name(before, each("Max", "Rex"), "Bob")
  expect family.born_with(id_of(family, "Bea")).size == 4
  for name in ["Max", "Rex"] {
    expect family.named(name).is_identical_to(family.named("Ben"))
    expect family.named(name).sex == :male
  }
}

test "a refusal gives its own reason" {
  (statements, a, b, refusal) = each(
    ("Al", "Al", "Al", Refusal.same_person),
    ("Al + Ada > Bob", "Al", "Ada", Refusal.own_partner),
    ("Bob ^ Bea", "Bob", "Bea", Refusal.own_twin),
    ("Al + Ada > Bob; Bob + Bea > Cy", "Bob", "Cy", Refusal.own_ancestor),
    ("Al ~ Bob; Bob > Cia", "Al", "Cia", Refusal.own_ancestor),
    ("Al; Ada", "Al", "Ada", Refusal.sexes_differ),
    ("Al + Ada > Bob; Al + Bea > Cy", "Bob", "Cy", Refusal.merge_parents_first),
    ("Al ^ Bob; Dan > Cy", "Bob", "Cy", Refusal.merge_parents_first),
    ("Al > Bob; Al ~ Cy", "Bob", "Cy", Refusal.born_and_adopted),
    ("Al > Cy; Bob ~ Cy", "Al", "Bob", Refusal.born_and_adopted),
    ("Al > Bob; Dan > Cy", "Bob", "Cy", Refusal.same_sex_parents),
    ("Al + Max > Cy; Bob", "Max", "Bob", Refusal.same_sex_parents),
    ("Al ^ Bob; Bob > Cy; Cy > Dan; Ed ~ Cy; Fin; Dan ~ Fin", "Al", "Fin", Refusal.twins_not_level),
  )

  (kept, gone) = each((a, b), (b, a))
  expect merged_by_name(family_of(statements), kept, gone) fails refusal
}

fn expect_each_merge_as_modeled(family: Family) {
  for kept in 0..family.people.size {
    for gone in 0..family.people.size {
      var expected = model_of(family)
      is_fair = {
        expected.merge(kept, gone)
        expected.keeps_the_rules()
      } catch _ {
        false
      }

      after: Model? = model_of(charted(merged(family, kept, gone)).family) catch _ { none }
      expect after == if is_fair { some(expected) } else { none }
    }
  }
}

test "every merge in these families does what the model says" {
  expect_each_merge_as_modeled(
    family_of(
      each(
        "Al + Ada > Bob Ben Bo Bea Max Rex Lex; Bob = Ben; Bob ^ Bo; Max = Rex; Max ^ Bea; Rex > Cy",
        "Al + Ada > Max Rex Bob; Max = Rex; Rex + Dan > Eva; Fin; Fia; Al > Gus",
        "Al > Bob; Ada > Ben; Alex > Cy; Dan > Max; Al + Dan ~ Ben; Bob + Bea; Ben + Bea",
        "Al ^ Bob; Cy = Dan; Ed ~ Al Cy; Bob ~ Fin",
      )
    )
  )
}

test "every merge in a tangled family does what the model says" (seed: u64, is_marked: Bool) {
  tangled = with_more_partners(untidy_chart(seed, 7), 2, seed)
  expect_each_merge_as_modeled(
    if is_marked { with_random_marks(tangled, seed).family } else { tangled.family }
  )
}

test "any two people's marks are combined as the model says" (first: Marks, second: Marks) {
  var family = family_of("Al; Max")
  family.set_marks(0, first)
  family.set_marks(1, second)
  expect_each_merge_as_modeled(family)
}
