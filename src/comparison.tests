import ./samples {
  chart_of, charted, id_of, random_chart, reentered, sibling_marriages, untidy_chart,
  with_more_partners, with_random_sexes,
}

fn Comparison.names(self) -> List<Text> { @naming.relationships.map(related => copy related.name) }

// Says what Yan is to Xia.
fn named(statements: Str) -> Text {
  chart = chart_of(statements)
  compare(chart, id_of(chart.family, "Xia"), id_of(chart.family, "Yan")).names().join(", ")
}

test "close relatives" {
  expect named("Xia; Yan") == ""
  expect named("Xia + Yan > Al") == "partner"
  expect named("Yan > Xia") == "father" and named("Xia > Yan") == "son"
  expect named("Al + Ada > Xia Yan") == "brother"
  expect named("Al + Ada > Xia; Al + Bea > Yan") == "half-brother"
  expect named("Al > Bea Yan; Bea > Xia") == "half-uncle"
}

test "twins" {
  expect named("Xia ^ Yan") == "twin brother"
  expect named("Bob = Yan; Bob > Xia") == "uncle through identical twins"

  chart = chart_of("Ada = Bea")
  expect compare(chart, 0, 1).names() == ["identical twin sister"]
}

test "cousins" {
  expect named("Al > Bob Ben; Bob > Xia; Ben > Yan") == "half first cousin"
  expect named("Al + Ada > Bob Ben; Cy + Cia > Dia Eva; Bob + Dia > Xia; Ben + Eva > Yan")
    == "double first cousin"
}

test "when cousins marry, every relationship is named" {
  cousins = "Al + Ada > Bob Bea; Bob > Cy; Bea > Cia"
  expect named("{cousins}; Cy + Cia > Xia Yan") == "brother, double second cousin"
  expect named("Al + Ada > Bob Bea; Bob > Xia; Bea > Yan; Xia + Yan") == "partner, first cousin"
  expect named("Al + Ada > Yan Bea; Yan > Cy; Bea > Xia; Xia + Cy") == "uncle, father-in-law"
  expect named("Yan + Ada > Bob Bea; Bob > Cy; Bea > Cia; Cy + Cia > Xia")
    == "great-grandfather (twice over)"
}

test "adoption is named as family" {
  expect named("Yan ~ Xia") == "adoptive father" and named("Xia ~ Yan") == "adopted son"
  expect named("Al + Ada > Xia; Al + Ada ~ Yan") == "adoptive brother"
  expect named("Al + Ada > Bob Ben; Bob > Xia; Ben ~ Yan") == "first cousin by adoption"
  expect named("Yan > Bea; Bea > Xia; Yan ~ Xia") == "adoptive father, grandfather"
  expect named("Ada > Xia; Al ~ Xia; Al + Ada > Yan") == "half-brother, adoptive brother"
}

test "names that are equally near go by birth before adoption, and then alphabetically" {
  expect named("Ada > Yan; Yan > Bea; Ada + Al > Cy; Cy + Bea > Xia; Dan ~ Xia Yan")
    == "grandfather, adoptive brother, half-uncle"
  expect named("Al + Ada > Bob; Ada > Yan; Yan + Bea > Cy; Cy > Dia; Dia + Bob > Xia")
    == "great-grandfather, half-uncle"
}

test "relatives through a couple" {
  expect named("Ada > Xia; Ada + Yan") == "stepfather" and named("Al > Yan; Al + Xia") == "stepson"
  expect named("Ada > Xia; Al > Yan; Al + Ada") == "stepbrother"
  expect named("Xia > Ada; Ada + Yan") == "son-in-law"
  expect named("Al > Xia Bea; Bea + Yan") == "brother-in-law"
  expect named("Al + Ada > Bob Bea; Bob > Xia; Bea + Cy; Yan > Cy") == "aunt's partner's father"
  expect named("Xia > Al; Yan ~ Al") == "son's adoptive father"
}

test "any two twins are called the same, whether or not the name goes through a couple" (
  seed: u64,
) {
  original = untidy_chart(seed, 14).family
  for a in 0..14 {
    for b in original.born_with(a).filter(other => other != a) {
      var family = copy original
      (near, far) = (family.add_person(:unknown), family.add_person(:unknown))
      family.join_partners(near, a)
      family.join_partners(b, far)

      chart = charted(family)
      are_identical = family.people[a].twin?.egg == family.people[b].twin?.egg
      twin = if are_identical { "identical twin" } else { "twin" }
      expect compare(chart, a, b).names().has(twin)

      // Twins who are also linked as nearly in another way may be named by that.
      neighbors = family.neighbors()
      has_rival = neighbors[a].any(
        id => id == b or (neighbors[b].has(id) and not family.people[a].birth_parents.has(id))
      )
      names = compare(chart, near, far).names()
      if not has_rival or names.any(name => name.contains("twin")) {
        expect names == ["partner's {twin}'s partner"]
      }
    }
  }
}

test "an identical twin isn't mentioned in a name that has no twin in it" {
  expect named("Al = Bob; Al > Xia; Bob + Yan") == "uncle's partner"
}

test "when there are too many lines to list, a count that may be short says so" {
  inbred = sibling_marriages(10, founders: "Yan + F0a")
  expect named("{inbred}; M10 + F10a > Xia") == "9× great-grandfather (at least 200 times)"
}

test "a relationship is mutual" (seed: u64) {
  chart = random_chart(seed, 9)
  for a in 0..8 {
    expect compare(chart, a, 8).names().is_empty() == compare(chart, 8, a).names().is_empty()
  }
}

test "naming many people at once gives what comparing each does, however many lines they have" (
  seed: u64,
) {
  // Each generation is a brother and a sister, so the last ones share more lines than are listed.
  inbred = sibling_marriages(10)
  chart = each(chart_of("{inbred}; M3 ~ F7a"), untidy_chart(seed, 22))
  first = Id(seed % 22)
  others = chart.family.ids().filter(id => id != first)
  expect namings(chart, first, others) == others.map(second => compare(chart, first, second).naming)
}

// Names everybody else as seen from `first`, on this chart and on one that was entered another way.
fn namings_both_ways(chart: Chart, first: Id, seed: u64) -> (List<Naming>, List<Naming>) {
  (again, new_ids) = reentered(chart, seed)
  others = chart.family.ids().filter(id => id != first)
  (namings(chart, first, others), namings(again, new_ids[first], others.map(id => new_ids[id])))
}

test "the same links and sexes give the same words, however people were entered" (seed: u64) {
  chart = with_random_sexes(with_more_partners(untidy_chart(seed, 12), 3, seed), seed)
  for first in 0..12 {
    (once, again) = namings_both_ways(chart, first, seed)
    for at, naming in once { expect naming == again[at] }
  }
}

test "where there are too many lines to list, only a name that says \"at least\" can differ" (
  seed: u64,
) {
  inbred = sibling_marriages(10)
  chart = chart_of("{inbred}; M3 ~ F7a; F5a > Xia; M8 + Xia > Yan; Yan + F10a > Zed")
  (once, again) = namings_both_ways(chart, id_of(chart.family, "Zed"), seed)
  expect once.any(naming => not naming.covers_every_line)
  for at, naming in once {
    expect naming.covers_every_line == again[at].covers_every_line
    expect naming.relationships.filter(related => not related.name.contains("(at least"))
      == again[at].relationships.filter(related => not related.name.contains("(at least"))
  }
}
