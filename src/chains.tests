import ./descent { Line }
import ./samples {
  family_of, id_of, sibling_marriages, untidy_chart, with_more_partners, with_random_sexes,
}

// Says what Yan is to Xia.
fn named(statements: Str) -> Text? {
  family = family_of(statements)
  name(family, id_of(family, "Xia"), id_of(family, "Yan"))
}

test "of chains that are equally short, each part in turn goes by birth and then alphabetically" {
  expect named("Xia > Al Bea; Al + Yan; Bea + Yan") == "daughter's partner"
  expect named("Xia > Al; Xia ~ Bea; Al + Yan; Bea + Yan") == "son's partner"
  expect named("Xia > Al Bob; Al + Cy; Bob + Dia; Yan ~ Cy; Yan > Dia") == "son's partner's father"
}

test "a shorter chain wins, wherever it comes in the alphabet" {
  expect named("Xia > Al Bea; Al + Yan; Bea + Cy; Cy + Yan") == "son's partner"
}

test "a name is chosen from a trillion chains" {
  inbred = sibling_marriages(40, founders: "Xia + M0")
  expect named("{inbred}; M40 + Yan; F40a + Yan") == "38× great-granddaughter's partner"
}

// Lengthens every chain from a by a link at a time, until some reach b.
fn shortest_chains(family: Family, a: Id, b: Id) -> List<List<Id>> {
  var chains: List<List<Id>> = [[a]]
  neighbors = family.neighbors()
  while not chains.is_empty() and not chains.any(chain => chain.last() == b) {
    reached = Set.of(chains.flat_map(chain => copy chain))
    chains = chains.flat_map(
      chain => neighbors[chain[chain.size - 1]]
        .filter(id => not reached.has(id))
        .map(id => chain + [id])
    )
  }

  chains.filter(chain => chain.last() == b)
}

// Gives each part of one chain, after whether it has an adoption.
fn parts_of(family: Family, chain: [Id]) -> List<(Bool, Text)> {
  var parts = List<(Bool, Text)>(), at = 0
  while at + 1 < chain.size {
    start = at
    while at + 1 < chain.size and family.people[chain[at]].has_parent(chain[at + 1]) { at += 1 }

    top = at
    while at + 1 < chain.size and family.people[chain[at + 1]].has_parent(chain[at]) { at += 1 }

    if at == start {
      parts.push((false, "partner"))
      at += 1
    } else {
      line = Line { first: copy chain[start..top + 1], second: chain[top..at + 1].reversed() }
      parts.push((line.kind(family) is :adoption, terms.term_for(family, line)))
    }
  }

  parts
}

test "the name is the first of those that come from spelling out every shortest chain" (seed: u64) {
  family = with_random_sexes(with_more_partners(untidy_chart(seed, 16), 3, seed), seed).family
  a = Id(seed % 16)
  for b in family.ids().filter(id => id != a) {
    first = shortest_chains(family, a, b).map(chain => parts_of(family, chain)).sorted().first()
    expect name(family, a, b) == first.map(parts => parts.map(part => copy part.1).join("'s "))
  }
}
