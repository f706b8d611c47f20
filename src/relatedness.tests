import big { Nat }
import ./samples { chart_of, charted, id_of, random_chart }

// Xia and Yan are the two people who are compared.
fn share_in(statements: Str) -> Text {
  chart = chart_of(statements)
  share(chart, id_of(chart.family, "Xia"), id_of(chart.family, "Yan")).text()
}

const cousins = "Al + Ada > Bob Bea; Bob > Cy; Bea > Cia"

test "the textbook shares" {
  expect share_in("Xia + Yan") == "0"
  expect share_in("Xia > Yan") == "1/2"
  expect share_in("Al + Ada > Xia Yan") == "1/2"
  expect share_in("Al > Xia Yan") == "1/4"
  expect share_in("Al + Ada > Bob Xia; Bob > Yan") == "1/4"
  expect share_in("Al + Ada > Bob Bea; Bob > Xia; Bea > Yan") == "1/8"
  expect share_in("Al + Ada > Bob Ben; Cy + Cia > Dia Eva; Bob + Dia > Xia; Ben + Eva > Yan")
    == "1/4"
}

test "a marriage of cousins adds lines" {
  expect share_in("{cousins}; Cy + Cia > Xia Yan") == "9/16"
  expect share_in("{cousins}; Cy + Cia > Xia; Xia > Yan") == "17/32"
  expect share_in("Al + Ada > Bob Bea; Bob > Yan; Bea > Cia; Yan + Cia > Xia") == "9/16"
}

test "identical twins count as one person" {
  expect share_in("Xia ^ Yan") == "1/2"
  expect share_in("Bea = Xia; Bea > Yan") == "1/2"
  expect share_in("Bob = Ben; Bob > Xia; Ben > Yan") == "1/4"
  expect share_in("Bob = Ben; Bea = Bia; Bob + Bea > Xia; Ben + Bia > Yan") == "1/2"
}

test "an adopted child shares only what birth gave them" {
  expect share_in("Al + Ada > Xia; Al + Ada ~ Yan") == "0"
  expect share_in("Xia > Bea; Bea > Yan; Xia ~ Yan") == "1/4"
}

test "a line of 70 generations still counts" {
  var statements: Text = "Xia > P1; P69 > Yan"
  for n in 1..69 { statements.add("; P{n} > P{n + 1}") }
  expect share_in(statements) == "1/1180591620717411303424"
}

// Follows one gene down the family in every way that the coins can fall, and counts how often a
// copy from each of the two people is the same founder's. Parents have to come before their
// children.
fn share_by_gene_dropping(chart: Chart, a: Id, b: Id) -> Fraction {
  people = chart.family.people
  coins = people.sum(person => person.birth_parents.size)
  var matches: u64 = 0, genes = List.filled(people.size, [0, 0])
  for tosses in 0..(1 << coins) {
    var left = tosses
    for id, person in people {
      genes[id] = [2 * id, 2 * id + 1]
      for side, parent in person.birth_parents {
        genes[id][side] = genes[parent][left % 2]
        left /= 2
      }

      if person.twin is not none
          and people.find_where(other => other.twin == person.twin) is some(first) {
        genes[id] = genes[first]
      }
    }

    for gene in genes[a] { matches += u64(genes[b].count(other => other == gene)) }
  }

  Fraction { numerator: Nat.from_u64(matches), halvings: coins + 1 }
}

type Member = Int where 0 <= it < 8

test "the share is what following the genes gives" (seed: u64, a: Member, b: Member) {
  chart = random_chart(seed, 8)
  expect share(chart, a, b).text() == share_by_gene_dropping(chart, a, b).text()
}

test "taking every adoption away changes no share" (seed: u64) {
  chart = random_chart(seed, 12)
  var family = copy chart.family
  for edit person in family.people { person.adoptive_parents.clear() }

  without = charted(family)
  for a in 0..12 {
    expect share(chart, a, 11).text() == share(without, 11, a).text()
  }
}
