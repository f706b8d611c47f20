// The English word for a relative who is reached by one line of descent.
import ./descent { Line }
import ./family { Family, Id, Person, Sex }

pub table Role | female: Str | male: Str | unknown: Str {
  parent       | "mother"    | "father"  | "parent"
  child        | "daughter"  | "son"     | "child"
  sibling      | "sister"    | "brother" | "sibling"
  aunt         | "aunt"      | "uncle"   | "aunt/uncle"
  niece        | "niece"     | "nephew"  | "niece/nephew"
}

pub fn Role.word(self, sex: Sex) -> Str {
  match sex {
    :female => @female
    :male => @male
    :unknown => @unknown
  }
}

// Says what the line's second person is to its first, as in "half-aunt".
pub fn term_for(family: Family, line: Line) -> Text {
  (first, second) = below_fork(line)
  (up, down) = (first.size, second.size)
  relative = family.people[line.second[0]]
  is_by_birth = line.kind(family) is :birth

  if up == 1 and down == 1 and is_by_birth and relative.is_born_with(family.people[first[0]]) {
    kind = if relative.is_identical_to(family.people[first[0]]) { "identical twin" } else { "twin" }
    return if relative.sex is :unknown { kind } else { "{kind} {Role.sibling.word(relative.sex)}" }
  }

  var term = plain_term(up, down, relative.sex)
  if not half_siblings_on(family, line).is_empty() {
    term = if min(up, down) == 1 { "half-{term}" } else { "half {term}" }
  }

  if not is_by_birth {
    term = match (up, down) {
      (0, 1) => "adopted {term}"
      (1, 0) | (1, 1) => "adoptive {term}"
      else => "{term} by adoption"
    }
  }

  if ends_at_twins(line) { "{term} through identical twins" } else { term }
}

// Returns the two sides without their common ancestor. Lines that are the same up to there, such
// as those through a father and through a mother, make one relationship.
pub fn below_fork(line: Line) -> (List<Size>, List<Size>) {
  if ends_at_twins(line) { return (line.first, line.second) }
  (line.first[..line.first.size - 1], line.second[..line.second.size - 1])
}

fn ends_at_twins(line: Line) -> Bool { not line.twins().is_empty() }

// The two half siblings at the line's fork, who put "half" in its term. It's empty if there are
// none.
pub fn half_siblings_on(family: Family, line: Line) -> List<Id> {
  (first, second) = below_fork(line)
  (some(first_id), some(second_id)) = (first.last(), second.last()) else return []
  (a, b) = (family.people[first_id], family.people[second_id])
  is_forked_by_birth = a.birth_parents.has(line.tops().0) and b.birth_parents.has(line.tops().1)
  if are_half_siblings(a, b) and is_forked_by_birth { [first_id, second_id] } else { [] }
}

fn are_half_siblings(a: Person, b: Person) -> Bool {
  a.birth_parents.count(parent => b.birth_parents.has(parent)) == 1
}

// Names somebody who is `up` links up to a common ancestor, and then `down` links down.
fn plain_term(up: Size, down: Size, sex: Sex) -> Text {
  match (up, down) {
    (0, 0) => "self"
    (1, 0) => Role.parent.word(sex)
    (0, 1) => Role.child.word(sex)
    (1, 1) => Role.sibling.word(sex)
    (_, 0) => "{greats(up - 2)}grand{Role.parent.word(sex)}"
    (0, _) => "{greats(down - 2)}grand{Role.child.word(sex)}"
    (_, 1) => "{greats(up - 2)}{Role.aunt.word(sex)}"
    (1, _) => "{greats(down - 2)}{Role.niece.word(sex)}"
    else => "{ordinal(min(up, down) - 1)} cousin{removal((up - down).abs())}"
  }
}

fn greats(count: Int) -> Text {
  if count <= 2 { "great-".repeat(count) } else { "{count}× great-" }
}

fn removal(generations: Int) -> Text {
  if generations == 0 { "" } else { " {times(generations)} removed" }
}

pub fn times(count: Int) -> Text {
  match count {
    1 => "once"
    2 => "twice"
    else => "{count} times"
  }
}

fn ordinal(n: Int) -> Text {
  words = ["first", "second", "third", "fourth", "fifth", "sixth", "seventh", "eighth", "ninth"]
  if words.get(n - 1) is some(word) { return word }

  if n % 100 / 10 == 1 { return "{n}th" }
  match n % 10 {
    1 => "{n}st"
    2 => "{n}nd"
    3 => "{n}rd"
    else => "{n}th"
  }
}
