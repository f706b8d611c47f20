// The English word for a relative who is reached by one line of descent.
import ./descent { Kind, Line }
import ./family { Family, Id, Sex }

pub table Role | female: Str | male: Str | unknown: Str {
  parent       | "mother"    | "father"  | "parent"
  child        | "daughter"  | "son"     | "child"
  sibling      | "sister"    | "brother" | "sibling"
  aunt         | "aunt"      | "uncle"   | "aunt/uncle"
  niece        | "niece"     | "nephew"  | "niece/nephew"
}

pub fn Role.word(self, sex: Sex) -> Str {
  match sex {
    :female => @female
    :male => @male
    :unknown => @unknown
  }
}

// What the two people just below a line's common ancestor are to each other.
pub type Fork = plain | half_siblings | twins | identical_twins

// All that a term says of a line, which goes `up` links to its fork and then `down` links.
pub data Shape { up: Size = 0, down: Size = 0, kind: Kind = :birth, fork: Fork = :plain }

// Says what the line's second person is to its first, as in "half-aunt".
pub fn term_for(family: Family, line: Line) -> Text {
  (first, second) = below_fork(line)
  var shape = Shape { up: first.size, down: second.size, kind: line.kind(family) }
  if (first.last(), second.last()) is (some(a), some(b)) {
    shape.fork = fork_between(family, a, line.tops().0, b)
  }

  term = shape.term(family.people[line.second[0]].sex)
  if ends_at_twins(line) and line.length() > 0 { "{term} through identical twins" } else { term }
}

// Says what somebody of this sex is, at the end of such a line.
pub fn Shape.term(self, sex: Sex) -> Text {
  if @up == 1 and @down == 1 and @kind is :birth and @fork is :twins | :identical_twins {
    twin = if @fork is :identical_twins { "identical twin" } else { "twin" }
    return if sex is :unknown { twin } else { "{twin} {Role.sibling.word(sex)}" }
  }

  var term = plain_term(@up, @down, sex)
  if @fork is :half_siblings {
    term = if min(@up, @down) == 1 { "half-{term}" } else { "half {term}" }
  }

  if @kind is :birth { return term }

  match (@up, @down) {
    (0, 1) => "adopted {term}"
    (1, 0) | (1, 1) => "adoptive {term}"
    else => "{term} by adoption"
  }
}

// The key that orders names which are equally near: birth before adoption, and then alphabetically.
pub fn precedence(kind: Kind, take name: Text) -> (Bool, Text) { (kind is :adoption, name) }

pub fn fork_between(family: Family, first: Id, ancestor: Id, second: Id) -> Fork {
  (a, b) = (family.people[first], family.people[second])
  if a.is_identical_to(b) { return :identical_twins }
  if a.is_born_with(b) { return :twins }

  shared_parents = a.birth_parents.filter(parent => b.birth_parents.has(parent))
  if shared_parents == [ancestor] { :half_siblings } else { :plain }
}

// Returns the two sides without their common ancestor. Lines that are the same up to there, such
// as those through a father and through a mother, make one relationship.
pub fn below_fork(line: Line) -> (List<Size>, List<Size>) {
  if ends_at_twins(line) { return (line.first, line.second) }
  (line.first[..line.first.size - 1], line.second[..line.second.size - 1])
}

fn ends_at_twins(line: Line) -> Bool { not line.twins().is_empty() }

// The two half siblings at the line's fork, who put "half" in its term. It's empty if there are
// none.
pub fn half_siblings_on(family: Family, line: Line) -> List<Id> {
  (first, second) = below_fork(line)
  (some(a), some(b)) = (first.last(), second.last()) else return []
  if fork_between(family, a, line.tops().0, b) is :half_siblings { [a, b] } else { [] }
}

// Names somebody who is `up` links up to a common ancestor, and then `down` links down.
fn plain_term(up: Size, down: Size, sex: Sex) -> Text {
  match (up, down) {
    (0, 0) => "self"
    (1, 0) => Role.parent.word(sex)
    (0, 1) => Role.child.word(sex)
    (1, 1) => Role.sibling.word(sex)
    (_, 0) => "{greats(up - 2)}grand{Role.parent.word(sex)}"
    (0, _) => "{greats(down - 2)}grand{Role.child.word(sex)}"
    (_, 1) => "{greats(up - 2)}{Role.aunt.word(sex)}"
    (1, _) => "{greats(down - 2)}{Role.niece.word(sex)}"
    else => "{ordinal(min(up, down) - 1)} cousin{removal((up - down).abs())}"
  }
}

fn greats(count: Int) -> Text {
  if count <= 2 { "great-".repeat(count) } else { "{count}× great-" }
}

fn removal(generations: Int) -> Text {
  if generations == 0 { "" } else { " {times(generations)} removed" }
}

pub fn times(count: Int) -> Text {
  match count {
    1 => "once"
    2 => "twice"
    else => "{count} times"
  }
}

fn ordinal(n: Int) -> Text {
  words = ["first", "second", "third", "fourth", "fifth", "sixth", "seventh", "eighth", "ninth"]
  if words.get(n - 1) is some(word) { return word }

  if n % 100 / 10 == 1 { return "{n}th" }
  match n % 10 {
    1 => "{n}st"
    2 => "{n}nd"
    3 => "{n}rd"
    else => "{n}th"
  }
}
