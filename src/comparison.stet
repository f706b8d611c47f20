// Everything that the program says about two people.
import ./chains
import ./chart { Chart }
import ./descent { Kind, Line, Lister, Listing, SharedLines, all_lines, describes }
import ./family { Family, Id }
import ./fraction { Fraction }
import ./relatedness
import ./terms { Role }

// A "half" by birth rests on a missing parent if either half sibling has just one on the chart.
pub data Relationship { name: Text, rests_on_missing_parent: Bool = false }

pub data Naming {
  // What the second person is to the first, nearest first. It's empty if nothing connects them.
  relationships: List<Relationship>,
  // Whether those come from every shared line, because both kinds of line were all listed.
  covers_every_line: Bool,
}

pub data Comparison {
  first: Id,
  second: Id,
  naming: Naming,
  share: Fraction,
  by_birth: SharedLines,
  by_adoption: SharedLines,
}

// Says that `found` has the share and the lines of these two people on this chart.
pub spec fn is_about(found: Comparison, chart: Chart, first: Id, second: Id) -> Bool {
  found.first == first
    and found.second == second
    and found.share.exact() == relatedness.defined_share(chart, first, second)
    and describes(found.by_birth, all_lines(chart, first, second, :birth))
    and describes(found.by_adoption, all_lines(chart, first, second, :adoption))
}

pub fn compare(chart: Chart, first: Id, second: Id) -> Comparison {
  claim is_about(result, chart, first, second)

  by_birth = descent.shared_lines(chart, first, second, :birth)
  by_adoption = descent.shared_lines(chart, first, second, :adoption)
  naming = naming_of(chart.family, first, second, by_birth.listing, by_adoption.listing)
  share = relatedness.share(chart, first, second)
  Comparison { first, second, naming, share, by_birth, by_adoption }
}

// Names what each of the others is to the first person, as `compare` would but far quicker.
pub fn namings(chart: Chart, first: Id, others: [Id]) -> List<Naming> {
  var by_birth = Lister.new(chart, :birth), by_adoption = Lister.new(chart, :adoption)
  others.map(
    second => naming_of(
      chart.family,
      first,
      second,
      by_birth.list(first, second),
      by_adoption.list(first, second),
    )
  )
}

fn naming_of(
  family: Family,
  first: Id,
  second: Id,
  by_birth: Listing,
  by_adoption: Listing,
) -> Naming {
  var relationships = List<Relationship>()
  if family.are_partners(first, second) { relationships.push(Relationship { name: "partner" }) }

  ties = ties_of(family, by_birth) + ties_of(family, by_adoption)
  for tie in ties.sorted_by(tie => (tie.length, terms.precedence(tie.kind, tie.name()))) {
    relationships.push(Relationship {
      name: tie.name(),
      rests_on_missing_parent: tie.rests_on_missing_parent,
    })
  }

  for name in in_law_names(family, first, second) { relationships.push(Relationship { name }) }
  if relationships.is_empty() and chains.name(family, first, second) is some(name) {
    relationships.push(Relationship { name })
  }

  Naming {
    relationships,
    covers_every_line: by_birth.covers_every_line and by_adoption.covers_every_line,
  }
}

// The lines that can be shown one at a time.
pub fn Comparison.listed_lines(self) -> List<Line> {
  @by_birth.listing.lines + @by_adoption.listing.lines
}

// One relationship, which holds once for each of its `forks`, as it does twice for double cousins.
type Tie {
  term: Text,
  kind: Kind,
  length: Int,
  is_direct: Bool,
  forks: Set<(List<Id>, List<Id>)>,
  may_have_more: Bool,
  rests_on_missing_parent: Bool = false,
}

fn ties_of(family: Family, listing: Listing) -> List<Tie> {
  var ties = Map<Text, Tie>()
  for line in listing.lines {
    term = terms.term_for(family, line)
    (first, second) = terms.below_fork(line)
    edit tie = ties.get_or_insert(term, Tie {
      term,
      kind: line.kind(family),
      length: line.length(),
      is_direct: first.is_empty() or second.is_empty(),
      forks: Set(),
      may_have_more: not listing.covers_every_line
        and line.length() == listing.lines.last()?.length(),
    })

    _ = tie.forks.add((first, second))
    if rests_on_missing_parent(family, line) { tie.rests_on_missing_parent = true }
  }

  ties.values()
}

fn rests_on_missing_parent(family: Family, line: Line) -> Bool {
  line.kind(family) is :birth
    and terms.half_siblings_on(family, line).any(id => family.people[id].birth_parents.size == 1)
}

fn Tie.name(self) -> Text {
  if @may_have_more { return "{@term} (at least {terms.times(@forks.size)})" }

  match @forks.size {
    1 => @term
    2 if not @is_direct => "double {@term}"
    3 if not @is_direct => "triple {@term}"
    4 if not @is_direct => "quadruple {@term}"
    else => "{@term} ({terms.times(@forks.size)} over)"
  }
}

// The relationships through one couple that have names of their own.
fn in_law_names(family: Family, a: Id, b: Id) -> List<Text> {
  sex = family.people[b].sex
  var names = List<Text>()
  if is_step_parent(family, b, a) { names.push("step{Role.parent.word(sex)}") }
  if is_step_parent(family, a, b) { names.push("step{Role.child.word(sex)}") }
  if are_step_siblings(family, a, b) { names.push("step{Role.sibling.word(sex)}") }
  if is_parent_of_partner(family, b, a) { names.push("{Role.parent.word(sex)}-in-law") }
  if is_parent_of_partner(family, a, b) { names.push("{Role.child.word(sex)}-in-law") }
  if is_sibling_of_partner(family, a, b) or is_sibling_of_partner(family, b, a) {
    names.push("{Role.sibling.word(sex)}-in-law")
  }

  names
}

fn is_step_parent(family: Family, adult: Id, child: Id) -> Bool {
  not family.people[child].has_parent(adult)
    and family.people[child].parents().any(parent => family.are_partners(parent, adult))
}

fn are_step_siblings(family: Family, a: Id, b: Id) -> Bool {
  not family.people[a].shares_a_parent_with(family.people[b])
    and family.people[a].parents().any(parent => is_step_parent(family, parent, b))
}

fn is_parent_of_partner(family: Family, adult: Id, id: Id) -> Bool {
  family.partners_of(id).any(partner => family.people[partner].has_parent(adult))
}

fn is_sibling_of_partner(family: Family, sibling: Id, id: Id) -> Bool {
  family.partners_of(id).any(partner => {
    partner != sibling and family.people[partner].shares_a_parent_with(family.people[sibling])
  })
}
