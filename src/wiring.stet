// Works out where a chart's lines go. Positions are in character cells, with y counting down.
import ./channels { Channels, Level, Owner, Tier }
import ./chart { Chart, rows_of }
import ./descent { Link }
import ./family { Family, Id }
import ./labels { name_reach }
import ./spacing { nearest }

pub const column_width = 5

pub data Point { x: Int, y: Int }

// A line of descent goes all the way from the parent to the child, so that it can be lit by
// itself. Those of one sibship lie on top of each other, and on their parents' line.
pub type Meaning =
  | couple(are_related: Bool)
  | birth(Link)
  | adoption(Link)
  // The last part of an identical twin's line of birth, from the fork down.
  | identical_twin(Id)

// Each point is level with the one before it, or straight above or below it.
pub data Wire { meaning: Meaning, points: List<Point> }

// Where the line to a set of twins divides.
pub data Fork { at: Point, are_identical: Bool }

pub data Wiring { symbol_rows: List<Int>, wires: List<Wire>, forks: List<Fork> }

pub fn x_of(chart: Chart, id: Id) -> Int { chart.places[id].column * column_width }

pub fn wire(chart: Chart) -> Wiring {
  var router = Router { chart, rows: rows_of(chart.places), unions: unions_of(chart.family) }
  for id, person in chart.family.people {
    if person.marks.age is not none { router.channels.add_row_of_ages(router.generation(id)) }
  }

  router.reserve_entries()
  for union in 0..router.unions.size { router.join_nearby_parents(union) }
  for union in 0..router.unions.size { router.join_distant_parents(union) }
  for union in 0..router.unions.size { router.join_children(union) }

  rows = router.channels.assign_rows(router.rows.size)
  Wiring {
    symbol_rows: rows.symbols,
    wires: router.sketches.map(((meaning, path)) => Wire {
      meaning,
      points: path.map(((x, level)) => Point { x, y: rows.of(level) }),
    }),
    forks: router.forks.map((((x, level), are_identical)) => Fork {
      at: Point { x, y: rows.of(level) },
      are_identical,
    }),
  }
}

type Waypoint = (Int, Level)

// A couple or a lone parent, with the children whom they have together.
type Union {
  parents: List<Id>,
  children: List<Child> = [],
  // The path from each parent to the top of the line down to the children, which is in column
  // `drop`.
  approaches: List<List<Waypoint>> = [],
  drop: Int = 0,
}

// The line to a child leaves the siblings' bar in column `entry`, and then follows `tail`.
type Child { id: Id, is_adopted: Bool, entry: Int = 0, tail: List<Waypoint> = [] }

fn unions_of(family: Family) -> List<Union> {
  var unions = Map<List<Id>, Union>()
  for couple in family.couples {
    parents: List<Id> = [couple.first, couple.second]
    unions[parents] = Union { parents }
  }

  for id, person in family.people {
    for (parents, is_adopted) in [
      (person.birth_parents.sorted(), false),
      (person.adoptive_parents.sorted(), true),
    ] {
      groups: List<List<Id>> = if unions.has(parents) {
        [parents]
      } else {
        parents.map(parent => [parent])
      }

      for group in groups {
        unions.get_or_insert(group, Union { parents: group }).children
          .push(Child { id, is_adopted })
      }
    }
  }

  unions.values()
}

type Router {
  chart: read Chart,
  rows: List<List<Id>>,
  unions: List<Union>,
  channels: Channels = Channels.new(),
  // The people who have a line straight down from their name, to children who are theirs alone.
  lone_stems: Set<Id> = Set(),
  sketches: List<(Meaning, List<Waypoint>)> = [],
  forks: List<(Waypoint, Bool)> = [],
}

fn Router.x(self, id: Id) -> Int { x_of(@chart, id) }

fn Router.generation(self, id: Id) -> Size { @chart.places[id].generation }

// The row in which a line leaves somebody: that of their name, or of their age if they have one.
fn Router.foot(self, id: Id) -> Level {
  has_age = @chart.family.people[id].marks.age is not none
  if has_age { :ages(@generation(id)) } else { :names(@generation(id)) }
}

// Says whether a line down through this generation would meet the room for a name or an age.
fn Router.is_kept_for_label(self, generation: Size, x: Int) -> Bool {
  row = @rows[generation]
  id = row.get(row.partition_point(id => @x(id) - name_reach <= x) - 1) else return false
  x <= @x(id) + labels.right_reach(@chart.family.people[id])
}

// Says whether anyone in this generation has their symbol from `left` to `right`.
fn Router.is_anyone_within(self, generation: Size, left: Int, right: Int) -> Bool {
  row = @rows[generation]
  row.get(row.partition_point(id => @x(id) < left)) is some(next) and @x(next) <= right
}

// No line comes down to a child just right of a chart column. Those are left for
// `join_nearby_parents`, which has the least choice.
fn can_be_entry(x: Int) -> Bool { x.floor_mod(column_width) != 1 }

// Reserves the columns in which lines come down to children.
fn Router.reserve_entries(edit self) {
  var later_adoptions = List<(Size, Size)>()
  for union in 0..@unions.size {
    for at, child in copy @unions[union].children {
      // A child who has both kinds of parent gets the adoptive line at their bracket.
      is_aside = child.is_adopted and not @chart.family.people[child.id].birth_parents.is_empty()
      entry = @x(child.id) - if is_aside { 1 } else { 0 }
      generation = @generation(child.id)
      @unions[union].children[at] = Child { ..child, entry, tail: [(entry, :symbols(generation))] }

      // Only another of this child's adoptive parents can have taken the column.
      if @channels.is_free(generation - 1, entry, :union(union)) {
        @channels.reserve(generation - 1, entry, :union(union))
      } else {
        later_adoptions.push((union, at))
      }
    }
  }

  for (union, at) in later_adoptions { @move_entry_aside(union, at) }
  for union in 0..@unions.size {
    @fork_twins(union, are_identical: true)
    @fork_twins(union, are_identical: false)
  }
}

// Gives the line from a further adoptive parent a column of its own, on that parent's side. It
// joins the first one below every bar, so that it doesn't lead to the other parent's other
// children.
fn Router.move_entry_aside(edit self, union: Size, at: Size) {
  Child { id, entry: taken, .. } = copy @unions[union].children[at]
  channel = @generation(id) - 1
  side = if @x(@unions[union].parents[0]) < taken { -1 } else { 1 }
  entry = nearest(taken + 2 * side, x => can_be_entry(x) and @channels.is_free(channel, x, :nobody))
  @channels.reserve(channel, entry, :union(union))

  run = @channels.add_run(channel, :later_adoptions, entry, [taken])
  edit child = @unions[union].children[at]
  child.tail = [(entry, run), (taken, run)] + child.tail
  child.entry = entry
}

// Gathers the entries of each set of twins into one.
fn Router.fork_twins(edit self, union: Size, are_identical: Bool) {
  var sets = Map<Int, List<Size>>()
  for at, child in @unions[union].children {
    if not child.is_adopted and @chart.family.people[child.id].twin is some(twin) {
      sets.get_or_insert(if are_identical { twin.egg } else { twin.birth }, []).push(at)
    }
  }

  for _, members in sets {
    entries = members.map(at => @unions[union].children[at].entry).sorted()
    (left, right) = (entries[0], entries[entries.size - 1])
    if left == right { continue }

    channel = @generation(@unions[union].children[members[0]].id) - 1
    apex = nearest(middle(left, right), x => {
      can_be_entry(x) and (entries.has(x) or @channels.is_free(channel, x, :nobody))
    })

    @channels.reserve(channel, apex, :union(union))

    tier: Tier = if are_identical { :identical_twins } else { :twins }
    run = @channels.add_run(channel, tier, apex, entries)
    @forks.push(((apex, run), are_identical))
    for at in members {
      edit child = @unions[union].children[at]
      child.tail = [(apex, run), (child.entry, run)] + child.tail
      child.entry = apex
      if are_identical { @sketches.push((:identical_twin(child.id), child.tail)) }
    }
  }
}

// The middle, moved left to a chart column if there's one between the two.
fn middle(left: Int, right: Int) -> Int {
  exact = (left + right).floor_div(2)
  column = exact - exact.floor_mod(column_width)
  if column > left { column } else { exact }
}

// Handles a lone parent, whose line leaves from below their name, and partners who are side by
// side, whose line is straight.
fn Router.join_nearby_parents(edit self, union: Size) {
  parents = @unions[union].parents
  generation = @generation(parents[0])
  xs = parents.map(id => @x(id)).sorted()
  (left, right) = (xs[0], xs[xs.size - 1])

  if parents is [a, b] {
    if @generation(b) != generation or @is_anyone_within(generation, left + 1, right - 1) { return }

    drop = nearest(middle(left, right), x => {
      left < x < right
        and not @is_kept_for_label(generation, x)
        and @channels.is_free(generation, x, :union(union))
    })

    level: Level = :symbols(generation)
    @set_approaches(union, drop, [[(@x(a), level), (drop, level)], [(@x(b), level), (drop, level)]])
  } else {
    drop = if @channels.is_free(generation, left, :union(union)) { left } else { left + 1 }
    if drop == left { _ = @lone_stems.add(parents[0]) }
    @set_approaches(union, drop, [[(drop, @foot(parents[0]))]])
  }
}

// The column in which the line to a distant partner leaves somebody's name. It steps aside for a
// line to their own children, to the side where it won't have to cross that.
fn Router.stem_toward(self, id: Id, x: Int) -> Int {
  @x(id) + if @lone_stems.has(id) { (x - @x(id)).sign() } else { 0 }
}

// Handles the other couples, whose line loops below their names.
fn Router.join_distant_parents(edit self, union: Size) {
  if not @unions[union].approaches.is_empty() { return }

  parents = @unions[union].parents
  (lower, upper) = @chart.later_first(parents[0], parents[1])
  (top, channel) = (@generation(upper), @generation(lower))
  lane: Int? = if top < channel { @reserve_lane(top, channel, @x(upper), :nobody) } else { none }
  upper_stem = @stem_toward(upper, lane else @x(lower))
  arrival = lane else upper_stem
  lower_stem = @stem_toward(lower, arrival)

  var upper_path: List<Waypoint> = [(upper_stem, @foot(upper))]
  if lane is not none {
    run = @channels.add_run(top, :couples, upper_stem, [arrival])
    upper_path.extend([(upper_stem, run), (arrival, run)])
  }

  (left, right) = (min(arrival, lower_stem), max(arrival, lower_stem))
  var drop = nearest(middle(left, right), x => {
    not @is_anyone_within(channel, x - 1, x + 1) and @channels.is_free(channel, x, :union(union))
  })

  // With no children to reach, a line past either end would be a loose end for others to run into.
  if @unions[union].children.is_empty() { drop = drop.clamp(left, right) }

  run = @channels.add_run(channel, :couples, drop, [arrival, lower_stem])
  upper_path.extend([(arrival, run), (drop, run)])
  lower_path: List<Waypoint> = [(lower_stem, @foot(lower)), (lower_stem, run), (drop, run)]
  @set_approaches(
    union,
    drop,
    if upper == parents[0] { [upper_path, lower_path] } else { [lower_path, upper_path] },
  )
}

fn Router.channel_below(self, union: Size) -> Size {
  @unions[union].parents.map(id => @generation(id)).max() else panic("a union has a parent")
}

fn Router.set_approaches(edit self, union: Size, drop: Int, take approaches: List<List<Waypoint>>) {
  if not @unions[union].children.is_empty() {
    @channels.reserve(@channel_below(union), drop, :union(union))
  }

  if @unions[union].parents is [a, b] {
    are_related = @chart.family.have_common_birth_ancestor(a, b)
    @sketches.push((:couple(are_related), approaches[0] + approaches[1].reversed()))
  }

  @unions[union].drop = drop
  @unions[union].approaches = approaches
}

// Reserves a column from one channel down to another, which misses every label on the way.
fn Router.reserve_lane(edit self, first: Size, last: Size, wanted: Int, owner: Owner) -> Int {
  lane = nearest(wanted, x => {
    for channel in first..=last {
      if not @channels.is_free(channel, x, owner) or @is_kept_for_label(channel, x) { return false }
    }

    true
  })

  for channel in first..=last { @channels.reserve(channel, lane, owner) }
  lane
}

// The children of each generation hang from one bar. A lane leads to any bar that isn't in the
// channel just below the parents.
fn Router.join_children(edit self, union: Size) {
  Union { parents, children, approaches, drop } = copy @unions[union]
  if children.is_empty() { return }

  first = @channel_below(union)
  sibships =
    children.sorted_by(child => @generation(child.id)).group_by(child => @generation(child.id) - 1)
  var lanes = Map<Size, Int>(), ends = List<Int>()
  for channel, sibship in sibships {
    if channel == first {
      ends.append(sibship.map(child => child.entry))
    } else {
      lanes[channel] = @reserve_lane(first, channel, drop, :union(union))
      ends.push(lanes[channel])
    }

    // A lane to a later generation mustn't run down one of these lines, or through a fork in it.
    for (x, _) in sibship.flat_map(child => copy child.tail) {
      @channels.reserve(channel, x, :nobody)
    }
  }

  first_bar = @channels.add_run(first, :siblings, drop, ends)
  for channel, sibship in sibships {
    var trunk: List<Waypoint> = [(drop, first_bar)], bar = first_bar
    if lanes.get(channel) is some(lane) {
      bar = @channels.add_run(channel, :siblings, lane, sibship.map(child => child.entry))
      trunk.extend([(lane, first_bar), (lane, bar)])
    }

    for child in sibship {
      for at, parent in parents {
        link = Link { child: child.id, parent }
        meaning: Meaning = if child.is_adopted { :adoption(link) } else { :birth(link) }
        @sketches.push((meaning, approaches[at] + trunk + [(child.entry, bar)] + child.tail))
      }
    }
  }
}
