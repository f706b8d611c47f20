// Finds positions on a line: the nearest free one, or many at once under a set of rules.

type Rule { later: Size, gap: Int }

// Positions under rules of the form "b is at least so far past a". Rules are added one at a time,
// the most important first, and a later one never breaks an earlier one. Both the generations and a
// tidy chart's columns are found this way. `rules[a]` lists what has to come after `a`.
pub type Spacing { pub readonly positions: List<Int>, rules: List<List<Rule>> }

pub fn Spacing.new(take positions: List<Int>) -> Spacing {
  Spacing { rules: List.filled(positions.size, List<Rule>()), positions }
}

// Pushes `later` until it's at least `gap` past `earlier`, along with whatever has to follow it,
// and keeps it there. If the earlier rules don't allow that, it settles for the widest gap that
// they do, and returns false.
pub fn Spacing.keep_after(edit self, earlier: Size, later: Size, gap: Int) -> Bool {
  var push = max(@positions[earlier] + gap - @positions[later], 0)

  // Dijkstra's search, for how far `later` can move before each other item has to move too.
  var slacks = Map<Size, Int>(), queue = Heap<(Int, Size)>()
  queue.push((0, later), (a, b) => a < b)
  while queue.pop((a, b) => a < b) is some((slack, item)) and slack < push {
    if item == earlier { push = slack }
    if slacks.has(item) { continue }

    slacks[item] = slack
    for rule in @rules[item] {
      room = @positions[rule.later] - @positions[item] - rule.gap
      if slack + room < push { queue.push((slack + room, rule.later), (a, b) => a < b) }
    }
  }

  for item, slack in slacks { @positions[item] += push - slack }

  reached = min(gap, @positions[later] - @positions[earlier])
  @rules[earlier].push(Rule { later, gap: reached })
  reached == gap
}

// Like `keep_after`, for a `later` that has to be exactly `gap` past `earlier`.
pub fn Spacing.keep_at(edit self, earlier: Size, later: Size, gap: Int) -> Bool {
  is_far_enough = @keep_after(earlier, later, gap)
  is_near_enough = @keep_after(later, earlier, -gap)
  is_far_enough and is_near_enough
}

// Returns the allowed position that's nearest to `wanted`, and the later one on a tie. There has to
// be one.
pub fn nearest(wanted: Int, is_allowed: fn(Int) -> Bool) -> Int {
  var distance = 0
  loop {
    if is_allowed(wanted + distance) { return wanted + distance }
    if is_allowed(wanted - distance) { return wanted - distance }
    distance += 1
  }
}
