// Shares out the room between generations, so that lines may cross but never run along each other.
//
// Channel g is the room below generation g. A line crosses it in a column that it owns, and goes
// sideways along a *run*. Each run gets a row once all of them are known, and a channel is as tall
// as its runs need.

// The kinds of run, in their order from the top of a channel.
pub type Tier = couples | siblings | twins | identical_twins | later_adoptions

// A row whose number isn't known yet.
pub type Level = symbols(Size) | names(Size) | ages(Size) | run(Size)

// Lines that have the same owner may share a column.
pub type Owner = union(Size) | nobody

// `feed` is the column where the line comes down into the run.
type Run { channel: Size, tier: Tier, feed: Int, left: Int, right: Int }

pub type Channels {
  owners: Map<(Size, Int), Owner> = Map(),
  runs: List<Run> = [],
  generations_with_ages: Set<Size> = Set(),
}

pub fn Channels.new() -> Channels { Channels {} }

pub fn Channels.is_free(self, channel: Size, x: Int, owner: Owner) -> Bool {
  current = @owners.get((channel, x)) else return true
  current == owner and owner is not :nobody
}

// A column that two owners reserve is then free to neither.
pub fn Channels.reserve(edit self, channel: Size, x: Int, owner: Owner) {
  @owners[(channel, x)] = if @is_free(channel, x, owner) { owner } else { :nobody }
}

pub fn Channels.add_row_of_ages(edit self, generation: Size) {
  _ = @generations_with_ages.add(generation)
}

// Adds a run that reaches from `feed` to each of `ends`.
pub fn Channels.add_run(edit self, channel: Size, tier: Tier, feed: Int, ends: [Int]) -> Level {
  var run = Run { channel, tier, feed, left: feed, right: feed }
  for x in ends {
    (run.left, run.right) = (min(run.left, x), max(run.right, x))
  }

  @runs.push(run)
  :run(@runs.size - 1)
}

// The row of each generation's symbols, and of each run.
pub type Rows { pub readonly symbols: List<Int>, runs: List<Int> }

pub fn Rows.of(self, level: Level) -> Int {
  match level {
    :symbols(generation) => @symbols[generation]
    :names(generation) => @symbols[generation] + 1
    :ages(generation) => @symbols[generation] + 2
    :run(run) => @runs[run]
  }
}

// A generation has rows of numbers, symbols, names and perhaps ages, and then its channel.
pub fn Channels.assign_rows(self, generation_count: Size) -> Rows {
  var waiting = Map<(Size, Tier), List<Size>>()
  for at, run in @runs { waiting.get_or_insert((run.channel, run.tier), []).push(at) }

  var rows = Rows { symbols: [], runs: List.filled(@runs.size, 0) }, top = 0
  for generation in 0..generation_count {
    rows.symbols.push(top + 1)
    top += if @generations_with_ages.has(generation) { 4 } else { 3 }
    for tier in Tier.all {
      group = waiting.get((generation, tier)) else []
      top += @stack_runs(group, top, edit rows.runs)
    }
  }

  rows
}

// Puts each of these runs in the first row from `top` that has room, and returns how many it used.
fn Channels.stack_runs(self, group: [Size], top: Int, edit rows: List<Int>) -> Size {
  var tracks = List<List<Run>>()
  for at in group.sorted_by(position => @runs[position].precedence()) {
    run = @runs[at]
    track =
      tracks.find_where(others => others.all(other => not run.touches(other))) else tracks.size
    tracks.grow_to(track + 1, [])
    tracks[track].push(run)
    rows[at] = top + track
  }

  tracks.size
}

// Of two runs that head the same way, the one that starts further along goes on top, where it
// doesn't cross the other.
fn Run.precedence(self) -> Int {
  if @feed * 2 < @left + @right { -@feed } else { @feed }
}

// A run that has no width is just part of a line that goes straight down.
fn Run.touches(self, other: Run) -> Bool {
  @left < @right
    and other.left < other.right
    and @left <= other.right + 1
    and other.left <= @right + 1
}
