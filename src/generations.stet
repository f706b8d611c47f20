// Sorts a family into generations, which count down the chart from 0.
import ./family { Family, Id, Refusal }
import ./spacing { Spacing }

// Returns each person's generation, starting from `current` and moving people only as their links
// require. Children are always below their parents, and twins level. Then, as far as that allows:
//
// 1. Full siblings are level.
// 2. A child is just one generation below each birth parent.
// 3. Partners are level.
// 4. A child is just one generation below each adoptive parent.
//
// Levelling the result again changes nothing, so an edit that doesn't affect it leaves it alone.
pub fn level(family: Family, current: [Int]) -> List<Int> {
  // A pass takes people in the order that it finds them, which it may then change. The first answer
  // that comes up twice is one that leads back to itself.
  var levels = without_gaps(current), seen = Set<List<Int>>()
  while seen.add(levels) { levels = level_once(family, levels) }
  levels
}

fn level_once(family: Family, current: [Int]) -> List<Int> {
  var spacing = Spacing.new(copy current)
  for child, person in family.people {
    for parent in person.parents() {
      if not spacing.keep_after(parent, child, 1) { fail Refusal.own_ancestor }
    }
  }

  // Oldest first, so that it's the latest link of a loop that has to stretch.
  ids = family.ids().sorted_by(id => spacing.positions[id])
  for id in ids {
    if not spacing.keep_at(family.born_with(id)[0], id, 0) { fail Refusal.twins_not_level }
  }

  var firstborn = Map<List<Id>, Id>()
  for id in ids {
    parents = family.people[id].birth_parents.sorted()
    if parents.size == 2 {
      _ = spacing.keep_at(firstborn.get_or_insert(parents, id), id, 0)
    }
  }

  for id in ids {
    for parent in family.people[id].birth_parents { _ = spacing.keep_at(parent, id, 1) }
  }

  for couple in family.couples { _ = spacing.keep_at(couple.first, couple.second, 0) }
  for id in ids {
    for parent in family.people[id].adoptive_parents { _ = spacing.keep_at(parent, id, 1) }
  }

  without_gaps(spacing.positions)
}

// Renumbers the generations from 0, so that none is empty.
pub fn without_gaps(generations: [Int]) -> List<Int> {
  var used = generations.sorted()
  used.dedup()
  generations.map(generation => used.partition_point(other => other < generation))
}

// Returns the Roman numeral that labels a generation. Generation 0 is "I".
pub fn numeral(generation: Size) -> Text {
  var text = "", left = generation + 1
  for (value, letters) in roman_digits {
    text.add(letters.repeat(left / value))
    left %= value
  }

  text
}

const roman_digits: List<(Int, Text)> = [
  (1000, "M"),
  (900, "CM"),
  (500, "D"),
  (400, "CD"),
  (100, "C"),
  (90, "XC"),
  (50, "L"),
  (40, "XL"),
  (10, "X"),
  (9, "IX"),
  (5, "V"),
  (4, "IV"),
  (1, "I"),
]
