// Moves a branch or one person about the chart by hand.
import ./chart { Chart, Place, generations_of, place_at }
import ./family { Family, Id }
import ./generations
import ./placing
import ./relatedness { keeps_shares, shares_follow_from_births }

// Returns the person, their descendants, and any partner of those who has no parents on the chart.
pub fn branch_of(family: Family, root: Id) -> Set<Id> {
  var branch = family.descendants_of(root)
  for id in branch.keys() {
    for partner in family.partners_of(id) {
      if family.people[partner].parents().is_empty() { _ = branch.add(partner) }
    }
  }

  branch
}

// Moves a group sideways, keeping its shape, and up or down by `steps` generations. All their
// relatives change generation too, so that only shifts them against people whom they aren't joined
// to. Anybody who's in the way where they end up steps aside.
pub fn shift(original: Chart, group: Set<Id>, columns: Int, steps: Int = 0) -> Chart {
  claim if succeeds { result.family == original.family }
  claim if succeeds { keeps_shares(original, result) } by {
    shares_follow_from_births(original, result)
  }

  relatives = original.family.relatives_of(group.keys())
  var levels = generations_of(original.places)
  for id in relatives { levels[id] += steps }

  var places = List<Place>()
  for id, generation in generations.without_gaps(levels) {
    column = original.places[id].column + if group.has(id) { columns } else { 0 }
    places.push(place_at(generation, column))
  }

  Chart.new(original.family, placing.without_overlaps(places, [group, relatives]))
}
