// Counts the positions near each position, without comparing every pair of a dense scan.
import ./geometry { Vector }
import ./length

// A box around some positions, which is cut in two unless they're few.
data Region { low: Vector, high: Vector, size: Int, contents: Contents }

type Contents = listed(List<Vector>) | halves(List<Region>)

const few = 16

// How many of the positions are under `distance` from each one. That includes itself.
pub fn counts(positions: [Vector], distance: F64) -> List<Int> {
  if positions.is_empty() { return [] }
  whole = enclose(copy positions)
  positions.map(position => whole.count_near(position, distance))
}

fn enclose(take positions: List<Vector>) -> Region {
  var low = positions[0], high = positions[0]
  for position in positions {
    low = low.min(position)
    high = high.max(position)
  }

  // A box that's too small may have no float between its sides to cut it at.
  if positions.size <= few or (high - low).length() < length.nanometer {
    return Region { low, high, size: positions.size, contents: :listed(positions) }
  }

  longest = (high - low).dominant_axis()
  cut = low.mix(high, 0.5).component(longest)
  below = enclose(positions.filter(position => position.component(longest) < cut))
  above = enclose(positions.filter(position => position.component(longest) >= cut))
  Region { low, high, size: positions.size, contents: :halves([below, above]) }
}

fn Region.count_near(self, place: Vector, distance: F64) -> Int {
  to_nearest = (@low - place).max(place - @high).max(Vector.zero())
  if not length.is_under(to_nearest.length(), distance) { return 0 }

  to_farthest = (place - @low).max(@high - place)
  if length.is_under(to_farthest.length(), distance) { return @size }

  match @contents {
    :listed(positions) =>
      positions.count(each => length.is_under((each - place).length(), distance))
    :halves(regions) => regions.sum(region => region.count_near(place, distance))
  }
}
