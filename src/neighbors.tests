import random
import vectors { vec3 }
import ./samples

// Gridded clouds have positions that coincide, and many that are exactly 0.1 apart.
test "the counts are those of comparing every pair" (seed: u32, is_gridded: Bool) {
  var rng = random.new(seed)
  scales = [0.0, 1e-300, 1e-9, 0.03, 0.1, 1.0]
  size = vec3(scales[rng.below(6)], scales[rng.below(6)], scales[rng.below(6)])
  origin = samples.any_vector(edit rng) * [0.0, 20_000.0][rng.below(2)]
  positions = List.filled_by(rng.below(200), _ => {
    place = samples.any_vector(edit rng)
    origin + (if is_gridded { place.map(F64.round) } else { place }).times(size)
  })

  expect counts(positions, 0.1)
    == positions.map(a => positions.count(b => (a - b).length() < 0.0999995))
}
