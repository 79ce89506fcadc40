import random

// Returns the powers of a stretch that has so many chunks at each level, in dBFS.
fn stretch(parts: [(F64, Int)]) -> List<F64> {
  parts.flat_map(((level, chunks)) => List.filled(chunks, F64(10).pow(level / 10.0)))
}

fn first_level(powers: [F64]) -> Int { Threshold(:auto).next(powers).level }

test "the noise is rounded up, and the threshold stays within its limits" {
  levels = [-90.0, -55.0, -54.9, -40.1, -40.0, -39.9, -36.0, -35.9, 0.0]
  expect levels.map(noise => first_level(stretch([(noise, 1)])))
    == [-45, -45, -44, -30, -30, -29, -26, -25, -25]
  expect first_level([]) == -45 and first_level([0.0]) == -45
}

test "the noise is the next chunk after the quietest tenth" (seed: u32) {
  var rng = random.new(seed)
  quietest = -65.0 + 30.0 * rng.float()
  levels = List.filled_by(each(1, 9, 10, 11, 29, 1000), _ => quietest + 40.0 * rng.float())
  noise = levels.sorted_by(level => level)[levels.size / 10]
  found = first_level(stretch(levels.map(level => (level, 1))))
  expect F64(found) == (noise.ceil() + 10.0).clamp(-45.0, -25.0)
}

test "each whole stretch has its own threshold, and a short last one keeps the one before" {
  var threshold = Threshold(:auto), levels = List<Int>()
  for part in [(-45.5, 1000), (-40.5, 1000), (-50.5, 1000), (-47.5, 1000), (-9.0, 999), (0.0, 0)] {
    threshold = threshold.next(stretch([part]))
    levels.push(threshold.level)
  }

  expect levels == [-35, -30, -40, -37, -37, -37]
  expect threshold.lowest == -40 and threshold.highest == -30
}
