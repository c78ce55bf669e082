import math { pi }
import ./boundaries { Boundary }
import ./shapes { at, circle, ring, sides_of, square }

// Whether a share is within four standard deviations of the true chance.
fn is_near(influence: Influence, boundary: Int, chance: F64) -> Bool {
  deviation = (chance * (1.0 - chance) / F64(influence.walks)).sqrt()
  (influence.share(boundary) - chance).abs() <= 4.0 * deviation
}

test "a square's top side has the share that its Fourier series gives" {
  point = each(at(0.5, 0.5), at(0.25, 0.75), at(0.9, 0.2))
  var chance = 0.0
  for n in 1..100 by 2 {
    k = pi * F64(n)
    chance += 4.0 / k * (k * point.x).sin() * (k * point.y).sinh() / k.sinh()
  }

  influence = Region(square()).walk(point)
  expect influence.abandoned == 0 and is_near(influence, 2, chance)
}

test "between two circles, the field follows the logarithm of the radius" {
  region = Region([ring(circle(1.0, 64)), ring(circle(4.0, 64))])
  influence = region.walk(at(0.0, 1.5), Options { walks: 4000 })
  expect is_near(influence, 1, (1.5).ln() / (4.0).ln())
}

test "a curve takes the walks from both of its sides, and lets none through" {
  region = Region(square() + [Boundary.curve([at(0.5, 0.0), at(0.5, 1.0)])])
  (left, right) = (region.walk(at(0.4, 0.5)), region.walk(at(0.6, 0.5)))
  expect left.hits_on(1) == 0 and right.hits_on(3) == 0
  expect left.share(4) > 0.7 and right.share(4) > 0.7
}

test "a point outside is refused" {
  point = each(at(1.001, 0.5), at(-3.0, 7.0), at(F64.nan(), 0.5))
  expect Region(square()).walk(point) fails Outside { .. }
}

test "every walk from a point on a boundary hits that boundary" {
  options = Options { walks: 50, tolerance: each(1e-6, 1e-300) }
  point = each(at(1.0, 0.3), at((1.0).nextafter(2.0), 0.3))
  expect Region(square()).walk(point, options).hits_on(1) == 50
}

test "walks that reach the step limit are abandoned, and one that arrives on its last step isn't" {
  // One jump from the center ends within 0.05 of a side if it's within acos(0.9) of an axis.
  options = Options { max_steps: 1, tolerance: 0.05 }
  influence = Region(square()).walk(at(0.5, 0.5), options)
  expect (F64(influence.finished()) / 10_000.0 - 4.0 * (0.9).acos() / pi).abs() <= 0.02
  expect influence.finished() + influence.abandoned == 10_000
}

test "a seed repeats its answer, and another seed or point has other luck" {
  region = Region(sides_of(circle(1.0, 12)))
  options = Options { walks: 300 }
  first = region.walk(at(0.0, 0.0), options)
  expect first.shares() == region.walk(at(-0.0, 0.0), options).shares()
  expect first.shares() != region.walk(at(0.0, 0.0), Options { ..options, seed: -1 }).shares()
  expect first.shares() != region.walk(at(1e-300, 0.0), options).shares()
}

test "the shares don't depend on the region's size or position" {
  (low, high) = each((0.0, 1e-300), (-1.2e308, 1.2e308), (5e6, 5e6 + 0.001))
  middle = low / 2.0 + high / 2.0
  influence = Region(square(low, high)).walk(at(middle, middle), Options { walks: 4000 })
  expect influence.abandoned == 0 and is_near(influence, 0, 0.25) and is_near(influence, 1, 0.25)
}

test "every walk is made, however they split into batches" {
  walks = each(1, 255, 256, 511, 513, 16_383, 16_384, 16_447)
  influence = Region(square()).walk(at(0.3, 0.5), Options { walks, max_steps: 2, tolerance: 0.05 })
  expect influence.walks == walks and influence.hits.values().sum() + influence.abandoned == walks
}

test "batches don't repeat each other's walks" {
  influence = Region(sides_of(circle(1.0, 30))).walk(at(0.0, 0.0), Options { walks: 512 })
  expect influence.hits.any((_, count) => count % 2 == 1)
}

test "a point gets the same answer alone as among others" {
  region = Region(square())
  points = [at(0.5, 0.5), at(0.1, 0.7), at(1.0, 1.0), at(0.5, 0.5)]
  options = Options { walks: 600, seed: 9 }
  expect region.walk_all(points, options) == points.map(point => region.walk(point, options))
  expect region.walk_all([]).is_empty()
}

test "a list of points is refused for the first that's outside" {
  _ = Region(square()).walk_all([at(0.5, 0.5), at(2.0, 0.5), at(3.0, 0.5)]) catch outside {
    expect "{outside}" == "(2, 0.5) is outside the region"
    return
  }

  expect false
}

test "the default tolerance suits a strip that's a million times as long as it's wide" {
  strip = sides_of([at(0.0, 0.0), at(1e6, 0.0), at(1e6, 1.0), at(0.0, 1.0)])
  expect is_near(Region(strip).walk(at(5e5, 0.3)), 2, 0.3)
}

test "no two points, seeds or batches share their random numbers" {
  coordinates = [0.0, 5e-324, 0.5, 1.0, (1.0).nextafter(2.0), -1.0, 2.0, 1e300]
  seeds = [0, 1, 2, -1, 256, 1 << 32, Int.min_value(), Int.max_value()]
  var seen = Set<u64>()
  for seed in seeds {
    for x in coordinates {
      for y in coordinates {
        for batch in 0..max_batches {
          // Taking several numbers also finds a stream that's just a step behind another.
          var rng = random.stream(seed_at(at(x, y), seed), batch)
          for _ in 0..3 { seen.add(rng.next()) }
        }
      }
    }
  }

  expect seen.size == seeds.size * coordinates.size * coordinates.size * max_batches * 3
}

// The plain version walks in the user's coordinates, and looks at every segment before each jump.
// It shares only its random numbers with the real one.
fn plain_nearest(boundaries: [Boundary], position: Point) -> (F64, Int) {
  var least = F64.infinity(), owner = 0
  for index, boundary in boundaries {
    for segment in boundary.segments {
      along = segment.to - segment.from
      part = ((position - segment.from).dot(along) / along.length_squared()).clamp(0.0, 1.0)
      distance = (segment.from * (1.0 - part) + segment.to * part - position).length()
      if distance <= least { (least, owner) = (distance, index) }
    }
  }

  (least, owner)
}

// Returns the boundary that a walk hits, or none if it's abandoned.
fn plain_walk(
  boundaries: [Boundary],
  start: Point,
  reach: F64,
  max_steps: Int,
  edit rng: Rng,
) -> Int? {
  var position = start, jumps = 0
  loop {
    (distance, owner) = plain_nearest(boundaries, position)
    if distance <= reach { return owner }
    if jumps == max_steps { return none }
    angle = 2.0 * pi * rng.float()
    position += at(angle.cos(), angle.sin()) * distance
    jumps += 1
  }
}

test "every walk ends where the plain version's does" (seed: Int) {
  // An L whose longer side is 30, with a hole and a curve.
  corners = [
    at(0.0, 0.0),
    at(30.0, 1.0),
    at(29.0, 10.0),
    at(12.0, 9.0),
    at(11.0, 25.0),
    at(1.0, 24.0),
  ]
  boundaries = sides_of(corners)
    + sides_of([at(4.0, 15.0), at(8.0, 16.0), at(5.0, 20.0)])
    + [Boundary.curve([at(14.0, 3.0), at(18.0, 6.0), at(22.0, 4.0)])]

  // The last case has as many batches as there can be, and they aren't all the same size.
  (walks, batches, max_steps, tolerance) =
    each((100, 1, 1000, 1e-9), (100, 1, 28, 1e-9), (600, 2, 9, 1e-4), (17_000, 64, 1, 0.05))
  start = at(9.0, 7.0)
  var endings = List<Int?>()
  for batch in 0..batches {
    var rng = random.stream(seed_at(start, seed), batch)
    for _ in batch..walks by batches {
      endings.push(plain_walk(boundaries, start, 30.0 * tolerance, max_steps, edit rng))
    }
  }

  influence = Region(boundaries).walk(start, Options { walks, max_steps, tolerance, seed })
  expect influence.abandoned == endings.count(ending => ending is none)
  for boundary in 0..boundaries.size {
    expect influence.hits_on(boundary) == endings.count(ending => ending == boundary)
  }
}

// Some walks that are made together. Over 511 take two batches.
data Round {
  walks: Int where 1 <= it <= 600,
  max_steps: Int where 1 <= it <= 6,
  seed: Int where 0 <= it <= 1,
  is_coarse: Bool,
}

test "every added walk ends where the plain version's does" (rounds: [Round; 3]) {
  boundaries = sides_of([at(10.0, 0.0), at(40.0, 1.0), at(21.0, 25.0)])
  (region, start) = (Region(boundaries), at(20.0, 7.0))
  var endings = List<Int?>(), latest: Influence? = none
  for round in rounds {
    Round { walks, max_steps, seed, is_coarse } = round
    tolerance = if is_coarse { 0.05 } else { 0.002 }
    (made, batches) = (endings.size, 1 + Int(walks > 511))
    for batch in 0..batches {
      var rng = random.stream(seed_at(start, seed), made + batch)
      for _ in batch..walks by batches {
        endings.push(plain_walk(boundaries, start, 30.0 * tolerance, max_steps, edit rng))
      }
    }

    options = Options { walks, max_steps, tolerance, seed }
    influence = if latest is some(earlier) {
      region.walk_more(earlier, options)
    } else {
      region.walk(start, options)
    }

    expect influence.walks == endings.size
    expect influence.abandoned == endings.count(ending => ending is none)
    for boundary in 0..boundaries.size {
      expect influence.hits_on(boundary) == endings.count(ending => ending == boundary)
    }

    latest = influence
  }
}
