// The errors are only honest if jumps favor no direction, and no walk depends on another.

import spherewalk { Boundary, Options, Point, Region, point }
import ../shapes { circle, sides_of }

// A circle, whose sides are each a boundary. From its center they all have the same share.
fn dial(sides: Int) -> Region { Region(sides_of(circle(1.0, sides))) }

// Returns each side's hits, by walks from the center that all arrive with their first jump.
fn spin(sides: Int, walks: Int) -> List<Int> {
  influence = dial(sides).walk(point(0.0, 0.0), Options { walks, max_steps: 1, tolerance: 1e-4 })
  expect influence.abandoned == 0
  List.filled_by(sides, side => influence.hits_on(side))
}

// Checks the mean of some squared misses, each of which is in units of its own standard deviation.
// Walks that are repeated make it too large, and luck that's shared makes it too small.
fn expect_usual_scatter(squares: [F64]) {
  count = F64(squares.size)
  expect (squares.sum() / count - 1.0).abs() <= 4.0 * (2.0 / count).sqrt()
}

test "jumps go every way, and none much more often than another" {
  // Each side expects 100 hits, give or take 10.
  expect spin(3000, 300_000).all(hits => 50 <= hits <= 150)
}

test "however many walks there are, their hits scatter as independent ones would" {
  walks = each(2000, 4096, 10_000, 16_384, 100_000)
  mean = F64(walks) / 1000.0
  expect_usual_scatter(spin(1000, walks).map(hits => (F64(hits) - mean).powi(2) / mean))
}

// Checks that two lists of shares of about a half, from 100 walks each, had separate luck.
fn expect_unrelated(first: [F64], second: [F64]) {
  variance = 2.0 * 0.25 / 100.0
  expect_usual_scatter(List.filled_by(first.size, i => (first[i] - second[i]).powi(2) / variance))
}

// A long strip through the origin. Its first side has a share of a half all along its middle line.
fn strip(along: Point) -> Region {
  (ahead, aside) = (along * 1000.0, point(-along.y, along.x))
  side = [aside - ahead, aside + ahead]
  rest = [side[1], ahead - aside, -ahead - aside, side[0]]
  Region([Boundary.outline(side), Boundary.outline(rest)])
}

test "the errors at different points are independent, along any line" {
  along = each(point(1.0, 0.0), point(0.0, 1.0), point(1.0, 1.0), point(1.0, -1.0))
  points = List.filled_by(201, i => along * F64(i - 100))
  influences = strip(along).walk_all(points, Options { walks: 100, tolerance: 1e-6 })
  shares = influences.map(influence => influence.share(0))

  // Each point is compared with its neighbor, and with its mirror image.
  expect_unrelated(shares[..200], shares[1..])
  expect_unrelated(shares[..100], shares[101..].reversed())
}

test "added walks don't repeat the earlier ones, though they have the same seed" {
  (walks, rounds) = each((1, 2000), (300, 10), (1000, 4), (10_000, 2), (20_000, 3))
  (region, options) = (dial(1000), Options { walks, max_steps: 1, tolerance: 1e-4 })
  var influence = region.walk(point(0.0, 0.0), options)
  for _ in 1..rounds { influence = region.walk_more(influence, options) }
  expect influence.finished() == walks * rounds

  mean = F64(walks * rounds) / 1000.0
  expect_usual_scatter(
    List.filled_by(1000, side => (F64(influence.hits_on(side)) - mean).powi(2) / mean)
  )
}
