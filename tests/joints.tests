// Corners that miss each other by rounding act as equal ones do.

import math { pi, tau }
import random
import spherewalk { Boundary, Kind, Options, Region, Segment, Values, point }
import ../shapes { direction }
import ./checks { estimate_at, expect_about, patient }
import ./plates { bar, curve, moved, polygon }

test "lagging that's exported to 15 digits covers its pipe, and heat flows round it" {
  set_time_limit(120s)
  pipe = polygon(point(115.0, 105.0), 4.0, 360)
  lagging = moved(pipe, corner => corner.map(x => x.to_fixed(12).to_float() else panic("a number")))
  plate = bar().map(boundary => moved(boundary, corner => corner + point(100.0, 100.0)))
  region =
    Region(plate + [pipe, Boundary { ..lagging, kind: :curve }.insulated()], each(0.0, 0.002))
  influence = region.walk(point(109.0, 105.0), patient(100_000))
  expect influence.abandoned == 0 and influence.share(4) == 0.0
  expect_about(Values([100.0, 20.0, 0.0, 0.0, 60.0, 0.0]).estimate(influence), 86.7)
}

test "heat flows round a bent baffle whose halves cross at their ends" {
  set_time_limit(120s)
  left = curve([(5.0, 0.0), (15.0000000000001, 5.00000000000005)])
  right = curve([(14.9999999999999, 5.00000000000005), (25.0, 0.0)])
  baffle = Boundary { ..left, segments: left.segments + right.segments }.insulated()
  estimate = estimate_at(Region(bar() + [baffle]), [100.0, 20.0], point(7.0, 8.0), walks: 100_000)
  expect_about(estimate, 84.2)
}

test "a hole whose sides are each worked out by themselves takes no more steps for it" {
  set_time_limit(120s)
  segments = List.filled_by(10_000, i => {
    angle = tau * (F64(i) + 0.5) / 10_000.0
    middle = point(5015.0, 5005.0) + direction(angle) * (4.0 * (pi / 10_000.0).cos())
    half = point(-angle.sin(), angle.cos()) * (4.0 * (pi / 10_000.0).sin())
    Segment { from: middle - half, to: middle + half }
  })

  plate = bar().map(boundary => moved(boundary, corner => corner + point(5000.0, 5000.0)))
  region = Region(plate + [Boundary { segments }.insulated()])
  influence = region.walk(point(5009.0, 5005.0), Options { max_steps: 10_000 })
  expect influence.abandoned == 0
  expect_about(Values([100.0, 20.0, 0.0, 0.0, 0.0]).estimate(influence), 86.7)
}

// The precision may be finer than the hole's sides, or longer than several of them.
table Fineness | precision: F64 {
  exact        | 0.0
  exported     | 0.000002
  typed        | 0.02
  rough        | 0.2
}

test "walks round a hole need no more steps if its ends miss, with any precision" (
  fineness: Fineness,
  kind: Kind,
  is_far: Bool,
) {
  set_time_limit(120s)
  origin = point(1.0, 1.0) * if is_far { 5e6 } else { 100.0 }
  plate = bar().map(boundary => moved(boundary, corner => corner + origin))
  hole = Boundary { ..polygon(origin + point(15.0, 5.0), 4.0, 2000), kind }.insulated()

  // Two ends miss by up to 0.85 of the rounding.
  var rng = random.new(1)
  shaken =
    moved(hole, end => end + point(rng.float() - 0.5, rng.float() - 0.5) * (origin.x * 6e-15))

  // Many of the walks need more steps than this, so it shows if they need more still.
  options = Options { walks: 400, max_steps: 200 }
  [equal, missed] = [hole, shaken].map(boundary => {
    Region(plate + [boundary], fineness.precision)
      .walk(origin + point(10.9, 5.0), options)
      .finished()
  }) else panic("there are two")

  expect equal >= 200 and missed >= equal * 3 / 4
}
