// The walk-on-spheres method. A walk jumps to a random spot on the largest circle that fits, again
// and again, until it's next to a boundary.

part of region

pub type Count = Int where it >= 1
pub type Tolerance = F64 where 0.0 < it < 1.0

pub data Options {
  // The walks to make from each point, or to add. Four times as many halve the error.
  walks: Count = 10_000,
  // A walk is abandoned if this many jumps haven't brought it to a fixed boundary. Insulation takes
  // more of them: 100,000 suits most insulated plates.
  max_steps: Count = 1000,
  // How near a boundary a walk has to come, as a fraction of the longer side of the box around all
  // the boundaries. Keep it well below the smallest gap that matters.
  tolerance: Tolerance = 1e-9,
  seed: Int = 0,
}

pub data Outside { point: Point }

Outside is Shown {
  fn text(self) -> Text { "({@point.x}, {@point.y}) is outside the region" }
}

pub data OtherRegion {}

OtherRegion is Shown {
  fn text(self) -> Text {
    "the earlier result came from a different region: the boundaries, their order and the precision have to be the same"
  }
}

// A point's walks are split into batches for the cores to share. The split depends only on the
// number of walks, so the answer is the same on any machine.
const min_batch_size = 256
const max_batches = 64

// Walks from a point, and counts where the walks end.
pub fn Region.walk(self, point: Point, options: Options = Options {}) -> Influence fails Outside {
  claim fails == not @contains(point)
  claim if succeeds {
    result.hits.values().sum() + result.abandoned == options.walks
  }

  claim if succeeds { result.boundary_count == @boundary_count }
  claim if succeeds { identical(result.insulated, @insulated) }
  claim if succeeds { @is_origin_of(result, point) }

  if not @contains(point) { fail Outside { point } }
  @walk_inside(point, options)
}

// Gives what `walk` would for each point. If any are outside, it names the first and walks from
// none.
pub fn Region.walk_all(self, points: [Point], options: Options = Options {}) -> List<Influence>
    fails Outside {
  claim fails == points.any(point => not @contains(point))
  claim if succeeds {
    result.size == points.size and every influence in result {
      influence.hits.values().sum() + influence.abandoned == options.walks
        and influence.boundary_count == @boundary_count
    }
  }

  // A point's answer doesn't depend on the other points, or on its place among them.
  claim if succeeds {
    every at, influence in result { identical(influence, @walk(points[at], options)) }
  }

  if points.first_where(point => not @contains(point)) is some(point) { fail Outside { point } }
  parallel.map(points, point => @walk_inside(point, options))
}

// Makes `options.walks` more walks from an earlier result's point, and returns the counts of them
// all. They're new walks whatever the seed is. The earlier result has to come from this region, or
// from one that was made in the same way.
pub fn Region.walk_more(self, take earlier: Influence, options: Options = Options {}) -> Influence
    fails OtherRegion {
  spec previous = old earlier

  claim fails == not (previous.origin is some(from) and from.fingerprint == @fingerprint)
  claim if succeeds {
    result.walks == previous.walks + options.walks
      and result.hits.values().sum() + result.abandoned == result.walks
  }

  // No earlier count is lost.
  claim if succeeds {
    result.abandoned >= previous.abandoned
      and every boundary: Int { result.hits_on(boundary) >= previous.hits_on(boundary) }
  }

  // The new counts are the earlier ones plus those of the walks that were made.
  claim if succeeds {
    last Region.walk_inside returned made
      and result.abandoned == previous.abandoned + made.abandoned
      and every boundary: Int {
        result.hits_on(boundary) == previous.hits_on(boundary) + made.hits_on(boundary)
      }
  }

  claim before Region.walk_inside(_, point, given, _, _) {
    @is_origin_of(previous, point) and identical(given, options)
  }

  // The new result can be used just as the earlier one could.
  claim if succeeds {
    previous.origin is some(from)
      and @is_origin_of(result, from.point)
      and result.boundary_count == previous.boundary_count
      and identical(result.insulated, previous.insulated)
  }

  origin = earlier.origin else fail OtherRegion {}
  if origin.fingerprint != @fingerprint { fail OtherRegion {} }

  // Other options could choose another side of an insulated curve, which has another value. But if
  // no walk has arrived, there's nothing to mix, and the earlier side may be shut off.
  kept_start = if earlier.finished() > 0 { origin.start } else { none }
  var added = @walk_inside(origin.point, options, earlier.walks, kept_start)

  // Equal fingerprints don't prove that the same boundaries are insulated.
  // allow(slow-guard): it only looks at the boundaries that the added walks hit.
  added.take_insulation_of(earlier)

  var influence = earlier
  influence.add(added)
  influence.origin = added.origin
  influence
}

spec fn Region.is_origin_of(self, influence: Influence, point: Point) -> Bool {
  influence.origin is some(origin)
    and origin.fingerprint == @fingerprint
    and identical(origin.point, point)
}

// `made` is how many walks the point has had already.
fn Region.walk_inside(
  self,
  point: Point,
  options: Options,
  made: Int = 0,
  kept_start: Point? = none,
) -> Influence {
  claim result.walks == options.walks and result.boundary_count == @boundary_count
  claim identical(result.insulated, @insulated) and @is_origin_of(result, point)

  outset: Outset = if kept_start is some(start) {
    :on_stars(start)
  } else {
    @set_out(@frame.local(point), options)
  }

  seed = seed_at(point, options.seed)
  count = (options.walks / min_batch_size).clamp(1, max_batches)
  (size, spare) = (options.walks / count, options.walks % count)
  batches = parallel.filled_by(count, at => {
    // Every batch has a walk, so the earlier ones all took streams below `made`. Taking one again
    // would count the same walks twice, and narrow the margin with nothing learned.
    var rng = random.stream(seed, made + at)
    @walk_batch(outset, size + Int(at < spare), options, edit rng)
  })

  origin = Origin { fingerprint: @fingerprint, point, start: outset.start_on_stars() }
  var influence = Influence.empty(@boundary_count, @insulated, origin)
  for at, batch in batches {
    invariant influence.walks == at * size + min(at, spare)

    influence.add(batch)
  }

  influence
}

fn Region.walk_batch(
  self,
  outset: Outset,
  walks: Int,
  options: Options,
  edit rng: Rng,
) -> Influence {
  require walks >= 0

  claim terminates
  claim result.walks == walks and result.boundary_count == @boundary_count
  claim identical(result.insulated, @insulated)

  // Each walk has the batch's start, tolerance and step limit.
  claim before Region.walk_once(_, from, given, _) {
    identical(from, outset) and identical(given, options)
  }

  // Each walk is really made, and is counted as what it was.
  claim Region.walk_once.calls.size == walks
  claim result.abandoned == Region.walk_once.calls.count(call => call.result == :abandoned)
  claim every boundary: Int {
    result.hits_on(boundary) == Region.walk_once.calls.count(call => call.result == :hit(boundary))
  }

  var influence = Influence.empty(@boundary_count, @insulated)
  for _ in 0..walks { influence.record(@walk_once(outset, options, edit rng)) }

  influence
}

fn Region.walk_once(self, outset: Outset, options: Options, edit rng: Rng) -> Ending {
  claim before Region.walk_on_spheres(_, from, _, given, _) {
    outset is :on_spheres(start, _) and identical(from, start) and identical(given, options)
  }

  claim before Region.walk_on_stars(_, _, given, _) { identical(given, options) }
  claim if outset is :on_spheres(_, _) {
    last Region.walk_on_spheres returned ending and ending == result
  }

  claim if outset is :settled(ending) { result == ending }
  claim if outset is :on_stars(_) {
    last Region.walk_on_stars returned ending and ending == result
  }

  match outset {
    :on_spheres(start, survey) => @walk_on_spheres(start, survey, options, edit rng)
    :on_stars(start) => @walk_on_stars(start, options, edit rng)
    :settled(ending) => ending
  }
}

// How near a fixed wall a walk has to come. A start may be outside by as much as the slack, and a
// walk that jumped from there could get away.
fn Region.reach(self, options: Options) -> F64 { max(options.tolerance, 2.0 * @frame.slack.width) }

// The claims state this apart from the code, so that one slip can't change both.
spec fn Region.has_arrived(self, nearest: Nearest, options: Options) -> Bool {
  nearest.distance <= options.tolerance or nearest.distance <= 2.0 * @frame.slack.width
}

fn Region.walk_on_spheres(
  self,
  start: Point,
  start_survey: Survey,
  options: Options,
  edit rng: Rng,
) -> Ending {
  // A walk is only abandoned after all of its jumps, and never makes more.
  claim direction_at.calls.size <= options.max_steps
  claim if result is :abandoned { direction_at.calls.size == options.max_steps }

  // It's a hit just when its last search found a wall near enough, even at the step limit.
  claim if Walls.survey_after_jump never called {
    (result is :hit(_)) == @has_arrived(start_survey.nearest, options)
  } else {
    last Walls.survey_after_jump returned found
      and (result is :hit(_)) == @has_arrived(found.nearest, options)
  }

  // It only jumps if it hasn't arrived, and draws each angle from a full turn.
  claim before Walls.survey_after_jump(_, _, previous) {
    not @has_arrived(previous.nearest, options)
  }

  claim before direction_at(angle) {
    last Rng.float returned turns and identical(angle, tau * turns)
  }

  // A hit goes to the owner of the spot that it's near, and not just to the nearest wall.
  claim if result is :hit(boundary) { last Walls.owner returned owner and owner == boundary }

  reach = @reach(options)
  var position = start, survey = start_survey
  for _ in 0..options.max_steps {
    invariant if Walls.survey_after_jump never called {
      identical(survey, start_survey)
    } else {
      last Walls.survey_after_jump returned found and identical(survey, found)
    }

    if survey.nearest.distance <= reach { break }
    position += direction_at(tau * rng.float()) * survey.nearest.distance
    survey = @walls.survey_after_jump(position, survey)
  }

  if survey.nearest.distance <= reach {
    Survey { nearest, clearance } = survey
    :hit(@walls.owner(position, nearest, clearance, @frame.slack, :curve_takes_from_inside(start)))
  } else {
    :abandoned
  }
}

// Gives each point its own random numbers, so that the errors at different points are independent.
fn seed_at(point: Point, seed: Int) -> i128 {
  var mixed = u64.wrap(seed)
  for coordinate in [point.x, point.y] {
    var rng = random.new(mixed)
    mixed = rng.next() ^ (coordinate + 0.0).bits()  // Adding 0 turns -0 into 0.
  }

  mixed
}
