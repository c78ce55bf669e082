// Checks a set of boundaries, and says which points they enclose.

part walks, stars

import math { tau }
import parallel
import random { Rng }
import splitmix
import ./boundaries { Boundary, Kind, Point, is_finite, key_of }
import ./bounds { Bounds }
import ./boxes { direction_at }
import ./influence { Ending, Influence, Insulated, Origin, is_fixed }
import ./insulation { Footing, Insulation }
import ./slack { Slack }
import ./starts { clear_spots, put_own_side_first }
import ./walls { Nearest, Wall, Walls }

pub type Region {
  pub readonly boundary_count: Size,
  fingerprint: u64,
  frame: Frame,
  walls: Walls,
  // Both of these are none if every boundary is fixed.
  insulated: Insulated,
  insulation: Insulation?,
}

// An Int is a boundary's position. `bad_precision` holds the coarsest that the outline allows.
pub type RegionProblem =
  | no_outline
  | not_finite(Int)
  | no_length(Int)
  | open_outline(Point)
  | bad_precision(F64)
  | far_curve(Int)
  | all_insulated

RegionProblem is Shown {
  fn text(self) -> Text {
    match self {
      :no_outline => "no boundary is part of an outline, so nothing is enclosed"
      :all_insulated => "every boundary is insulated, so nothing fixes the field's value"
      :not_finite(boundary) => "boundary {boundary} has a coordinate that isn't finite"
      :no_length(boundary) => "boundary {boundary} has no length"
      :open_outline(end) => "the outline has a loose end at ({end.x}, {end.y})"
      :bad_precision(coarsest) =>
        "the precision has to be from 0 to {coarsest}, a hundredth of the outline's longer side"
      :far_curve(boundary) =>
        "boundary {boundary} runs over {max_overhang} times the outline's longer side outside it"
    }
  }
}

// Where boundaries lie along each other, meet or cross, the latest in the list owns what they
// share. `precision` is how far apart things that are meant to touch may be in the drawing, in its
// own units. For numbers that were rounded to two decimals, that's 0.02.
pub fn Region.new(boundaries: [Boundary], precision: F64 = 0.0) -> Region fails RegionProblem {
  claim if succeeds { result.boundary_count == boundaries.size }
  claim if succeeds {
    (every at, boundary in boundaries { is_fixed(result.insulated, at) != boundary.is_insulated })
      and (result.insulation is none) == boundaries.all(boundary => not boundary.is_insulated)
  }

  spec is_sound = boundaries.any(boundary => boundary.kind is :outline)
    and boundaries.all(boundary => has_finite_length(boundary))
  spec box = outline_bounds(pieces_of(boundaries))

  // These are the only refusals, in the order that they're made.
  claim if not is_sound {
    fails :not_finite(_) or fails :no_length(_) or fails :no_outline
  } else if boundaries.all(boundary => boundary.is_insulated) {
    fails :all_insulated
  } else if first_far_curve(pieces_of(boundaries), box) is some(first) {
    fails :far_curve(named) and named == first
  } else if not (0.0 <= precision <= coarsest_precision(box)) {
    fails :bad_precision(_)
  } else {
    succeeds or fails :open_outline(_)
  }

  for at, boundary in boundaries {
    if boundary.segments.any(segment => not (is_finite(segment.from) and is_finite(segment.to))) {
      fail :not_finite(at)
    }

    // A true walk never hits a lone point, so its share would depend only on the tolerance.
    if boundary.segments.all(segment => segment.from == segment.to) { fail :no_length(at) }
  }

  if boundaries.all(boundary => boundary.kind is :curve) { fail :no_outline }
  if boundaries.all(boundary => boundary.is_insulated) { fail :all_insulated }

  var pieces = pieces_of(boundaries)
  outline = outline_bounds(pieces)
  if first_far_curve(pieces, outline) is some(at) { fail :far_curve(at) }

  coarsest = coarsest_precision(outline)
  if not (0.0 <= precision <= coarsest) { fail :bad_precision(coarsest) }

  frame = Frame.around(pieces, precision)
  var insulated: Insulated = none
  if boundaries.any(boundary => boundary.is_insulated) {
    insulated = Frozen.of(boundaries.map(boundary => boundary.is_insulated))
  }

  fingerprint = fingerprint_of(pieces, insulated, frame.slack)
  if insulated is not none { weld(edit pieces, frame) }
  var walls = bridge_gaps(loose_ends(pieces, piece => piece.kind is :outline), frame)
  for piece in pieces {
    (from, to) = (frame.local(piece.from), frame.local(piece.to))
    walls.push(Wall { from, to, boundary: piece.boundary, kind: piece.kind })
  }

  for edit wall in walls { wall.is_insulated = boundaries[wall.boundary].is_insulated }
  tree = Walls(walls)
  var insulation: Insulation? = none
  if insulated is not none { insulation = Insulation(tree, frame.slack) }

  Region { boundary_count: boundaries.size, fingerprint, frame, walls: tree, insulated, insulation }
}

// Hashes all that a region is made from, so that telling two apart doesn't take time by their size.
// It takes the pieces and not the walls, which can be the same after a plate is moved or scaled.
fn fingerprint_of(pieces: [Piece], insulated: Insulated, slack: Slack) -> u64 {
  var hash = splitmix.mix(slack.width.bits())
  for piece in pieces {
    role = Int(piece.kind is :curve) * 2 + Int(is_fixed(insulated, piece.boundary))
    (from, to) = (key_of(piece.from), key_of(piece.to))

    // Each piece is mixed by itself first, so that the processor can work on several at once.
    var mixed = u64(piece.boundary * 4 + role)
    for word in [from.0, from.1, to.0, to.1] { mixed = splitmix.mix(mixed) ^ word }
    hash = splitmix.mix(hash +% splitmix.mix(mixed))
  }

  hash
}

spec fn has_finite_length(boundary: Boundary) -> Bool {
  boundary.segments.any(segment => segment.from != segment.to)
    and every segment in boundary.segments {
      segment.from.x.is_finite()
        and segment.from.y.is_finite()
        and segment.to.x.is_finite()
        and segment.to.y.is_finite()
    }
}

// Whether a point is inside the outline and not in a hole. One on the outline counts as inside.
pub fn Region.contains(self, point: Point) -> Bool {
  local = @frame.local(point)

  // Nothing this far out is near a wall. The test also turns away infinities and NaNs.
  if not (local.x.abs() <= 1.0 and local.y.abs() <= 1.0) { return false }
  @walls.encloses(local, @frame.slack.width)
}

// A boundary's segment, in the user's coordinates.
data Piece { from: Point, to: Point, boundary: Size, kind: Kind }

// Leaves out the segments that have no length, so that nothing later has to allow for them.
fn pieces_of(boundaries: [Boundary]) -> List<Piece> {
  var pieces = List<Piece>()
  for at, boundary in boundaries {
    for segment in boundary.segments {
      if segment.from == segment.to { continue }
      pieces.push(Piece { from: segment.from, to: segment.to, boundary: at, kind: boundary.kind })
    }
  }

  pieces
}

fn outline_bounds(pieces: [Piece]) -> Bounds { bounds_of(pieces, piece => piece.kind is :outline) }

fn bounds_of(pieces: [Piece], is_counted: fn(Piece) -> Bool) -> Bounds {
  var bounds = Bounds.empty()
  for piece in pieces {
    if not is_counted(piece) { continue }
    bounds.take_in(piece.from)
    bounds.take_in(piece.to)
  }

  bounds
}

// How many of the outline's longer sides a curve may run outside its box. The tolerance and the
// rounding grow with the box around all the boundaries, so a longer curve would spoil the inside.
const max_overhang = 1000.0

// Returns the first boundary that runs further out than that, which can only be a curve.
fn first_far_curve(pieces: [Piece], outline: Bounds) -> Int? {
  limit = outline.widened(max_overhang)
  pieces.first_where(piece => not (limit.has(piece.from) and limit.has(piece.to)))?.boundary
}

// A precision that's coarser than this would blur the outline itself.
fn coarsest_precision(outline: Bounds) -> F64 {
  parts = outline.parts()
  outline.longer_side(parts) / 100.0 * parts
}

data End { point: Point, boundary: Size }

// Returns the points at which an odd number of the counted segments end.
fn loose_ends(pieces: [Piece], is_counted: fn(Piece) -> Bool) -> List<End> {
  var loose = Map<(u64, u64), End>()
  for piece in pieces {
    if not is_counted(piece) { continue }
    for end in [piece.from, piece.to] {
      key = key_of(end)
      if loose.swap_remove(key) is none {
        loose[key] = End { point: end, boundary: piece.boundary }
      }
    }
  }

  loose.values()
}

// Makes ends equal if they miss by rounding, where segments are about as short as the precision.
// Each of those would be bridged or sealed to all the others around it, in a thicket of walls.
fn weld(edit pieces: [Piece], frame: Frame) {
  crowded = loose_ends(pieces, piece => {
    (frame.local(piece.to) - frame.local(piece.from)).length() <= 2.0 * frame.slack.width
  })

  // An end moves no further than the precision is widened to allow for rounding.
  reach = frame.slack.allowance_for(frame.slack.width)
  pairs = pair_up(crowded, frame, reach, reach).pairs
  mates = Map.of(pairs, ((end, mate)) => (key_of(end.point), mate.point))
  for edit piece in pieces {
    piece.from = mates.get(key_of(piece.from)) else piece.from
    piece.to = mates.get(key_of(piece.to)) else piece.to
  }
}

// Returns walls that join the ends that miss each other only by the slack, as a circle's do when
// it's drawn from 0 to tau. Any other loose end is refused, since walks would leak out through the
// gap.
fn bridge_gaps(ends: [End], frame: Frame) -> List<Wall> fails RegionProblem {
  // The nearest ends go first, or one could lose its mate to an end of another joint.
  width = frame.slack.width
  near = pair_up(ends, frame, width, reach: width)
  further = pair_up(near.left, frame, width, reach: 3.0 * width)
  if further.left.first() is some(end) { fail :open_outline(end.point) }

  // A bridge is where two boundaries meet, so it belongs to the later one.
  (near.pairs + further.pairs).map(((end, mate)) => Wall {
    from: frame.local(end.point),
    to: frame.local(mate.point),
    boundary: max(end.boundary, mate.boundary),
    kind: :outline,
  })
}

data Pairing { pairs: List<(End, End)>, left: List<End> }

// Pairs ends that are within `reach`, in cells of a grid that touch. A cell is `width` wide.
fn pair_up(ends: [End], frame: Frame, width: F64, reach: F64) -> Pairing {
  var waiting = EndGrid(), pairs = List<(End, End)>()
  for end in ends {
    spot = frame.local(end.point)
    cell = (cell_of(spot.x, width), cell_of(spot.y, width))
    found =
      take_mate(edit waiting, cell, other => (frame.local(other.point) - spot).length() <= reach)
    if found is some(mate) {
      pairs.push((end, mate))
    } else {
      waiting.get_or_insert(cell, []).push(end)
    }
  }

  Pairing { pairs, left: waiting.values().flat_map(cell => cell) }
}

// An end waits in a grid until another lands beside it.
type EndGrid = Map<(Int, Int), List<End>>

fn cell_of(coordinate: F64, width: F64) -> Int {
  (coordinate / width).floor().to_int() else panic("a boundary lies within its frame")
}

// Removes an end that's near enough, from a cell or one that touches it.
fn take_mate(edit waiting: EndGrid, center: (Int, Int), is_near: fn(End) -> Bool) -> End? {
  for i in 0..9 {
    cell = (center.0 + i % 3 - 1, center.1 + i / 3 - 1)
    edit ends = waiting.get(cell) else continue
    at = ends.find_where(is_near) else continue
    mate = ends.swap_remove(at)
    if ends.is_empty() { _ = waiting.swap_remove(cell) }
    return mate
  }

  none
}

// A region's own coordinates, in which the box around its boundaries is centered on the origin and
// has a longer side of 1. So squared distances can't overflow, and a small region that's far from
// the user's origin is walked as precisely as any other.
data Frame {
  center: Point,
  // The longer side is `size` times `parts`, since it may be too large for one F64.
  size: F64,
  parts: F64,
  slack: Slack,
}

fn Frame.around(pieces: [Piece], precision: F64) -> Frame {
  bounds = bounds_of(pieces, _ => true)
  (low, high, parts) = (bounds.low, bounds.high, bounds.parts())
  size = bounds.longer_side(parts)
  reach = low.abs().max(high.abs())
  center = low + (high / parts - low / parts) * (parts / 2.0)
  slack = Slack.for_magnitude(max(reach.x, reach.y) / parts / size)
  Frame { center, size, parts, slack: slack.with_precision(precision / size / parts) }
}

fn Frame.local(self, point: Point) -> Point { (point - @center) / @size / @parts }
