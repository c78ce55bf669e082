// Joins the ends of segments that are meant to meet, but miss each other.

import ./boundaries { Point, key_of }
import ./frame { Frame }
import ./pieces { Piece }
import ./refusals { RegionProblem }
import ./walls { Wall }

data End { point: Point, boundary: Size }

// Returns the points at which an odd number of the counted segments end.
fn loose_ends(pieces: [Piece], is_counted: fn(Piece) -> Bool) -> List<End> {
  var loose = Map<(u64, u64), End>()
  for piece in pieces {
    if not is_counted(piece) { continue }
    for end in [piece.from, piece.to] {
      key = key_of(end)
      if loose.swap_remove(key) is none {
        loose[key] = End { point: end, boundary: piece.boundary }
      }
    }
  }

  loose.values()
}

// Makes ends equal if they miss by rounding, where segments are about as short as the precision.
// Each of those would be bridged or sealed to all the others around it, in a thicket of walls.
internal fn weld(edit pieces: [Piece], frame: Frame) {
  crowded = loose_ends(pieces, piece => {
    (frame.local(piece.to) - frame.local(piece.from)).length() <= 2.0 * frame.slack.width
  })

  // An end moves no further than the precision is widened to allow for rounding.
  reach = frame.slack.allowance_for(frame.slack.width)
  pairs = pair_up(crowded, frame, reach, reach).pairs
  mates = Map.of(pairs, ((end, mate)) => (key_of(end.point), mate.point))
  for edit piece in pieces {
    piece.from = mates.get(key_of(piece.from)) else piece.from
    piece.to = mates.get(key_of(piece.to)) else piece.to
  }
}

// Returns walls that join the ends that miss each other only by the slack, as a circle's do when
// it's drawn from 0 to tau. Any other loose end is refused, since walks would leak out through the
// gap.
internal fn bridge_gaps(pieces: [Piece], frame: Frame) -> List<Wall> fails RegionProblem {
  ends = loose_ends(pieces, piece => piece.kind is :outline)

  // The nearest ends go first, or one could lose its mate to an end of another joint.
  width = frame.slack.width
  near = pair_up(ends, frame, width, reach: width)
  further = pair_up(near.left, frame, width, reach: 3.0 * width)
  if further.left.first() is some(end) { fail :open_outline(end.point) }

  // A bridge is where two boundaries meet, so it belongs to the later one.
  (near.pairs + further.pairs).map(((end, mate)) => Wall {
    from: frame.local(end.point),
    to: frame.local(mate.point),
    boundary: max(end.boundary, mate.boundary),
    kind: :outline,
  })
}

data Pairing { pairs: List<(End, End)>, left: List<End> }

// Pairs ends that are within `reach`, in cells of a grid that touch. A cell is `width` wide.
fn pair_up(ends: [End], frame: Frame, width: F64, reach: F64) -> Pairing {
  var waiting = EndGrid(), pairs = List<(End, End)>()
  for end in ends {
    spot = frame.local(end.point)
    cell = (cell_of(spot.x, width), cell_of(spot.y, width))
    found =
      take_mate(edit waiting, cell, other => (frame.local(other.point) - spot).length() <= reach)
    if found is some(mate) {
      pairs.push((end, mate))
    } else {
      waiting.get_or_insert(cell, []).push(end)
    }
  }

  Pairing { pairs, left: waiting.values().flat_map(cell => cell) }
}

// An end waits in a grid until another lands beside it.
type EndGrid = Map<(Int, Int), List<End>>

fn cell_of(coordinate: F64, width: F64) -> Int {
  (coordinate / width).floor().to_int() else panic("a boundary lies within its frame")
}

// Removes an end that's near enough, from a cell or one that touches it.
fn take_mate(edit waiting: EndGrid, center: (Int, Int), is_near: fn(End) -> Bool) -> End? {
  for i in 0..9 {
    cell = (center.0 + i % 3 - 1, center.1 + i / 3 - 1)
    edit ends = waiting.get(cell) else continue
    at = ends.find_where(is_near) else continue
    mate = ends.swap_remove(at)
    if ends.is_empty() { _ = waiting.swap_remove(cell) }
    return mate
  }

  none
}
