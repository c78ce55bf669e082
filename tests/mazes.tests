// Draws fixed and insulated strokes on a small grid, where they often overlap, meet and cross. Each
// cell is four triangles, and a flood through those says what a walk can reach.

import spherewalk { Boundary, Options, Point, point }
import ./checks { patient }
import ./placings { PlatePlacing }
import ./plates { chopped, curve }

// Cells are 2 wide, so that their centers are whole too. The plate is from 0 to 6.
type Spot = (Int, Int)
type Edge = (Spot, Spot)
type Cell = Int where 0 <= it <= 3
type Turn = Int where 0 <= it < 8

const headings: List<Spot> = [(2, 0), (1, 1), (0, 2), (-1, 1), (-2, 0), (-1, -1), (0, -2), (1, -1)]

data Stroke { from: (Cell, Cell), heading: Turn, cells: Cell, is_fixed: Bool, is_chopped: Bool }

// `hole` is a cell that's cut out of the plate.
data Maze { before: List<Stroke>, fixed_sides: [Bool; 4], hole: (Cell, Cell), after: List<Stroke> }

data Path { spots: List<Spot>, boundary: Boundary }

fn point_of(spot: Spot) -> Point { point(F64(spot.0), F64(spot.1)) }

fn edge_of(a: Spot, b: Spot) -> Edge { (min(a, b), max(a, b)) }

// A stroke may run up to a cell outside the plate.
fn Stroke.path(self) -> Path {
  (dx, dy) = headings[@heading]
  steps = (@cells + 1) * (1 + @heading % 2)
  spots = List
    .filled_by(steps + 1, i => (2 * @from.0 + i * dx, 2 * @from.1 + i * dy))
    .filter(((x, y)) => -2 <= x <= 8 and -2 <= y <= 8)
  whole = Boundary.curve([point_of(spots[0]), point_of(spots[spots.size - 1])])
  boundary =
    chopped(Boundary { ..whole, is_insulated: not @is_fixed }, if @is_chopped { 7 } else { 1 })
  Path { spots, boundary }
}

fn outline_path(spots: [Spot], is_insulated: Bool) -> Path {
  Path { spots, boundary: Boundary { ..Boundary.outline(spots.map(point_of)), is_insulated } }
}

fn Maze.paths(self) -> List<Path> {
  sides = List.filled_by(4, side => {
    far = 6 * (side / 2)
    spots = List.filled_by(4, i => if side % 2 == 0 { (2 * i, far) } else { (far, 2 * i) })
    outline_path(spots, is_insulated: not @fixed_sides[side])
  })

  (x, y) = (2 * @hole.0, 2 * @hole.1)
  hole = outline_path([(x, y), (x + 2, y), (x + 2, y + 2), (x, y + 2), (x, y)], is_insulated: true)
  holes: List<Path> = if x < 6 and y < 6 { [hole] } else { [] }
  @before.first_items(6).map(stroke => stroke.path())
    + sides
    + holes
    + @after.first_items(8).map(stroke => stroke.path())
}

data Triangle { corners: [Spot; 3] }

fn Triangle.edges(self) -> List<Edge> {
  List.filled_by(3, i => edge_of(@corners[i], @corners[(i + 1) % 3]))
}

fn Triangle.middle(self) -> Point {
  (point_of(@corners[0]) + point_of(@corners[1]) + point_of(@corners[2])) / 3.0
}

fn all_triangles() -> List<Triangle> {
  List.filled_by(100, i => {
    (x, y) = (i / 4 % 5 * 2 - 1, i / 20 * 2 - 1)
    (a, b) = (headings[i % 4 * 2 + 1], headings[(i + 1) % 4 * 2 + 1])
    Triangle { corners: [(x, y), (x + a.0, y + a.1), (x + b.0, y + b.1)] }
  })
}

// Returns, for each triangle, the fixed boundaries that no insulation parts it from.
fn reachable(paths: [Path], triangles: [Triangle]) -> List<Set<Int>> {
  var owners = Map<Edge, Int>()
  for at, path in paths {
    for i in 1..path.spots.size { owners[edge_of(path.spots[i - 1], path.spots[i])] = at }
  }

  var rooms = List.filled_by(triangles.size, i => i), beside = Map<Edge, Int>()
  var found = List<(Int, Int)>()
  for at, triangle in triangles {
    for edge in triangle.edges() {
      if owners.get(edge) is some(owner) {
        if paths[owner].boundary.is_insulated { continue }
        found.push((at, owner))
      }

      (old_room, new_room) = (rooms[beside.get_or_insert(edge, at)], rooms[at])
      rooms = rooms.map(room => if room == old_room { new_room } else { room })
    }
  }

  rooms.map(room => Set.of(found.filter(pair => rooms[pair.0] == room).map(pair => pair.1)))
}

test "walks reach only what no insulation parts them from, and are abandoned just if that's nothing" (
  maze: Maze,
  placing: PlatePlacing,
) {
  (paths, triangles) = (maze.paths(), all_triangles())
  (allowed, positions) = (reachable(paths, triangles), List.filled_by(triangles.size, i => i))

  // A walk that got out would reach this fence.
  fence = curve([(-3.0, -3.0), (9.0, -3.0), (9.0, 9.0), (-3.0, 9.0), (-3.0, -3.0)])
  region = placing.region(paths.map(path => path.boundary) + [fence])
  for at, triangle in triangles {
    if not region.contains(placing.place(triangle.middle())) { continue }
    options = if allowed[at].is_empty() { Options { walks: 1, max_steps: 100 } } else { patient(2) }
    influence = region.walk(placing.place(triangle.middle()), options)
    expect allowed[at].has_all(Set.of(influence.hits.keys()))
    expect influence.abandoned == Int(allowed[at].is_empty())

    // From a corner, they all keep to one of the rooms that meet there.
    corner = triangle.corners[1]
    hits = Set.of(
      region.walk(placing.place(point_of(corner)), Options { walks: 3, max_steps: 100 }).hits.keys()
    )
    expect positions.any(
      other => triangles[other].corners.has(corner) and allowed[other].has_all(hits)
    )
  }
}
