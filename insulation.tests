import math { tau }
import random { Rng }
import ./boxes { direction_at }
import ./shapes { at, circle }

// How an insulated path is drawn. It may be drawn twice, or over a fixed one.
type Layers = once | twice | over_fixed

// The roundings are those of a plate that's at the origin, near it and far from it.
table Scale | rounding: F64 {
  least     | 5e-15
  small     | 4e-14
  large     | 2e-12
}

data Drawing {
  corners: Int where 3 <= it <= 60,
  is_rough: Bool,
  is_closed: Bool,
  layers: Layers,
  scale: Scale,
  // Ends that should be equal miss by up to this many tenths of the rounding.
  tenths: Int where 1 <= it <= 10,
  seed: u8,
}

fn Drawing.insulation(self, miss: F64) -> Insulation {
  var rng = random.new(@seed)
  roughness = if @is_rough { 0.9 } else { 0.0 }

  // Along a longer wall, an angle's rounding would decide whether the corner at its end counts.
  path = circle(0.1, @corners).map(corner => corner * (1.0 - roughness * rng.float()))

  // Jumps need something fixed to aim for.
  var walls: List<Wall> = [
    Wall { from: at(-0.5, 0.5), to: at(0.5, 0.5), boundary: 0, kind: :curve },
  ]
  for layer in 1..=if @layers is :once { 1 } else { 2 } {
    for i in Int(not @is_closed)..@corners {
      walls.push(Wall {
        from: shaken(path[i], miss, edit rng),
        to: shaken(path[(i + 1) % @corners], miss, edit rng),
        boundary: layer,
        kind: :curve,
        is_insulated: layer == 2 or @layers is not :over_fixed,
      })
    }
  }

  Insulation(Walls(walls), Slack.of_rounding(@scale.rounding))
}

// Any two spots that this gives for one corner are within `miss` of each other.
fn shaken(corner: Point, miss: F64, edit rng: Rng) -> Point {
  corner + direction_at(tau * rng.float()) * (0.48 * miss * rng.float().sqrt())
}

// Returns the room at a spot, and then where a jump from there ends, which is often against a wall.
fn Insulation.rooms(self, position: Point, direction: Point) -> List<F64> {
  exposed = @exposed else panic("a wall is fixed")
  first = Footing { position }
  [first, @jump(first, direction, 0.5)].map(footing => {
    if @look(exposed, footing, 0.0) is :room(room) { room } else { 0.0 }
  })
}

// A longer jump would take in a part of the plate that's hidden, and give a wrong answer.
test "a jump is no longer among corners that miss by rounding than among equal ones" (
  drawing: Drawing,
) {
  equal = drawing.insulation(0.0)
  missed = drawing.insulation(drawing.scale.rounding * F64(drawing.tenths) / 10.0)
  var rng = random.new(drawing.seed)
  for _ in 0..300 {
    position = at(rng.float() - 0.5, rng.float() - 0.5) * 0.3
    direction = direction_at(tau * rng.float())
    truth = equal.rooms(position, direction)

    // A jump that grazes a wall ends further along it if the wall has moved.
    for i, room in missed.rooms(position, direction) { expect room <= truth[i] + 1e-6 }
  }
}

// Against a wall, a miss may shorten one jump. In the open, it would hold a walk up for thousands.
test "a jump in the open is no shorter among corners that miss by rounding" (drawing: Drawing) {
  equal = drawing.insulation(0.0)
  missed = drawing.insulation(drawing.scale.rounding * F64(drawing.tenths) / 10.0)
  var rng = random.new(drawing.seed)
  for _ in 0..300 {
    (position, up) = (at(rng.float() - 0.5, rng.float() - 0.5) * 0.3, at(0.0, 1.0))
    expect missed.rooms(position, up)[0] >= equal.rooms(position, up)[0] - 1e-6
  }
}
