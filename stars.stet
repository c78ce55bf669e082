// The walk-on-stars method (Sawhney and others, 2023), for a region with insulation. A jump's
// circle may take in insulation, so long as the walk can see all of the plate that's joined to it
// in there. A jump that meets insulation ends against it, and the walk goes on from there.

part of region

fn Region.walk_on_stars(self, start: Point, options: Options, edit rng: Rng) -> Ending {
  // Every jump counts, wherever it ends. A walk that has anything to hit is only abandoned after
  // all of its jumps.
  claim Insulation.jump.calls.size <= options.max_steps
  claim if result is :abandoned and @insulation?.exposed is not none {
    Insulation.jump.calls.size == options.max_steps
  }

  // It's a hit just when its last look says that it has arrived, even at the step limit.
  claim if Insulation.look never called {
    result is :abandoned
  } else {
    last Insulation.look returned seen and (result is :hit(_)) == (seen is :arrived(_))
  }

  claim before Insulation.look(_, _, _, near) { identical(near, @reach(options)) }
  claim if result is :hit(boundary) { last Walls.owner returned owner and owner == boundary }

  insulation = @insulation else panic("only a region with insulation is walked on stars")
  exposed = insulation.exposed else return :abandoned
  reach = @reach(options)
  var footing = Footing { position: start }, outlook = insulation.look(exposed, footing, reach)
  for _ in 0..options.max_steps {
    invariant last Insulation.look returned seen and identical(outlook, seen)

    :room(room) = outlook else break
    footing = insulation.jump(footing, direction_at(tau * rng.float()), room)
    outlook = insulation.look(exposed, footing, reach)
  }

  :arrived(nearest) = outlook else return :abandoned
  :hit(exposed.owner(footing.position, nearest, clearance: none, @frame.slack))
}
