// The walk-on-stars method (Sawhney and others, 2023), for a region with insulation. A jump's
// circle may take in insulation, so long as the walk can see all of the plate that's joined to it
// in there. A jump that meets insulation ends against it, and the walk goes on from there.

part of region

fn Region.walk_on_stars(self, start: Point, options: Options, edit rng: Rng) -> Ending {
  insulation = @insulation else panic("only a region with insulation is walked on stars")
  exposed = insulation.exposed else return :abandoned
  reach = @reach(options)
  var footing = Footing { position: start }, outlook = insulation.look(exposed, footing, reach)
  for _ in 0..options.max_steps {
    :room(room) = outlook else break
    footing = insulation.jump(footing, direction_at(tau * rng.float()), room)
    outlook = insulation.look(exposed, footing, reach)
  }

  :arrived(nearest) = outlook else return :abandoned
  :hit(exposed.owner(footing.position, nearest, @frame.slack, @frame.max_drift))
}
