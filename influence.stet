// Counts where the walks from one point ended.

import ./boundaries { Point }

// A boundary is known by its position in the list that the region was made from.
pub type Influence {
  pub readonly boundary_count: Size,
  internal readonly insulated: Insulated = none,
  // This is none for a batch, which is only a part of a result.
  internal origin: Origin? = none,
  pub readonly walks: Int = 0,
  // Boundaries that no walk reached are left out, since there may be far more of them than walks.
  pub readonly hits: Map<Int, Int> = Map(),
  // The walks that reached the step limit before any fixed boundary.
  pub readonly abandoned: Int = 0,
}
  claim @hits.values().sum() + @abandoned == @walks
  claim 0 <= @abandoned <= @walks
  claim every boundary, count in @hits { 0 <= boundary < @boundary_count and count > 0 }
  claim every boundary, _ in @hits { is_fixed(@insulated, boundary) }

// Where a result's walks were made, so that more can be added.
internal data Origin {
  fingerprint: u64,
  // This is in the user's coordinates.
  point: Point,
  // Where walks among insulation start, in the region's own coordinates. For a point on an
  // insulated curve, that's beside it, on one of its sides.
  start: Point?,
}

// Whether each boundary is insulated, or none if they're all fixed. A region's points share it.
internal type Insulated = Frozen<List<Bool>>?

internal fn is_fixed(insulated: Insulated, boundary: Int) -> Bool {
  not (insulated is some(flags) and flags.value[boundary])
}

internal type Ending = hit(Int) | abandoned

internal fn Influence.empty(
  boundary_count: Size,
  insulated: Insulated = none,
  origin: Origin? = none,
) -> Influence {
  Influence { boundary_count, insulated, origin }
}

// Counts one more walk.
internal fn Influence.record(edit self, ending: Ending) {
  require if ending is :hit(boundary) {
    0 <= boundary < @boundary_count and is_fixed(@insulated, boundary)
  }

  claim @walks == old @walks + 1 and @boundary_count == old @boundary_count
  claim identical(@insulated, old @insulated)
  claim @abandoned == old @abandoned + Int(ending is :abandoned)
  claim every boundary: Int {
    @hits_on(boundary) == (old self).hits_on(boundary) + Int(ending == :hit(boundary))
  }

  @walks += 1
  match ending {
    :hit(boundary) => @hits.increment(boundary)
    :abandoned => @abandoned += 1
  }
}

// Counts some further walks from the same point.
internal fn Influence.add(edit self, other: Influence) {
  require other.boundary_count == @boundary_count
  proved require identical(other.insulated, @insulated)

  claim @walks == old @walks + other.walks and @boundary_count == old @boundary_count
  claim identical(@insulated, old @insulated) and identical(@origin, old @origin)
  claim @abandoned == old @abandoned + other.abandoned
  claim every boundary: Int {
    @hits_on(boundary) == (old self).hits_on(boundary) + other.hits_on(boundary)
  }

  @walks += other.walks
  @abandoned += other.abandoned
  entries = other.hits.entry_list()
  for at, entry in entries {
    invariant @hits.values().sum() == (old @hits).values().sum() + other.hits.values()[..at].sum()
    invariant every boundary: Int {
      (@hits.get(boundary) else 0)
        == (old self).hits_on(boundary)
          + if entries[..at].any(done => done.key == boundary) {
            other.hits_on(boundary)
          } else {
            0
          }
    }

    @hits.get_or_insert(entry.key, 0) += entry.value
  }
}

// Takes on another result's list of insulated boundaries, so that it can be added to that result.
// Comparing the lists would take time by the region's size, so this only checks the hits.
internal fn Influence.take_insulation_of(edit self, other: Influence) {
  require @hits.all((boundary, _) => is_fixed(other.insulated, boundary))

  claim identical(self, Influence { ..old self, insulated: other.insulated })

  @insulated = other.insulated
}

// Returns how many walks reached a boundary.
pub fn Influence.finished(self) -> Int {
  claim result == @hits.values().sum()

  @walks - @abandoned
}

pub fn Influence.hits_on(self, boundary: Int) -> Int { @hits.get(boundary) else 0 }

// Returns a boundary that has at least as many hits as any other.
internal fn Influence.most_hit(self) -> Int {
  require @finished() > 0

  claim @hits.has(result)

  most =
    @hits.entry_list().max_by(entry => entry.value) else panic("a finished walk hit a boundary")
  most.key
}

// Returns a boundary's fraction of the finished walks, which is how far the estimate moves when
// that boundary's value moves by 1. It's 0 for a boundary that no walk reached.
pub fn Influence.share(self, boundary: Int) -> F64 {
  claim 0.0 <= result <= 1.0
  claim if @hits_on(boundary) == 0 {
    result == 0.0
  } else {
    result == F64(@hits_on(boundary)) / F64(@walks - @abandoned)
  }

  count = @hits.get(boundary) else return 0.0
  F64(count) / F64(@finished())
}

// Returns every boundary's share, in the boundaries' order.
pub fn Influence.shares(self) -> List<F64> {
  claim result.size == @boundary_count
  claim every boundary, share in result { share == @share(boundary) }

  List.filled_by(@boundary_count, boundary => @share(boundary))
}
