fn influence_of(hits: [Int], abandoned: Int = 0) -> Influence {
  var influence = Influence.empty(hits.size)
  for boundary, count in hits {
    for _ in 0..count { influence.record(:hit(boundary)) }
  }

  for _ in 0..abandoned { influence.record(:abandoned) }
  influence
}

test "an estimate is the mean of what the finished walks found" {
  estimate = Values([100.0, 20.0, -7.0]).estimate(influence_of([1, 3, 0], abandoned: 2))
  expect estimate.value == 40.0
  expect estimate.finished == 4 and estimate.abandoned == 2
}

test "values have to be finite, and there has to be one for each boundary" {
  expect Values([]) fails :empty
  expect Values([1.0, each(F64.nan(), F64.infinity(), -F64.infinity())]) fails :not_finite(1)
  expect Values([1.0]).estimate(influence_of([1, 1])) fails :wrong_count(_)
  expect Values([1.0, 2.0, 3.0]).estimate(influence_of([1, 1])) fails :wrong_count(_)
}

test "there's no estimate if every walk was abandoned" {
  expect Values([1.0, 2.0]).estimate(influence_of([0, 0], abandoned: 3)) fails :all_abandoned
}

test "one value all around gives exactly that value, however the shares round" (hits: [u8; 5]) {
  value = each(0.1, -273.15, F64.max_value(), F64.min_value(), 5e-324)
  influence = influence_of(hits.map(count => Int(count) + 1))
  expect Values([value; 5]).estimate(influence).value == value
}

test "walks that all found one value give it exactly, with no standard error" {
  influence = influence_of([0, 0] + List.filled(1000, 1))
  estimate = Values([0.0, 100.0] + List.filled(1000, 20.1)).estimate(influence)
  expect estimate.value == 20.1 and estimate.standard_error == 0.0
}

test "an estimate matches a plain mean of each walk's value" (pairs: [(u8, i16); 4]) {
  var found = List<Int>()
  for (count, value) in pairs { found.grow_by(Int(count) + 1, value) }

  values = Values(pairs.map(pair => F64(pair.1)))
  estimate = values.estimate(influence_of(pairs.map(pair => Int(pair.0) + 1)))
  expect (estimate.value - F64(found.sum()) / F64(found.size)).abs() <= 1e-10
}

// A whole number of at most 53 bits, times a power of two, is an exact F64. So values of any size
// can be given as small steps from a shared offset, and their true mean found from the steps alone.
type Offset = Int where -9_000_000_000_000_000 <= it <= 9_000_000_000_000_000
type Exponent = Int where -1074 <= it <= 970

test "an estimate is the exact mean to within rounding, and the margin covers that rounding" (
  pairs: [(u8, i16); 3],
  offset: Offset,
  exponent: Exponent,
) {
  // Each value is on one boundary or on many, and each of those has up to 8 hits.
  count = 3 * each(1, 100)
  hits = List.filled_by(count, i => Int(pairs[i % 3].0) % 8 + 1)
  steps = List.filled_by(count, i => Int(pairs[i % 3].1))
  mean_step = F64(List.filled_by(count, i => hits[i] * steps[i]).sum()) / F64(hits.sum())

  values = Values(steps.map(step => F64(offset + step).ldexp(exponent)))
  estimate = values.estimate(influence_of(hits))
  miss = (estimate.value.ldexp(-exponent) - F64(offset) - mean_step).abs().ldexp(exponent)
  rounding = 2.0 * F64.epsilon() * estimate.value.abs() + 1e-12 * (values.highest - values.lowest)
  expect miss <= rounding + F64.smallest_normal()

  // If the shares are the true chances, then the exact mean is the true value. The margin is worked
  // out in halves, so it may be short by the last bit of the smallest numbers.
  expect miss <= estimate.margin + 1e-323
}

test "the largest values don't overflow" {
  values = Values([F64.max_value(), F64.min_value()])
  estimate = values.estimate(influence_of([500, 500]))
  expect estimate.value == 0.0
  expect (estimate.standard_error / F64.max_value() - 1.0 / (999.0).sqrt()).abs() <= 1e-12
  expect estimate.standard_error < estimate.margin < F64.max_value()
}

test "the standard error is the sample's deviation over the root of its size" {
  // The finished walks found 100, 20, 20 and 20, whose sample deviation is 40.
  estimate = Values([100.0, 20.0, 1e300]).estimate(influence_of([1, 3, 0], abandoned: 2))
  expect (estimate.standard_error - 20.0).abs() <= 1e-12
}

test "one finished walk says nothing about the error" {
  estimate = Values([0.0, 10.0, 3.0]).estimate(influence_of([0, 0, 1], abandoned: each(0, 5)))
  expect estimate.standard_error == F64.infinity() and estimate.margin == 7.0
}

test "the margin has the value that the formula gives by hand" {
  // The mean is 25, the worst miss is 75, and the squares add up to 800 * 1875 + 200 * 75^2.
  estimate = Values([0.0, 100.0]).estimate(influence_of([600, 200], abandoned: 200))
  noise = (2.0 * (2_625_000.0 / 999.0) * (80.0).ln() / 1000.0).sqrt()
  expect (estimate.margin - (15.0 + noise + 700.0 * (80.0).ln() / 2997.0)).abs() <= 1e-10
}

test "the margin allows for a boundary that no walk happened to hit" {
  // With a true share of 0.3%, all 1000 walks miss the hot boundary about once in 20 tries.
  estimate = Values([0.0, 100.0]).estimate(influence_of([1000, 0]))
  expect estimate.standard_error == 0.0 and 0.3 < estimate.margin < 1.1
}

test "errors are never negative or NaN" (items: [F64; 3], hits: [u8; 3], abandoned: u8) {
  values = Values(items) catch :not_finite(_) { return }
  estimate = values.estimate(influence_of([Int(hits[0]) + 1, hits[1], hits[2]], abandoned))
  expect estimate.standard_error >= 0.0 and estimate.margin >= 0.0
}

// This takes one item for each walk, and none of the care about overflow.
fn plain_margin(found: [F64], abandoned: Int, lowest: F64, highest: F64) -> F64 {
  mean = found.sum() / F64(found.size)
  worst = max(highest - mean, mean - lowest)
  misses = found.map(value => value - mean) + List.filled(abandoned, worst)
  (walks, odds) = (F64(misses.size), (4.0 / 0.05).ln())
  variance = misses.sum(miss => miss * miss) / (walks - 1.0)
  noise = (2.0 * variance * odds / walks).sqrt()
  rare = 7.0 * (highest - lowest) * odds / (3.0 * (walks - 1.0))
  min(worst * F64(abandoned) / walks + noise + rare, worst)
}

test "the errors match plain versions, for values of either sign" (
  pairs: [(u8, i16); 3],
  abandoned: u8,
) {
  hits = [Int(pairs[0].0) + 2, pairs[1].0, pairs[2].0]
  var found = List<F64>()
  for at, count in hits { found.grow_by(count, F64(pairs[at].1)) }

  values = Values(pairs.map(pair => F64(pair.1)))
  estimate = values.estimate(influence_of(hits, abandoned))
  margin = plain_margin(found, abandoned, values.lowest, values.highest)
  expect (estimate.margin - margin).abs() <= 1e-8

  (count, mean) = (F64(found.size), found.sum() / F64(found.size))
  variance = found.sum(value => (value - mean).powi(2)) / (count - 1.0)
  expect (estimate.standard_error - (variance / count).sqrt()).abs() <= 1e-8
}

// This doesn't use the margin's formula. It adds up the chance of every outcome that would miss.
test "the margin misses at most 5 times in 100, even if only one boundary's walks are abandoned" {
  walks = each(1, 2, 10, 60)
  chance = each(0.01, 0.1, 0.5, 0.9, 0.99)  // That a walk would end on boundary 1.
  lost = each(0.0, 0.3, 0.9)                // That such a walk is abandoned first.
  items = each([-30.0, 70.0], [70.0, -30.0])
  truth = (1.0 - chance) * items[0] + chance * items[1]

  var total = 0.0, risk = 0.0
  for bound in 0..=walks {
    for abandoned in 0..=bound {
      odds = binomial(walks, bound, chance) * binomial(bound, abandoned, lost)
      total += odds
      influence = influence_of([walks - bound, bound - abandoned], abandoned)
      estimate = Values(items).estimate(influence) catch :all_abandoned { continue }
      if (estimate.value - truth).abs() > estimate.margin { risk += odds }
    }
  }

  expect (total - 1.0).abs() <= 1e-9 and risk <= 0.05
}

fn binomial(tries: Int, wins: Int, chance: F64) -> F64 {
  var ways = 1.0
  for i in 0..wins { ways *= F64(tries - i) / F64(i + 1) }
  ways * chance.powi(wins) * (1.0 - chance).powi(tries - wins)
}

test "an insulated boundary's number has no effect, wherever it's listed" (
  numbers: [F64; 4],
  hits: [u8; 3],
  abandoned: u8,
) {
  values = Values(numbers) catch :not_finite(_) { return }
  insulated = each(0..4)
  counts = [Int(hits[0]) + 1, hits[1], hits[2]]
  var influence = Influence.empty(4, Frozen.of(List.filled_by(4, at => at == insulated)))
  for at, count in counts {
    for _ in 0..count { influence.record(:hit(at + Int(at >= insulated))) }
  }

  for _ in 0..Int(abandoned) { influence.record(:abandoned) }

  var fixed = copy values.items
  _ = fixed.remove(insulated)
  expect values.estimate(influence) == Values(fixed).estimate(influence_of(counts, abandoned))
}

test "if every walk was abandoned beside insulation, the point may be shut off" {
  var influence = Influence.empty(2, Frozen.of(List.filled_by(2, at => at == 1)))
  influence.record(:abandoned)
  expect Values([1.0, 2.0]).estimate(influence) fails :maybe_shut_off
}
