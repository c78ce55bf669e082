fn influence_of(hits: [Int], abandoned: Int = 0) -> Influence {
  var influence = Influence.empty(hits.size)
  for boundary, count in hits {
    for _ in 0..count { influence.record(:hit(boundary)) }
  }

  for _ in 0..abandoned { influence.record(:abandoned) }
  influence
}

test "an estimate is the mean of what the finished walks found" {
  estimate = Values([100.0, 20.0, -7.0]).estimate(influence_of([1, 3, 0], abandoned: 2))
  expect estimate.value == 40.0
  expect estimate.finished == 4 and estimate.abandoned == 2
}

test "values have to be finite, and there has to be one for each boundary" {
  expect Values([]) fails :empty
  expect Values([1.0, each(F64.nan(), F64.infinity(), -F64.infinity())]) fails :not_finite(1)
  expect Values([1.0]).estimate(influence_of([1, 1])) fails :wrong_count(_)
  expect Values([1.0, 2.0, 3.0]).estimate(influence_of([1, 1])) fails :wrong_count(_)
}

test "there's no estimate if every walk was abandoned" {
  expect Values([1.0, 2.0]).estimate(influence_of([0, 0], abandoned: 3)) fails :all_abandoned
}

test "one value all around gives exactly that value, however the shares round" (hits: [u8; 5]) {
  value = each(0.1, -273.15, F64.max_value(), F64.min_value(), 5e-324)
  influence = influence_of(hits.map(count => Int(count) + 1))
  expect Values([value; 5]).estimate(influence).value == value
}

test "an estimate matches a plain mean of each walk's value" (pairs: [(u8, i16); 4]) {
  var found = List<Int>()
  for (count, value) in pairs { found.grow_by(Int(count) + 1, value) }

  values = Values(pairs.map(pair => F64(pair.1)))
  estimate = values.estimate(influence_of(pairs.map(pair => Int(pair.0) + 1)))
  expect (estimate.value - F64(found.sum()) / F64(found.size)).abs() <= 1e-10
}

test "the largest values don't overflow" {
  values = Values([F64.max_value(), F64.min_value()])
  estimate = values.estimate(influence_of([500, 500]))
  expect estimate.value == 0.0
  expect (estimate.standard_error / F64.max_value() - 1.0 / (999.0).sqrt()).abs() <= 1e-12
  expect estimate.standard_error < estimate.margin < F64.max_value()
}

test "the standard error is the sample's deviation over the root of its size" {
  // The finished walks found 100, 20, 20 and 20, whose sample deviation is 40.
  estimate = Values([100.0, 20.0, 1e300]).estimate(influence_of([1, 3, 0], abandoned: 2))
  expect (estimate.standard_error - 20.0).abs() <= 1e-12
}

test "one finished walk says nothing about the error" {
  estimate = Values([0.0, 10.0, 3.0]).estimate(influence_of([0, 0, 1], abandoned: each(0, 5)))
  expect estimate.standard_error == F64.infinity() and estimate.margin == 7.0
}

test "the margin has the value that the formula gives by hand" {
  // The mean is 25, the worst miss is 75, and the squares add up to 800 * 1875 + 200 * 75^2.
  estimate = Values([0.0, 100.0]).estimate(influence_of([600, 200], abandoned: 200))
  noise = (2.0 * (2_625_000.0 / 999.0) * (80.0).ln() / 1000.0).sqrt()
  expect (estimate.margin - (15.0 + noise + 700.0 * (80.0).ln() / 2997.0)).abs() <= 1e-10
}

test "the margin allows for a boundary that no walk happened to hit" {
  // With a true share of 0.3%, all 1000 walks miss the hot boundary about once in 20 tries.
  estimate = Values([0.0, 100.0]).estimate(influence_of([1000, 0]))
  expect estimate.standard_error == 0.0 and 0.3 < estimate.margin < 1.1
}

test "errors are never negative or NaN" (items: [F64; 3], hits: [u8; 3], abandoned: u8) {
  values = Values(items) catch :not_finite(_) { return }
  estimate = values.estimate(influence_of([Int(hits[0]) + 1, hits[1], hits[2]], abandoned))
  expect estimate.standard_error >= 0.0 and estimate.margin >= 0.0
}
