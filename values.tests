fn influence_of(hits: [Int], abandoned: Int = 0) -> Influence {
  var influence = Influence.empty(hits.size)
  for boundary, count in hits {
    for _ in 0..count { influence.record(:hit(boundary)) }
  }

  for _ in 0..abandoned { influence.record(:abandoned) }
  influence
}

test "an estimate is the mean of what the finished walks found" {
  estimate = Values([100.0, 20.0, -7.0]).estimate(influence_of([1, 3, 0], abandoned: 2))
  expect estimate.value == 40.0
  expect estimate.finished == 4 and estimate.abandoned == 2
}

test "values have to be finite, and there has to be one for each boundary" {
  expect Values([]) fails :empty
  expect Values([1.0, each(F64.nan(), F64.infinity(), -F64.infinity())]) fails :not_finite(1)
  expect Values([1.0]).estimate(influence_of([1, 1])) fails :wrong_count(_)
  expect Values([1.0, 2.0, 3.0]).estimate(influence_of([1, 1])) fails :wrong_count(_)
}

test "there's no estimate if every walk was abandoned" {
  expect Values([1.0, 2.0]).estimate(influence_of([0, 0], abandoned: 3)) fails :all_abandoned
}

test "one value all around gives exactly that value, however the shares round" (hits: [u8; 5]) {
  value = each(0.1, -273.15, F64.max_value(), F64.min_value(), 5e-324)
  influence = influence_of(hits.map(count => Int(count) + 1))
  expect Values([value; 5]).estimate(influence).value == value
}

test "an estimate matches a plain mean of each walk's value" (pairs: [(u8, i16); 4]) {
  var found = List<Int>()
  for (count, value) in pairs { found.grow_by(Int(count) + 1, value) }

  values = Values(pairs.map(pair => F64(pair.1)))
  estimate = values.estimate(influence_of(pairs.map(pair => Int(pair.0) + 1)))
  expect (estimate.value - F64(found.sum()) / F64(found.size)).abs() <= 1e-10
}

test "the largest values don't overflow" {
  values = Values([F64.max_value(), F64.min_value()])
  expect values.estimate(influence_of([500, 500])).value == 0.0
}
