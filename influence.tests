type Step = hit(Few) | abandon
type Few = Int where 0 <= it < 4

fn recorded(steps: [Step]) -> Influence {
  var influence = Influence.empty(4)
  for step in steps {
    influence.record(match step {
      :hit(boundary) => :hit(boundary)
      :abandon => :abandoned
    })
  }

  influence
}

test "each walk is counted once, where it ended" (steps: List<Step>) {
  influence = recorded(steps)
  expect influence.walks == steps.size
  expect influence.abandoned == steps.count(step => step is :abandon)
  for boundary in 0..4 {
    expect influence.hits_on(boundary) == steps.count(step => step is :hit(b) and b == boundary)
  }
}

test "shares are fractions of the walks that finished" {
  influence = recorded([:hit(2), :abandon, :hit(0), :hit(2), :hit(2)])
  expect influence.finished() == 4
  expect influence.shares() == [0.25, 0.0, 0.75, 0.0]
}

test "no boundary has a share if no walk finished" {
  expect recorded([:abandon]).shares() == [0.0, 0.0, 0.0, 0.0]
}

test "walks may be counted in two parts" (first: List<Step>, second: List<Step>) {
  var joined = recorded(first)
  joined.add(recorded(second))
  expect joined == recorded(first + second)
}
