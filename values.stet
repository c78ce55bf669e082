// Turns the counts of where walks ended into an estimate, for any values on the boundaries.

import ./influence { Influence }

// A value for each boundary, in the boundaries' order. They're checked once, so that an estimate
// only has to look at the boundaries that its walks reached.
pub type Values {
  pub readonly items: List<F64>,
  pub readonly lowest: F64,
  pub readonly highest: F64,
}
  claim every value in @items { value.is_finite() and @lowest <= value <= @highest }
  claim any value in @items { value == @lowest }
  claim any value in @items { value == @highest }

pub type ValuesProblem = empty | not_finite(Int)

ValuesProblem is Shown {
  fn text(self) -> Text {
    match self {
      :empty => "there are no boundary values"
      :not_finite(boundary) => "the value for boundary {boundary} isn't finite"
    }
  }
}

pub data Estimate {
  // The mean of the values that the finished walks found.
  value: F64,
  finished: Int,
  abandoned: Int,
}

pub data WrongCount { values: Size, boundaries: Size }

pub type EstimateProblem = wrong_count(WrongCount) | all_abandoned

EstimateProblem is Shown {
  fn text(self) -> Text {
    match self {
      :wrong_count(count) => "there are {count.values} values for {count.boundaries} boundaries"
      :all_abandoned => "every walk reached the step limit, so raise max_steps"
    }
  }
}

pub fn Values.new(items: [F64]) -> Values fails ValuesProblem {
  claim fails == (items.is_empty() or items.any(value => not value.is_finite()))
  claim if succeeds { identical(result.items[..], items) }

  if items.is_empty() { fail :empty }
  if items.find_where(value => not value.is_finite()) is some(at) { fail :not_finite(at) }

  var lowest = items[0], highest = items[0]
  for value in items {
    if value < lowest { lowest = value }
    if value > highest { highest = value }
  }

  Values { items, lowest, highest }
}

// Estimates the field at the point that the influence was measured from. This does no walking.
pub fn Values.estimate(self, influence: Influence) -> Estimate fails EstimateProblem {
  claim fails == (@items.size != influence.boundary_count or influence.abandoned == influence.walks)
  claim if succeeds {
    (any value in @items { value <= result.value })
      and any value in @items { result.value <= value }
  }

  claim if succeeds {
    result.abandoned == influence.abandoned
      and result.finished + result.abandoned == influence.walks
  }

  if @items.size != influence.boundary_count {
    fail :wrong_count(WrongCount { values: @items.size, boundaries: influence.boundary_count })
  }

  if influence.finished() == 0 { fail :all_abandoned }

  Estimate {
    value: @mean(influence),
    finished: influence.finished(),
    abandoned: influence.abandoned,
  }
}

fn Values.mean(self, influence: Influence) -> F64 {
  require @items.size == influence.boundary_count, influence.finished() > 0

  claim @lowest <= result <= @highest

  var sum = 0.0
  for boundary, _ in influence.hits {
    invariant not sum.is_nan()

    sum += influence.share(boundary) * @items[boundary]
  }

  // The exact mean is in this range, but rounding can take the sum just past either end of it.
  sum.clamp(@lowest, @highest)
}
