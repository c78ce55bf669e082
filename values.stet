// Turns the counts of where walks ended into an estimate, for any values on the boundaries.

import ./influence { Influence, is_fixed }

// A value for each boundary, in the boundaries' order. They're checked once, so that an estimate
// only has to look at the boundaries that its walks reached, unless some are insulated.
pub type Values {
  pub readonly items: List<F64>,
  pub readonly lowest: F64,
  pub readonly highest: F64,
}
  claim every value in @items { value.is_finite() and @lowest <= value <= @highest }
  claim any value in @items { value == @lowest }
  claim any value in @items { value == @highest }

pub type ValuesProblem = empty | not_finite(Int)

ValuesProblem is Shown {
  fn text(self) -> Text {
    match self {
      :empty => "there are no boundary values"
      :not_finite(boundary) => "the value for boundary {boundary} isn't finite"
    }
  }
}

pub data Estimate {
  // The mean of the values that the finished walks found.
  value: F64,
  // The usual measure of the value's noise. It knows only what the finished walks found, so it's 0
  // if they all found the same. It's infinite if only one walk finished.
  standard_error: F64,
  // The true value is within this of `value` at least 95 times in 100, apart from what the
  // tolerance and a stated precision blur. Unlike the standard error, it allows for abandoned walks
  // and for boundaries never hit.
  margin: F64,
  finished: Int,
  abandoned: Int,
}

pub data WrongCount { values: Size, boundaries: Size }

// If every walk was abandoned, it's `maybe_shut_off` where there's insulation, and otherwise
// `all_abandoned`.
pub type EstimateProblem = wrong_count(WrongCount) | all_abandoned | maybe_shut_off

EstimateProblem is Shown {
  fn text(self) -> Text {
    match self {
      :wrong_count(count) => "there are {count.values} values for {count.boundaries} boundaries"
      :all_abandoned => "every walk reached the step limit, so raise max_steps"
      :maybe_shut_off => "every walk was abandoned: either insulation shuts the point off from every fixed boundary, or the step limit is too low, so raise max_steps"
    }
  }
}

pub fn Values.new(items: [F64]) -> Values fails ValuesProblem {
  claim fails == (items.is_empty() or items.any(value => not value.is_finite()))
  claim if succeeds { identical(result.items[..], items) }

  if items.is_empty() { fail :empty }
  if items.find_where(value => not value.is_finite()) is some(at) { fail :not_finite(at) }

  var lowest = items[0], highest = items[0]
  for value in items {
    if value < lowest { lowest = value }
    if value > highest { highest = value }
  }

  Values { items, lowest, highest }
}

// Estimates the field at the point that the influence was measured from. This does no walking.
pub fn Values.estimate(self, influence: Influence) -> Estimate fails EstimateProblem {
  claim fails == (@items.size != influence.boundary_count or influence.abandoned == influence.walks)
  claim if succeeds {
    (any at, value in @items { is_fixed(influence.insulated, at) and value <= result.value })
      and any at, value in @items { is_fixed(influence.insulated, at) and result.value <= value }
  }

  // Rounding doesn't show if the walks all found the same value.
  claim every found in @items {
    if succeeds and (every boundary, _ in influence.hits { @items[boundary] == found }) {
      result.value == found
    }
  }

  claim if succeeds {
    result.abandoned == influence.abandoned
      and result.finished + result.abandoned == influence.walks
  }

  if @items.size != influence.boundary_count {
    fail :wrong_count(WrongCount { values: @items.size, boundaries: influence.boundary_count })
  }

  if influence.finished() == 0 {
    fail if influence.insulated is none { :all_abandoned } else { :maybe_shut_off }
  }

  range = @fixed_range(influence)
  (value, finished) = (@mean(influence, range), influence.finished())
  half_spread = @half_spread(influence, value)
  standard_error = if finished == 1 {
    F64.infinity()
  } else {
    half_spread / F64(finished - 1).sqrt() * 2.0
  }

  margin = half_margin(influence, range, value, half_spread) * 2.0
  Estimate { value, standard_error, margin, finished, abandoned: influence.abandoned }
}

data Range { lowest: F64, highest: F64 }

// Returns the range of the fixed boundaries' values, which is the range of the true field.
fn Values.fixed_range(self, influence: Influence) -> Range {
  require @items.size == influence.boundary_count, influence.finished() > 0

  claim every at, value in @items {
    if is_fixed(influence.insulated, at) { result.lowest <= value <= result.highest }
  }

  claim any at, value in @items { is_fixed(influence.insulated, at) and value == result.lowest }
  claim any at, value in @items {
    is_fixed(influence.insulated, at) and value == result.highest
  }

  if influence.insulated is none { return Range { lowest: @lowest, highest: @highest } }

  var lowest = @items[influence.most_hit()], highest = lowest
  for at, value in @items {
    if not is_fixed(influence.insulated, at) { continue }
    if value < lowest { lowest = value }
    if value > highest { highest = value }
  }

  Range { lowest, highest }
}

fn Values.mean(self, influence: Influence, range: Range) -> F64 {
  require @items.size == influence.boundary_count, influence.finished() > 0
  proved require every boundary, _ in influence.hits {
    range.lowest <= @items[boundary] <= range.highest
  }

  claim range.lowest <= result <= range.highest
  claim every found in @items {
    if (every boundary, _ in influence.hits { @items[boundary] == found }) { result == found }
  }

  // A sum of the values themselves can round by more than they differ, if they're large and close
  // together. So it's only used where they're so far apart that a difference overflows.
  near = @mean_from(@items[influence.most_hit()], influence)
  mean = if near.is_finite() { near } else { @mean_from(0.0, influence) }

  // The exact mean is in this range, but rounding can take the sum just past either end of it.
  mean.clamp(range.lowest, range.highest)
}

// Returns the mean of the values that the walks found, by adding up their differences from `base`.
fn Values.mean_from(self, base: F64, influence: Influence) -> F64 {
  require @items.size == influence.boundary_count, base.is_finite()

  claim if base == 0.0 { not result.is_nan() }
  claim if (every boundary, _ in influence.hits { @items[boundary] == base }) { result == base }

  var shift = 0.0
  for boundary, _ in influence.hits {
    invariant if base == 0.0 { not shift.is_nan() }
    invariant shift == 0.0 or any other, _ in influence.hits { @items[other] != base }

    shift += influence.share(boundary) * (@items[boundary] - base)
  }

  base + shift
}

// Returns half the standard deviation of the values that the walks found. Errors are worked out in
// halves, and added by hypot, because a difference of two values or its square could overflow.
fn Values.half_spread(self, influence: Influence, mean: F64) -> F64 {
  require @items.size == influence.boundary_count

  var spread = 0.0
  for boundary, _ in influence.hits {
    spread = spread.hypot(influence.share(boundary).sqrt() * (@items[boundary] / 2.0 - mean / 2.0))
  }

  spread
}

// The chance that the true value is outside the margin is at most this.
const margin_risk = 0.05

// This is the empirical Bernstein bound (Maurer and Pontil, 2009, theorem 4), taken on both sides.
// It's applied to all the walks, as if each abandoned one had gone on to the worst possible value.
fn half_margin(influence: Influence, range: Range, mean: F64, half_spread: F64) -> F64 {
  // The true value is in the range too, so it can't be further off than this.
  worst = max(range.highest / 2.0 - mean / 2.0, mean / 2.0 - range.lowest / 2.0)
  if influence.walks == 1 { return worst }

  lost = F64(influence.abandoned) / F64(influence.walks)
  spread = (half_spread * (1.0 - lost).sqrt()).hypot(worst * lost.sqrt())
  rate = (4.0 / margin_risk).ln() / F64(influence.walks - 1)
  width = range.highest / 2.0 - range.lowest / 2.0
  noise = spread * (2.0 * rate).sqrt() + width * (rate * 7.0 / 3.0)

  // With enough walks, the noise can be finer than an F64 of the mean's size can show.
  rounding = max(mean.abs() * F64.epsilon(), F64.smallest_normal())
  min(worst * lost + noise + rounding, worst)
}
