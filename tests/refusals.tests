// A refusal has to tell the caller what to mend.

import spherewalk { Boundary, Count, Options, Region, Tolerance, Values, point }
import ./checks { region_problem }

fn plate() -> Boundary {
  Boundary.outline([point(0.0, 0.0), point(4.0, 0.0), point(0.0, 3.0), point(0.0, 0.0)])
}

fn values_problem(items: [F64], max_steps: Count = 1000) -> Text {
  influence = Region([plate()]).walk(point(1.0, 1.0), Options { walks: 3, max_steps })
  values = Values(items) catch problem { return "{problem}" }
  _ = values.estimate(influence) catch problem { return "{problem}" }
  "none"
}

test "a region's refusal names the first boundary at fault, or a loose end" {
  odd = each(F64.nan(), F64.infinity(), -F64.infinity())
  ends = [point(1.0, 2.0), each(point(odd, 1.0), point(1.0, odd))]
  stray = Boundary.curve(if each(false, true) { ends.reversed() } else { ends })
  expect region_problem([plate(), stray, stray]) == "boundary 1 has a coordinate that isn't finite"
  expect region_problem([plate(), Boundary.outline([])]) == "boundary 1 has no length"
  expect region_problem([]) == "no boundary is part of an outline, so nothing is enclosed"

  open = Boundary.outline([point(1.0, 2.0), point(3.0, 4.0)])
  expect region_problem([plate(), open]) == "the outline has a loose end at (1, 2)"
}

test "a refusal of a precision says what's allowed" {
  expect region_problem([plate()], each(0.05, -0.01, F64.nan()))
    == "the precision has to be from 0 to 0.04, a hundredth of the outline's longer side"
}

test "a refusal of values or of an estimate says why" {
  expect values_problem([]) == "there are no boundary values"
  expect values_problem([0.0, F64.nan(), F64.nan()]) == "the value for boundary 1 isn't finite"
  expect values_problem([0.0, 1.0]) == "there are 2 values for 1 boundaries"
  expect values_problem([0.0], max_steps: 1)
    == "every walk reached the step limit, so raise max_steps"
  expect values_problem([0.0]) == "none"
}

test "options that make no sense are outside their types" {
  expect Count.of(each(0, -1)) is none
  expect Tolerance.of(each(0.0, -1e-9, 1.0, F64.nan())) is none
}

test "a refusal that insulation may have caused says so" {
  expect region_problem([plate().insulated()])
    == "every boundary is insulated, so nothing fixes the field's value"

  outside = Boundary.curve([point(5.0, 0.0), point(5.0, 3.0)])
  influence = Region([plate().insulated(), outside]).walk(point(1.0, 1.0), Options { walks: 3 })
  _ = Values([0.0, 0.0]).estimate(influence) catch problem {
    expect "{problem}".contains("insulation shuts the point off")
      and "{problem}".contains("step limit")
    return
  }

  expect false
}
