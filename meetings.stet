// Boundaries that meet at an angle share only a point, but those that part slowly enough lie along
// each other. The limits that follow from that angle are worked out here, so they change together.

// README.md and tests/wires.tests give this angle too.
const min_meeting_degrees = 4.0

// Straight boundaries that meet at that angle are a slack apart within this many slacks. It's 15.
const parting_distance = (1.0 / min_meeting_degrees.to_radians().sin()).ceil()

// So they're within the slack for under twice that, and a trail has no more marks than this there.
internal const max_meeting_marks =
  (2.0 * parting_distance).to_int() else panic("the angle is above 0")

// Walls that part no faster than this lie along each other. It allows them one slack more to part
// in, so that walls at just that angle are clearly too steep.
internal const max_along_slope = 1.0 / (parting_distance + 1.0)
