part of means

// Only the nearest point of a stretch has to be tried: its start, its end, or the foot of the
// perpendicular.
pub proof fn nearest_point_decides(point: Point, start: Point, end: Point) {
  spec east = point.east - start.east
  spec north = point.north - start.north
  spec run_east = end.east - start.east
  spec run_north = end.north - start.north
  claim is_beside(point, start, end) == is_near(east, north, run_east, run_north)

  run = squared(run_east, run_north)
  along = east * run_east + north * run_north
  if is_near(east, north, run_east, run_north) {
    if along <= 0 {
      prove is_within_a_meter(point, start, end, Fraction { part: 0, whole: 1 })
    } else if along >= run {
      prove is_within_a_meter(point, start, end, Fraction { part: 1, whole: 1 })
    } else {
      cross = east * run_north - north * run_east
      foot_is_near(
        cross,
        run_east,
        run_north,
        run * east - along * run_east,
        run * north - along * run_north,
      )
      prove is_within_a_meter(point, start, end, Fraction { part: along, whole: run })
    }
  } else {
    prove every at: Fraction { not is_within_a_meter(point, start, end, at) } by {
      none_is_nearer(east, north, run_east, run_north, at.part, at.whole)
    }
  }
}

spec fn is_near(east: Int, north: Int, run_east: Int, run_north: Int) -> Bool {
  run = squared(run_east, run_north)
  along = east * run_east + north * run_north
  if along <= 0 { return squared(east, north) <= 1 }
  if along >= run { return squared(east - run_east, north - run_north) <= 1 }
  squared(east * run_north - north * run_east, 0) <= run
}

// The offset from the foot of the perpendicular, scaled by `run`, is at right angles to the
// stretch.
proof fn foot_is_near(cross: Int, run_east: Int, run_north: Int, east: Int, north: Int) {
  spec run = squared(run_east, run_north)

  require east == cross * run_north, north == -cross * run_east, cross * cross <= run

  claim squared(east, north) <= run * run
}

proof fn none_is_nearer(
  east: Int,
  north: Int,
  run_east: Int,
  run_north: Int,
  part: Int,
  whole: Int,
) {
  spec gap = squared(whole * east - part * run_east, whole * north - part * run_north)
  claim if 0 <= part <= whole and whole > 0 and gap <= whole * whole {
    is_near(east, north, run_east, run_north)
  }

  if not (0 <= part <= whole and whole > 0 and gap <= whole * whole) { return }
  run = squared(run_east, run_north)
  along = east * run_east + north * run_north
  if along <= 0 {
    // In each case, the gap is that of the nearest point, plus terms that can't be negative.
    prove gap == whole * whole * squared(east, north) - 2 * whole * part * along + part * part * run
  } else if along >= run {
    rest = whole - part
    prove gap
      == whole * whole * squared(east - run_east, north - run_north)
        + 2 * whole * rest * (along - run)
        + rest * rest * run
    prove whole * rest * (along - run) >= 0 and rest * rest * run >= 0
  } else {
    across = squared(east * run_north - north * run_east, 0)
    prove gap * run == whole * whole * across + squared(whole * along - part * run, 0)
    prove gap * run <= whole * whole * run
    prove whole * whole * across <= whole * whole * run
  }
}
