// Proves that `PlainSweep.coverage` finds just the points that are under the cutter at some moment.
part of plain_sweep

// The point is under the cutter when `done` out of `whole` of the move has been made.
pub spec fn PlainSweep.is_over(self, point: Point, done: Int, whole: Int) -> Bool {
  (dx, dy) = (@to.x - @from.x, @to.y - @from.y)
  gap = gap_squared(point.x - @from.x, point.y - @from.y, dx, dy, done, whole)
  0 <= done <= whole and 4 * gap < @diameter * @diameter * (whole * whole)
}

// The squared distance to (px, py) from `done` out of `whole` of the way to (dx, dy). The distance
// is multiplied by `whole`, to keep to whole numbers.
spec fn gap_squared(px: Int, py: Int, dx: Int, dy: Int, done: Int, whole: Int) -> Int {
  squared(whole * px - done * dx) + squared(whole * py - done * dy)
}

spec fn squared(n: Int) -> Int { n * n }

pub proof fn covers_whole_length_and_width(sweep: PlainSweep, point: Point, done: Int, whole: Int) {
  require sweep.is_over(point, done, whole)

  claim sweep.coverage(point) is :inside

  // The claims about the grid use `covers` too, so it needs one of its own.
  claim sweep.covers(point)

  (dx, dy) = (sweep.to.x - sweep.from.x, sweep.to.y - sweep.from.y)
  (px, py) = (point.x - sweep.from.x, point.y - sweep.from.y)
  (along, length_squared) = (px * dx + py * dy, dx * dx + dy * dy)
  reach = sweep.diameter * sweep.diameter
  if along <= 0 {
    start_is_nearest(px, py, dx, dy, done, whole, reach)
  } else if along >= length_squared {
    // The same, with the move run backward.
    start_is_nearest(px - dx, py - dy, -dx, -dy, whole - done, whole, reach)
  } else {
    line_is_nearest(px, py, dx, dy, done, whole, reach)
  }
}

pub proof fn covers_nothing_else(sweep: PlainSweep, point: Point) {
  require sweep.coverage(point) is :inside

  claim any done: Int {
    any whole: Int { sweep.is_over(point, done, whole) }
  }

  (dx, dy) = (sweep.to.x - sweep.from.x, sweep.to.y - sweep.from.y)
  (px, py) = (point.x - sweep.from.x, point.y - sweep.from.y)
  (along, length_squared) = (px * dx + py * dy, dx * dx + dy * dy)
  if along <= 0 {
    prove sweep.is_over(point, 0, 1)
  } else if along >= length_squared {
    prove sweep.is_over(point, 1, 1)
  } else {
    foot_is_as_near_as_line(px, py, dx, dy, sweep.diameter * sweep.diameter)

    // This is the moment at which the cutter is nearest to the point.
    prove sweep.is_over(point, along, length_squared)
  }
}

// A point that's behind the start only gets farther away as the move goes on.
proof fn start_is_nearest(px: Int, py: Int, dx: Int, dy: Int, done: Int, whole: Int, reach: Int) {
  require 0 <= done <= whole, px * dx + py * dy <= 0
  require 4 * gap_squared(px, py, dx, dy, done, whole) < reach * (whole * whole)

  claim 4 * (px * px + py * py) < reach

  along = px * dx + py * dy
  prove gap_squared(px, py, dx, dy, done, whole)
    == (px * px + py * py) * (whole * whole)
      - 2 * (whole * done) * along
      + squared(done * dx)
      + squared(done * dy)
}

// No place on the move is nearer to a point than the move's line is.
proof fn line_is_nearest(px: Int, py: Int, dx: Int, dy: Int, done: Int, whole: Int, reach: Int) {
  require dx * dx + dy * dy > 0
  require 4 * gap_squared(px, py, dx, dy, done, whole) < reach * (whole * whole)

  claim 4 * squared(px * dy - py * dx) < reach * (dx * dx + dy * dy)

  (along, length_squared) = (px * dx + py * dy, dx * dx + dy * dy)
  across_squared = squared(px * dy - py * dx)
  gap = gap_squared(px, py, dx, dy, done, whole)
  prove gap * length_squared
    == squared(whole * along - done * length_squared) + across_squared * (whole * whole)
  scale(4 * gap, reach * (whole * whole), length_squared)
}

// The foot of the perpendicular from a point is as near to it as the line is.
proof fn foot_is_as_near_as_line(px: Int, py: Int, dx: Int, dy: Int, reach: Int) {
  require dx * dx + dy * dy > 0
  require 4 * squared(px * dy - py * dx) < reach * (dx * dx + dy * dy)

  claim 4 * gap_squared(px, py, dx, dy, px * dx + py * dy, dx * dx + dy * dy)
    < reach * squared(dx * dx + dy * dy)

  (along, length_squared) = (px * dx + py * dy, dx * dx + dy * dy)
  across_squared = squared(px * dy - py * dx)
  prove gap_squared(px, py, dx, dy, along, length_squared) == across_squared * length_squared
}

// Multiplying by a positive number keeps two numbers in order.
proof fn scale(a: Int, b: Int, factor: Int) {
  claim if factor > 0 { (a < b) == (a * factor < b * factor) }
  claim if factor >= 0 and a <= b { a * factor <= b * factor }
}
