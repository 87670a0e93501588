// Proves that the cutter touches no point outside the ranges in which a cut looks for them.
part of plain_sweep

pub proof fn passes_within_ranges(sweep: PlainSweep, point: Point, level: Int) {
  about sweep.passes_below(point, level)

  claim if sweep.passes_below(point, level) { sweep.could_pass_below(point, level) }

  prove every at: Instant {
    if sweep.touches(point, at) and sweep.is_below(level, at) {
      sweep.could_pass_below(point, level)
    }
  } by {
    touch_is_covered(sweep, point, at)
    touch_is_in_range(sweep, point, at)
  }
}

// The quick tests that a cut makes before it works out a height.
pub spec fn PlainSweep.could_pass_below(self, point: Point, level: Int) -> Bool {
  level > min(@from.z, @to.z) and @coverage(point) is not :outside and @is_in_range(point)
}

pub spec fn PlainSweep.is_in_range(self, point: Point) -> Bool {
  @y_range().0 <= point.y <= @y_range().1
    and @x_range_at(point.y).0 <= point.x <= @x_range_at(point.y).1
}

proof fn touch_is_in_range(sweep: PlainSweep, point: Point, at: Instant) {
  require sweep.touches(point, at)

  claim sweep.is_in_range(point)

  (x, y) = (at.value(sweep.from.x, sweep.to.x), at.value(sweep.from.y, sweep.to.y))
  reach = sweep.reach()
  touch_is_within_reach(sweep, point, at)
  between_ends(sweep.from.x, sweep.to.x, at, point.x - reach, point.x + reach)
  between_ends(sweep.from.y, sweep.to.y, at, point.y - reach, point.y + reach)
  if sweep.from.y != sweep.to.y {
    between_crossings(sweep, at, point.y - reach, point.y + reach)
  }
}

proof fn touch_is_within_reach(sweep: PlainSweep, point: Point, at: Instant) {
  require sweep.touches(point, at)

  claim (point.x - sweep.reach()) * at.whole
    <= at.value(sweep.from.x, sweep.to.x)
    <= (point.x + sweep.reach()) * at.whole
  claim (point.y - sweep.reach()) * at.whole
    <= at.value(sweep.from.y, sweep.to.y)
    <= (point.y + sweep.reach()) * at.whole

  gap_x = point.x * at.whole - at.value(sweep.from.x, sweep.to.x)
  gap_y = point.y * at.whole - at.value(sweep.from.y, sweep.to.y)
  prove 4 * (squared(gap_x) + squared(gap_y)) <= squared(sweep.diameter * at.whole)
  squares_keep_order(sweep.diameter * at.whole, 2 * gap_x)
  squares_keep_order(sweep.diameter * at.whole, 2 * gap_y)
}

// If a move is ever from `low` to `high`, its ends aren't both on one side of them.
proof fn between_ends(from: Int, to: Int, at: Instant, low: Int, high: Int) {
  require at.is_valid(), low * at.whole <= at.value(from, to) <= high * at.whole

  claim min(from, to) <= high and low <= max(from, to)
}

// While the cutter's Y is from `low` to `high`, its X is between where its line crosses those.
proof fn between_crossings(sweep: PlainSweep, at: Instant, low: Int, high: Int) {
  require sweep.from.y != sweep.to.y,
    at.is_valid(),
    -2 * max_length <= low <= high <= 2 * max_length
  require low * at.whole <= at.value(sweep.from.y, sweep.to.y) <= high * at.whole

  claim {
    (a, b) = (sweep.path_x_at(low), sweep.path_x_at(high))
    (min(a, b) - 1) * at.whole <= at.value(sweep.from.x, sweep.to.x) <= (max(a, b) + 1) * at.whole
  }

  (dx, dy) = (sweep.to.x - sweep.from.x, sweep.to.y - sweep.from.y)
  (a, b) = (sweep.path_x_at(low), sweep.path_x_at(high))
  side_of_crossing(low - sweep.from.y, dx, dy, a - sweep.from.x, at)
  side_of_crossing(high - sweep.from.y, dx, dy, b - sweep.from.x, at)
}

// The line to (dx, dy) crosses `y` at about `x`. Being on one side of `y` is being on one side of
// `x`.
proof fn side_of_crossing(y: Int, dx: Int, dy: Int, x: Int, at: Instant) {
  require dy != 0, x == y * dx / dy, at.whole > 0

  claim {
    is_rising = (dx > 0) == (dy > 0)
    (past, short) = (at.done * dy >= y * at.whole, at.done * dy <= y * at.whole)
    (if (if is_rising { past } else { short }) { at.done * dx >= (x - 1) * at.whole })
      and (if (if is_rising { short } else { past }) { at.done * dx <= (x + 1) * at.whole })
  }
}

proof fn touch_is_covered(sweep: PlainSweep, point: Point, at: Instant) {
  require sweep.touches(point, at)

  claim sweep.coverage(point) is not :outside

  (dx, dy) = (sweep.to.x - sweep.from.x, sweep.to.y - sweep.from.y)
  (px, py) = (point.x - sweep.from.x, point.y - sweep.from.y)
  (along, length_squared) = (px * dx + py * dy, dx * dx + dy * dy)
  reach = sweep.diameter * sweep.diameter
  if along <= 0 {
    start_is_touched(px, py, dx, dy, at.done, at.whole, reach)
  } else if along >= length_squared {
    start_is_touched(px - dx, py - dy, -dx, -dy, at.whole - at.done, at.whole, reach)
  } else {
    line_is_touched(px, py, dx, dy, at.done, at.whole, reach)
  }
}

// These two are `start_is_nearest` and `line_is_nearest`, for a point that may be on the rim.
proof fn start_is_touched(px: Int, py: Int, dx: Int, dy: Int, done: Int, whole: Int, reach: Int) {
  require 0 <= done <= whole, whole > 0, px * dx + py * dy <= 0
  require 4 * gap_squared(px, py, dx, dy, done, whole) <= reach * (whole * whole)

  claim 4 * (px * px + py * py) <= reach
}

proof fn line_is_touched(px: Int, py: Int, dx: Int, dy: Int, done: Int, whole: Int, reach: Int) {
  require dx * dx + dy * dy > 0, whole > 0
  require 4 * gap_squared(px, py, dx, dy, done, whole) <= reach * (whole * whole)

  claim 4 * squared(px * dy - py * dx) <= reach * (dx * dx + dy * dy)

  (along, length_squared) = (px * dx + py * dy, dx * dx + dy * dy)
  across_squared = squared(px * dy - py * dx)
  gap = gap_squared(px, py, dx, dy, done, whole)
  prove gap * length_squared
    == squared(whole * along - done * length_squared) + across_squared * (whole * whole)
  scale(4 * gap, reach * (whole * whole), length_squared)
  scale(reach * length_squared, 4 * across_squared, whole * whole)
}
