// Proves that `PlainSweep.dips_at` says just when the cutter gets below a level over a point.
part of plain_sweep

// The cutter covers the point as well at this moment as it does at any.
spec fn PlainSweep.covers_fully(self, point: Point, at: Instant) -> Bool {
  @touches(point, at) and (@coverage(point) is not :inside or @is_over(point, at.done, at.whole))
}

proof fn dips_at_is_exact(sweep: PlainSweep, point: Point, level: Int) {
  require sweep.coverage(point) is not :outside

  claim sweep.downhill().dips_at(point, level) == sweep.passes_below(point, level)

  prove every at: Instant {
    if sweep.touches(point, at) and sweep.is_below(level, at) {
      sweep.downhill().dips_at(point, level)
    }
  } by {
    no_dip_is_missed(sweep, point, level, at)
  }

  prove if sweep.downhill().dips_at(point, level) { sweep.passes_below(point, level) } by {
    dip_is_real(sweep, point, level)
  }
}

proof fn lower_end_is_lowest(sweep: PlainSweep, point: Point) {
  require sweep.coverage(point) is not :outside
  require sweep.from.z == sweep.to.z
    or sweep.downhill().touches(point, Instant { done: 1, whole: 1 })

  claim sweep.passes_below(point, sweep.downhill().to.z + 1)
  claim not sweep.passes_below(point, sweep.downhill().to.z)

  lowest = sweep.downhill().to.z
  dips_at_is_exact(sweep, point, lowest)
  if sweep.from.z != sweep.to.z {
    end = sweep.on_downhill(Instant { done: 1, whole: 1 })
    prove sweep.touches(point, end) and sweep.is_below(lowest + 1, end)
  }
}

proof fn no_dip_is_missed(sweep: PlainSweep, point: Point, level: Int, at: Instant) {
  require sweep.touches(point, at), sweep.is_below(level, at)

  claim sweep.downhill().dips_at(point, level)

  downhill = sweep.downhill()
  when = sweep.on_downhill(at)
  downhill_is_alike(sweep, point, level, at)
  within_ends(downhill, level, when)
  (done, whole) = (downhill.from.z - level, downhill.from.z - downhill.to.z)
  (dx, dy) = (downhill.to.x - downhill.from.x, downhill.to.y - downhill.from.y)
  (px, py) = (point.x - downhill.from.x, point.y - downhill.from.y)
  if level <= downhill.from.z and (dx != 0 or dy != 0) and ahead(px, py, dx, dy, done, whole) <= 0 {
    leaving(px, py, dx, dy, done, whole, when.done, when.whole, sweep.diameter * sweep.diameter)
  }
}

proof fn dip_is_real(sweep: PlainSweep, point: Point, level: Int) {
  require sweep.coverage(point) is not :outside, sweep.downhill().dips_at(point, level)

  claim any at: Instant { sweep.covers_fully(point, at) and sweep.is_below(level, at) }

  downhill = sweep.downhill()
  downhill_covers_alike(sweep, point)
  when = dip_instant(downhill, point, level)
  dip_instant_is_right(downhill, point, level)
  at = sweep.on_downhill(when)
  downhill_is_alike(sweep, point, level, at)
}

// A moment at which a move that doesn't rise is over the point and below the level.
spec fn dip_instant(downhill: PlainSweep, point: Point, level: Int) -> Instant {
  nearest = nearest_instant(downhill, point)
  if downhill.is_below(level, nearest) { return nearest }
  just_after(downhill, point, downhill.from.z - level, downhill.from.z - downhill.to.z)
}

proof fn dip_instant_is_right(downhill: PlainSweep, point: Point, level: Int) {
  require downhill.to.z <= downhill.from.z,
    downhill.coverage(point) is not :outside,
    downhill.dips_at(point, level)

  claim downhill.covers_fully(point, dip_instant(downhill, point, level))
  claim downhill.is_below(level, dip_instant(downhill, point, level))

  nearest_instant_covers(downhill, point)
  nearest = nearest_instant(downhill, point)
  if not downhill.is_below(level, nearest) {
    (done, whole) = (downhill.from.z - level, downhill.from.z - downhill.to.z)
    just_after_is_over(downhill, point, done, whole)
  }
}

// A moment that's so soon after `done` out of `whole` that the cutter can't have left the point.
spec fn just_after(downhill: PlainSweep, point: Point, done: Int, whole: Int) -> Instant {
  (dx, dy) = (downhill.to.x - downhill.from.x, downhill.to.y - downhill.from.y)
  parts = fine_enough(point.x - downhill.from.x, point.y - downhill.from.y, dx, dy, done, whole)
  Instant { done: done * parts + 1, whole: whole * parts }
}

proof fn just_after_is_over(downhill: PlainSweep, point: Point, done: Int, whole: Int) {
  require downhill.is_over(point, done, whole), done < whole

  claim {
    at = just_after(downhill, point, done, whole)
    downhill.touches(point, at) and downhill.is_over(point, at.done, at.whole)
  }

  (dx, dy) = (downhill.to.x - downhill.from.x, downhill.to.y - downhill.from.y)
  (px, py) = (point.x - downhill.from.x, point.y - downhill.from.y)
  still_over(px, py, dx, dy, done, whole, downhill.diameter * downhill.diameter)
}

spec fn nearest_instant(sweep: PlainSweep, point: Point) -> Instant {
  (dx, dy) = (sweep.to.x - sweep.from.x, sweep.to.y - sweep.from.y)
  along = (point.x - sweep.from.x) * dx + (point.y - sweep.from.y) * dy
  if along >= dx * dx + dy * dy { return Instant { done: 1, whole: 1 } }
  if along <= 0 {
    Instant { done: 0, whole: 1 }
  } else {
    Instant { done: along, whole: dx * dx + dy * dy }
  }
}

proof fn nearest_instant_covers(sweep: PlainSweep, point: Point) {
  require sweep.coverage(point) is not :outside

  claim sweep.covers_fully(point, nearest_instant(sweep, point))

  (dx, dy) = (sweep.to.x - sweep.from.x, sweep.to.y - sweep.from.y)
  (px, py) = (point.x - sweep.from.x, point.y - sweep.from.y)
  (along, length_squared) = (px * dx + py * dy, dx * dx + dy * dy)
  if 0 < along < length_squared {
    foot_is_reached(px, py, dx, dy, sweep.diameter * sweep.diameter)
  }
}

// The cutter reaches a point from the foot of its perpendicular just as it does from the move's
// line.
proof fn foot_is_reached(px: Int, py: Int, dx: Int, dy: Int, reach: Int) {
  require dx * dx + dy * dy > 0

  claim {
    length_squared = dx * dx + dy * dy
    from_line = 4 * squared(px * dy - py * dx) - reach * length_squared
    gap = gap_squared(px, py, dx, dy, px * dx + py * dy, length_squared)
    from_foot = 4 * gap - reach * squared(length_squared)
    (from_line < 0) == (from_foot < 0) and (from_line > 0) == (from_foot > 0)
  }

  (along, length_squared) = (px * dx + py * dy, dx * dx + dy * dy)
  across_squared = squared(px * dy - py * dx)
  prove gap_squared(px, py, dx, dy, along, length_squared) == across_squared * length_squared
}

// The same moment, in the move's `downhill` version.
spec fn PlainSweep.on_downhill(self, at: Instant) -> Instant {
  if @to.z <= @from.z { at } else { Instant { done: at.whole - at.done, whole: at.whole } }
}

proof fn downhill_is_alike(sweep: PlainSweep, point: Point, level: Int, at: Instant) {
  claim sweep.downhill().touches(point, sweep.on_downhill(at)) == sweep.touches(point, at)
  claim sweep.downhill().is_over(point, sweep.on_downhill(at).done, at.whole)
    == sweep.is_over(point, at.done, at.whole)
  claim sweep.downhill().is_below(level, sweep.on_downhill(at)) == sweep.is_below(level, at)
}

proof fn downhill_covers_alike(sweep: PlainSweep, point: Point) {
  claim sweep.downhill().coverage(point) == sweep.coverage(point)
}

// The cutter is never lower than both ends of its move, or higher.
pub proof fn within_ends(sweep: PlainSweep, level: Int, at: Instant) {
  require at.is_valid()

  claim if level <= min(sweep.from.z, sweep.to.z) { not sweep.is_below(level, at) }
  claim if level > max(sweep.from.z, sweep.to.z) { sweep.is_below(level, at) }
}

// This is positive while the cutter is still getting nearer to (px, py).
spec fn ahead(px: Int, py: Int, dx: Int, dy: Int, done: Int, whole: Int) -> Int {
  (whole * px - done * dx) * dx + (whole * py - done * dy) * dy
}

// Once the cutter has passed a point it only gets farther away, so if it touches the point later,
// it was over it then.
proof fn leaving(
  px: Int,
  py: Int,
  dx: Int,
  dy: Int,
  done: Int,
  whole: Int,
  later: Int,
  later_whole: Int,
  reach: Int,
) {
  require dx != 0 or dy != 0, whole > 0, later_whole > 0, done * later_whole < later * whole
  require ahead(px, py, dx, dy, done, whole) <= 0
  require 4 * gap_squared(px, py, dx, dy, later, later_whole) <= reach * (later_whole * later_whole)

  claim 4 * gap_squared(px, py, dx, dy, done, whole) < reach * (whole * whole)

  wait = later * whole - done * later_whole
  (gap, later_gap) =
    (gap_squared(px, py, dx, dy, done, whole), gap_squared(px, py, dx, dy, later, later_whole))
  prove later_gap * squared(whole)
    == gap * squared(later_whole)
      - 2 * (wait * later_whole) * ahead(px, py, dx, dy, done, whole)
      + squared(wait) * (dx * dx + dy * dy)
  scale(0, squared(wait), dx * dx + dy * dy)
  prove later_gap * squared(whole) > gap * squared(later_whole)
  scale(4 * later_gap, reach * squared(later_whole), squared(whole))
  scale(4 * gap, reach * squared(whole), squared(later_whole))
}

// A step that's this many times smaller than one in `whole` can't take the cutter off a point.
spec fn fine_enough(px: Int, py: Int, dx: Int, dy: Int, done: Int, whole: Int) -> Int {
  claim result > 0

  8 * ahead(px, py, dx, dy, done, whole).abs() + 4 * (dx * dx + dy * dy) + 1
}

proof fn still_over(px: Int, py: Int, dx: Int, dy: Int, done: Int, whole: Int, reach: Int) {
  require 4 * gap_squared(px, py, dx, dy, done, whole) < reach * (whole * whole)

  claim {
    parts = fine_enough(px, py, dx, dy, done, whole)
    4 * gap_squared(px, py, dx, dy, done * parts + 1, whole * parts)
      < reach * squared(whole * parts)
  }

  parts = fine_enough(px, py, dx, dy, done, whole)
  gap = gap_squared(px, py, dx, dy, done, whole)
  prove gap_squared(px, py, dx, dy, done * parts + 1, whole * parts)
    == gap * squared(parts) - 2 * parts * ahead(px, py, dx, dy, done, whole) + dx * dx + dy * dy
  scale(4 * gap + 1, reach * (whole * whole), squared(parts))
  prove 4 * (dx * dx + dy * dy) - 8 * parts * ahead(px, py, dx, dy, done, whole) < squared(parts)
}

pub proof fn passes_below_higher(sweep: PlainSweep, point: Point, low: Int, high: Int) {
  about sweep.passes_below(point, low), sweep.passes_below(point, high)

  claim if low <= high and sweep.passes_below(point, low) { sweep.passes_below(point, high) }
}

pub spec fn PlainSweep.rises_from(self, before: PlainSweep) -> Bool {
  @from == before.to
    and @diameter == before.diameter
    and @from.x == @to.x
    and @from.y == @to.y
    and @from.z <= @to.z
}

// Going straight up from the end of a move reaches no point that the move hadn't.
pub proof fn rising_reaches_no_new_point(
  before: PlainSweep,
  rise: PlainSweep,
  point: Point,
  level: Int,
) {
  about rise.rises_from(before), rise.cuts_below(point, level)

  claim if rise.rises_from(before) and rise.cuts_below(point, level) {
    before.cuts_below(point, level)
  }

  end = Instant { done: 1, whole: 1 }
  prove every at: Instant {
    if rise.rises_from(before) and rise.touches(point, at) and rise.is_below(level, at) {
      before.touches(point, end) and before.is_below(level, end)
    }
  } by {
    touch_is_covered(rise, point, at)
  }

  if rise.rises_from(before) and rise.covers(point) {
    rising_covers_no_new_point(before, rise, point)
  }
}

// A point on the rim at the end of a move is either inside the move, or has the same way in.
proof fn rising_covers_no_new_point(before: PlainSweep, rise: PlainSweep, point: Point) {
  require rise.rises_from(before), rise.covers(point)

  claim before.covers(point)

  (dx, dy) = (before.to.x - before.from.x, before.to.y - before.from.y)
  (px, py) = (point.x - before.from.x, point.y - before.from.y)
  (along, length_squared) = (px * dx + py * dy, dx * dx + dy * dy)
  if along < length_squared {
    end_is_not_nearest(px, py, dx, dy, before.diameter * before.diameter)
  }
}

// The cutter has been nearer to a point that's behind the end of its move than it is at that end.
proof fn end_is_not_nearest(px: Int, py: Int, dx: Int, dy: Int, reach: Int) {
  require px * dx + py * dy < dx * dx + dy * dy
  require 4 * (squared(px - dx) + squared(py - dy)) <= reach

  claim if px * dx + py * dy <= 0 { 4 * (px * px + py * py) < reach }
  claim 4 * squared(px * dy - py * dx) < reach * (dx * dx + dy * dy)

  (along, length_squared) = (px * dx + py * dy, dx * dx + dy * dy)
  squares_keep_order(0, along - length_squared)
}
