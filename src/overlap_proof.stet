// Proves that `PlainSweep.dips_into` says just when the cutter gets below a level while it's over
// an area.
part of plain_sweep

spec fn PlainSweep.is_center_in(self, area: Area, wider: Int, longer: Int, at: Instant) -> Bool {
  (x, y) = (2 * at.value(@from.x, @to.x), 2 * at.value(@from.y, @to.y))
  at.is_valid()
    and (2 * area.left - wider) * at.whole < x < (2 * area.right + wider) * at.whole
    and (2 * area.front - longer) * at.whole < y < (2 * area.back + longer) * at.whole
}

spec fn PlainSweep.is_over_corner(self, area: Area, at: Instant) -> Bool {
  any corner in area.corners() { @is_over(corner, at.done, at.whole) }
}

// The area, grown by the cutter's radius, is two rectangles and four circles.
proof fn overlap_has_six_parts(sweep: PlainSweep, area: Area, at: Instant) {
  require at.is_valid()

  claim sweep.overlaps(area, at)
    == (sweep.is_center_in(area, sweep.diameter, 0, at)
      or sweep.is_center_in(area, 0, sweep.diameter, at)
      or sweep.is_over_corner(area, at))

  (x, y) = (at.value(sweep.from.x, sweep.to.x), at.value(sweep.from.y, sweep.to.y))
  (left, right) = (area.left * at.whole, area.right * at.whole)
  (front, back) = (area.front * at.whole, area.back * at.whole)
  reach = sweep.diameter * at.whole
  grown_box(x, y, left, right, front, back, reach)
}

spec fn is_near(x: Int, y: Int, diameter: Int) -> Bool {
  4 * (squared(x) + squared(y)) < squared(diameter)
}

proof fn grown_box(x: Int, y: Int, left: Int, right: Int, front: Int, back: Int, diameter: Int) {
  require left < right, front < back, diameter > 0

  claim is_near(outside_by(x, left, right), outside_by(y, front, back), diameter)
    == ((2 * left - diameter < 2 * x < 2 * right + diameter and front < y < back)
      or (left < x < right and 2 * front - diameter < 2 * y < 2 * back + diameter)
      or is_near(left - x, front - y, diameter)
      or is_near(right - x, front - y, diameter)
      or is_near(left - x, back - y, diameter)
      or is_near(right - x, back - y, diameter))

  (gap_x, gap_y) = (outside_by(x, left, right), outside_by(y, front, back))
  squares_keep_order(2 * gap_x, diameter)
  squares_keep_order(2 * gap_y, diameter)
  squares_keep_order(left - x, gap_x)
  squares_keep_order(right - x, gap_x)
  squares_keep_order(front - y, gap_y)
  squares_keep_order(back - y, gap_y)
}

pub proof fn squares_keep_order(a: Int, b: Int) {
  claim (a.abs() < b.abs()) == (squared(a) < squared(b))
  claim (a.abs() == b.abs()) == (squared(a) == squared(b))
}

proof fn dips_into_is_exact(sweep: PlainSweep, area: Area, level: Int) {
  claim sweep.dips_into(area, level) == sweep.overlaps_below(area, level)

  prove every at: Instant {
    if sweep.overlaps(area, at) and sweep.is_below(level, at) { sweep.dips_into(area, level) }
  } by {
    no_overlap_is_missed(sweep, area, level, at)
  }

  prove if sweep.dips_into(area, level) { sweep.overlaps_below(area, level) } by {
    rectangle_dip_is_real(sweep, area, sweep.diameter, 0, level)

    // The tall rectangle is like the wide one.
    rectangle_dip_is_real(sweep, area, 0, sweep.diameter, level)
    prove every corner in area.corners() {
      if sweep.coverage(corner) is :inside and sweep.downhill().dips_at(corner, level) {
        sweep.overlaps_below(area, level)
      }
    } by {
      corner_dip_is_real(sweep, area, corner, level)
    }
  }
}

proof fn no_overlap_is_missed(sweep: PlainSweep, area: Area, level: Int, at: Instant) {
  require sweep.overlaps(area, at), sweep.is_below(level, at)

  claim sweep.dips_into(area, level)

  overlap_has_six_parts(sweep, area, at)
  prove at.value(level - sweep.from.z, level - sweep.to.z) > 0
  prove every corner in area.corners() {
    if sweep.is_over(corner, at.done, at.whole) {
      sweep.coverage(corner) is :inside and sweep.downhill().dips_at(corner, level)
    }
  } by {
    covers_whole_length_and_width(sweep, corner, at.done, at.whole)
    no_dip_is_missed(sweep, corner, level, at)
  }
}

proof fn rectangle_dip_is_real(
  sweep: PlainSweep,
  area: Area,
  wider: Growth,
  longer: Growth,
  level: Int,
) {
  require (wider, longer) == (sweep.diameter, 0) or (wider, longer) == (0, sweep.diameter)

  claim if sweep.part_below(sweep.center_in(area, wider, longer), level) is not none {
    sweep.overlaps_below(area, level)
  }

  below = sweep.part_below(sweep.center_in(area, wider, longer), level) else return
  at = below.middle()
  within_ends(sweep, level, at)
  overlap_has_six_parts(sweep, area, at)
}

proof fn corner_dip_is_real(sweep: PlainSweep, area: Area, corner: Point, level: Int) {
  require area.corners().has(corner), sweep.coverage(corner) is :inside
  require sweep.downhill().dips_at(corner, level)

  claim sweep.overlaps_below(area, level)

  dip_is_real(sweep, corner, level)
  prove every at: Instant {
    if sweep.covers_fully(corner, at) { sweep.overlaps(area, at) }
  } by {
    overlap_has_six_parts(sweep, area, at)
  }
}

// What gets below one level gets below any higher one.
pub proof fn overlaps_below_higher(sweep: PlainSweep, area: Area, low: Int, high: Int) {
  about sweep.overlaps_below(area, low), sweep.overlaps_below(area, high)

  claim if low <= high and sweep.overlaps_below(area, low) { sweep.overlaps_below(area, high) }
}

pub proof fn overlaps_within_ends(sweep: PlainSweep, area: Area, level: Int) {
  about sweep.overlaps_below(area, level)

  claim if sweep.overlaps_below(area, level) {
    level > min(sweep.from.z, sweep.to.z) and sweep.overlaps_below(area, max_length + 1)
  }
}

// Overlapping a part of an area is overlapping the area.
pub proof fn overlap_grows(sweep: PlainSweep, part: Area, area: Area, level: Int) {
  require area.holds(part), sweep.overlaps_below(part, level)

  claim sweep.overlaps_below(area, level)

  prove every at: Instant {
    if sweep.overlaps(part, at) { sweep.overlaps(area, at) }
  } by {
    gap_shrinks(
      at.value(sweep.from.x, sweep.to.x),
      part.left,
      part.right,
      area.left,
      area.right,
      at.whole,
    )
    gap_shrinks(
      at.value(sweep.from.y, sweep.to.y),
      part.front,
      part.back,
      area.front,
      area.back,
      at.whole,
    )
  }
}

proof fn gap_shrinks(place: Int, low: Int, high: Int, lower: Int, higher: Int, whole: Int) {
  require lower <= low, high <= higher, whole > 0

  claim squared(outside_by(place, lower * whole, higher * whole))
    <= squared(outside_by(place, low * whole, high * whole))
}

// Overlapping an area is overlapping the speck of it that's nearest to the cutter's center.
pub proof fn overlap_is_at_a_speck(sweep: PlainSweep, area: Area, level: Int) {
  require sweep.overlaps_below(area, level)

  claim any speck: Area {
    speck.is_speck() and area.holds(speck) and sweep.overlaps_below(speck, level)
  }

  prove every at: Instant {
    if sweep.overlaps(area, at) and sweep.is_below(level, at) {
      any speck: Area {
        speck.is_speck() and area.holds(speck) and sweep.overlaps_below(speck, level)
      }
    }
  } by {
    left = nearest_micron(at.value(sweep.from.x, sweep.to.x), area.left, area.right, at.whole)
    front = nearest_micron(at.value(sweep.from.y, sweep.to.y), area.front, area.back, at.whole)
    speck = Area { left, front, right: left + 1, back: front + 1 }
    prove sweep.overlaps(speck, at)
  }
}

// Returns the start of the micron from `low` to `high` that's nearest to `place / whole`.
spec fn nearest_micron(place: Int, low: Int, high: Int, whole: Int) -> Int {
  require low < high, whole > 0

  claim low <= result < high
  claim outside_by(place, result * whole, (result + 1) * whole)
    == outside_by(place, low * whole, high * whole)

  max(min(place.floor_div(whole), high - 1), low)
}

// A wider cutter overlaps all that a thinner one does.
pub proof fn wider_overlaps(thin: PlainSweep, wide: PlainSweep, area: Area, level: Int) {
  require thin.from == wide.from, thin.to == wide.to, thin.diameter <= wide.diameter
  require thin.overlaps_below(area, level)

  claim wide.overlaps_below(area, level)

  prove every at: Instant {
    if thin.overlaps(area, at) { wide.overlaps(area, at) }
  } by {
    scale(thin.diameter * thin.diameter, wide.diameter * wide.diameter, at.whole * at.whole)
  }
}

// An area that's overlapped is less than the cutter's radius from the box around the move's ends.
pub proof fn overlap_is_nearby(sweep: PlainSweep, area: Area, level: Int) {
  require sweep.overlaps_below(area, level)

  claim is_nearby(sweep.from.x, sweep.to.x, area.left, area.right, sweep.diameter)
  claim is_nearby(sweep.from.y, sweep.to.y, area.front, area.back, sweep.diameter)

  prove every at: Instant {
    if sweep.overlaps(area, at) {
      is_nearby(sweep.from.x, sweep.to.x, area.left, area.right, sweep.diameter)
        and is_nearby(sweep.from.y, sweep.to.y, area.front, area.back, sweep.diameter)
    }
  } by {
    axis_is_nearby(sweep.from.x, sweep.to.x, area.left, area.right, sweep.diameter, at)
    axis_is_nearby(sweep.from.y, sweep.to.y, area.front, area.back, sweep.diameter, at)
  }
}

pub spec fn is_nearby(from: Int, to: Int, low: Int, high: Int, diameter: Int) -> Bool {
  2 * (low - max(from, to)) < diameter and 2 * (min(from, to) - high) < diameter
}

proof fn axis_is_nearby(from: Int, to: Int, low: Int, high: Int, diameter: Int, at: Instant) {
  require at.is_valid(), diameter > 0
  require 4 * squared(outside_by(at.value(from, to), low * at.whole, high * at.whole))
    < diameter * diameter * (at.whole * at.whole)

  claim is_nearby(from, to, low, high, diameter)

  gap = outside_by(at.value(from, to), low * at.whole, high * at.whole)
  squares_keep_order(2 * gap, diameter * at.whole)
}
