import ./geometry { max_length, mm }

fn at(x: Int, y: Int, z: Int) -> Position { Position { x: x * mm, y: y * mm, z: z * mm } }

const ramp = PlainSweep { from: at(0, 0, 0), to: at(100, 0, -10), diameter: 10 * mm }

fn ramp_coverage(x: Int, y: Int) -> Coverage { ramp.coverage(Point { x, y }) }

test ramp_coverage {
  50_000, 4999   => :inside
  50_000, -5000  => :rim
  50_000, 5001   => :outside
  -3000, 4000    => :rim
  -3000, 4001    => :outside
  103_000, -3999 => :inside
}

test "on a ramp, the cutter's trailing edge is the last and lowest part over a point" {
  expect ramp.lowest_z(ramp.span_over(Point { x: 50 * mm, y: 0 })) == -5500
  expect ramp.lowest_z(ramp.span_over(Point { x: 50 * mm, y: 3 * mm })) == -5400
  expect ramp.lowest_z(ramp.span_over(Point { x: 104 * mm, y: 0 })) == -10_000
}

test "the lowest Z over a point is the same whichever way the ramp is run" {
  sweep = each(ramp, PlainSweep { ..ramp, from: ramp.to, to: ramp.from })
  expect sweep.underside().lowest_over(Point { x: 50 * mm, y: 0 }) == -5500
  expect sweep.underside().lowest_over(Point { x: 50 * mm + 1, y: 0 }) == -5501
  expect sweep.underside().lowest_over(Point { x: 50 * mm, y: 5 * mm }) == -5000
  expect sweep.underside().lowest_over(Point { x: -5 * mm, y: 0 }) == 0
  expect sweep.underside().lowest_over(Point { x: 104 * mm, y: 0 }) == -10_000
}

test "a guess that's off in either direction is corrected" {
  expect corrected(each(-3, 6, 7, 8, 40), level => level > 7) == 7
}

test "running along an edge isn't overlapping, but one micron more is" {
  beside = Area { left: 40 * mm, front: 5 * mm, right: 41 * mm, back: 9 * mm }
  expect ramp.span_across(beside) is none
  expect ramp.span_across(Area { ..beside, front: 4999 }) is not none
}

test "the longest move finds the smallest obstacle" {
  from = Position { x: -max_length, y: -max_length, z: max_length }
  to = Position { x: max_length, y: max_length, z: -max_length }
  speck = Area { left: 777, front: 777, right: 778, back: 778 }
  expect PlainSweep { from, to, diameter: each(1, max_length) }.span_across(speck) is not none
}

// In a small world, moves often end on an edge or run along one.
type Small = Int where -12 <= it <= 12
type Girth = Int where 1 <= it <= 12
data Spot { x: Small, y: Small, z: Small }

fn Spot.position(self) -> Position { Position { x: @x, y: @y, z: @z } }

// How far the cutter is from the area at one moment, which is negative if they overlap.
fn gap(sweep: PlainSweep, area: Area, moment: F64) -> F64 {
  x = F64(sweep.from.x) + moment * F64(sweep.to.x - sweep.from.x)
  y = F64(sweep.from.y) + moment * F64(sweep.to.y - sweep.from.y)
  dx = x - x.clamp(F64(area.left), F64(area.right))
  dy = y - y.clamp(F64(area.front), F64(area.back))
  (dx * dx + dy * dy).sqrt() - F64(sweep.diameter) / 2.0
}

test "a span agrees with moving the cutter in small steps" (
  from: Spot,
  to: Spot,
  diameter: Girth,
  corner: Spot,
  width: Girth,
  length: Girth,
) {
  sweep = PlainSweep { from: from.position(), to: to.position(), diameter }
  area = Area { left: corner.x, front: corner.y, right: corner.x + width, back: corner.y + length }
  found = sweep.span_across(area)
  noise = 0.000_000_001
  for step in 0..=256 {
    moment = F64(step) / 256.0
    if gap(sweep, area, moment) < -noise {
      expect found is some(span) and span.first <= moment <= span.last
      expect found is some(span)
        and F64(sweep.lowest_z(span)) <= F64(from.z) + moment * F64(to.z - from.z)
    }
  }

  if found is some(span) {
    expect gap(sweep, area, (span.first + span.last) / 2.0) < -noise
    expect gap(sweep, area, span.first) < noise and gap(sweep, area, span.last) < noise
  }
}

test "a ramp that reaches an area by the least amount is seen, however long it is" {
  from = Position { x: -max_length, y: 0, z: 0 }
  sweep = PlainSweep { from, to: Position { x: max_length, y: 0, z: -1 }, diameter: 2 }
  area = Area { left: -max_length, front: 0, right: 1 - max_length, back: 1 }
  span = sweep.span_across(area) else panic("the move starts over the area")

  // It's a ten millionth of a micron down when it leaves.
  expect sweep.lowest_across(area, span) == -1
}

// The claims about heights say nothing of a call that overflows or never ends.
test "a height is found for a move of any size" (sweep: PlainSweep, area: Area) {
  if sweep.span_across(area) is some(span) {
    expect is_between_ends(sweep, sweep.lowest_across(area, span))
  }

  for point in area.corners()[..] + [sweep.from.point(), sweep.to.point()] {
    if sweep.coverage(point) is not :outside {
      expect is_between_ends(sweep, sweep.underside().lowest_over(point))
    }
  }
}

fn is_between_ends(sweep: PlainSweep, z: Int) -> Bool {
  min(sweep.from.z, sweep.to.z) <= z <= max(sweep.from.z, sweep.to.z)
}
