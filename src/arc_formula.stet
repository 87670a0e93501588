// Gives the height over nearly every point under an arc, by taking it for part of a true circle.
// The few points that are too close to call are left to the search in arc_underside.stet. Lengths
// are in microns.
import math { tau }
import ./course { Arc, Tracer, Vector, round_down }
import ./geometry { Length, Point }

// On the circle, a cutter of radius `narrow` covers no more than the real one does on the arc, and
// one of radius `wide` no less.
pub type ArcFormula {
  center: Vector,
  radius: F64,
  narrow: F64,
  wide: F64,
  low_spoke: Vector,  // It points at the low end, and its length is 1.
  turning: F64,       // This is 1 if the arc goes counterclockwise from there, and otherwise -1.
  angle: F64,
  low_z: F64,
  low_level: Int,  // This is `low_z`, rounded down.
  rise: F64,       // This is for each radian.
}

// The floats' errors in a height are far smaller than this.
const z_margin = 0.000_001

// `low_end` and `high_end` are the moments between which the arc is cut.
pub fn ArcFormula.new(
  tracer: Tracer,
  arc: Arc,
  low_end: F64,
  high_end: F64,
  cutter_radius: F64,
) -> ArcFormula {
  // This allows for the change in radius, and for the floats' errors, even on a nearly flat arc.
  margin = arc.growth.abs() / 2.0 + 0.001 + arc.radius * 1e-14
  turned = arc.angle * low_end
  ArcFormula {
    center: tracer.start.minus(arc.spoke),
    radius: arc.radius + arc.growth / 2.0,
    narrow: max(cutter_radius - margin, 0.0),
    wide: cutter_radius + margin,
    low_spoke: arc.spoke.times(turned.cos() / arc.radius, turned.sin() / arc.radius),
    turning: if (arc.angle > 0.0) == (low_end < high_end) { 1.0 } else { -1.0 },
    angle: (arc.angle * (high_end - low_end)).abs(),
    low_z: tracer.z_at(low_end),
    low_level: round_down(tracer.z_at(low_end)),
    rise: ((tracer.z_at(1.0) - tracer.z_at(0.0)) / arc.angle).abs(),
  }
}

// Returns a lowest and a highest X that the cutter stays between on the line at `y`.
pub fn ArcFormula.x_range_at(self, y: Length) -> (Int, Int) {
  @crossings(@radius + @wide + 1.0, y) else (0, -1)
}

// Returns the first and the last X of a stretch that the cutter stays out of, on the line at `y`.
pub fn ArcFormula.gap_at(self, y: Length) -> (Int, Int)? { @crossings(@radius - @wide - 1.0, y) }

// Returns the first and the last whole X that's inside a circle around the center.
fn ArcFormula.crossings(self, radius: F64, y: Length) -> (Int, Int)? {
  height = (F64(y) - @center.y).abs()
  if height > radius { return none }
  half = ((radius - height) * (radius + height)).sqrt()
  (round_down(@center.x - half) + 1, round_down(@center.x + half))
}

pub type Estimate = missed | lowest(Int) | too_close

// Finds the lowest Z that the cutter reaches over a point, rounded down.
pub fn ArcFormula.estimate(self, point: Point) -> Estimate {
  // This is turned and flipped, so that the arc goes counterclockwise from the X axis.
  away = Vector { x: F64(point.x), y: F64(point.y) }.minus(@center)
  target = Vector {
    x: away.dot(@low_spoke),
    y: @turning * (away.y * @low_spoke.x - away.x * @low_spoke.y),
  }

  distance = target.length()
  off_circle = (distance - @radius).abs()
  if off_circle > @wide { return :missed }
  from_low_end = target.minus(Vector { x: @radius, y: 0.0 }).length()
  if from_low_end < @narrow { return :lowest(@low_level) }
  if from_low_end < 2.0 * @wide - @narrow or off_circle >= @narrow { return :too_close }

  // The cutter is first over the point no sooner than the wide one, which is at `earliest`.
  (wide_lead, narrow_lead) = (@lead(@wide, distance), @lead(@narrow, distance))
  entry = target.times(wide_lead.x, -wide_lead.y)
  turned = entry.y.atan2(entry.x)
  earliest = if turned < 0.0 { turned + tau } else { turned }
  if earliest > @angle { return :missed }

  // It's no later than the narrow one, which comes after that by the angle between the two leads.
  // They lie on half of a circle of radius 1, where that angle is at most pi / 2 times the chord
  // between them. The chord is at most the sum of their differences in X and in Y, so twice that
  // sum is enough, and saves a second atan2.
  latest = earliest + 2.0 * (narrow_lead.x - wide_lead.x + (wide_lead.y - narrow_lead.y).abs())
  if latest > @angle { return :too_close }
  if @rise == 0.0 { return :lowest(@low_level) }

  z = @low_z + @rise * earliest - z_margin
  if z.floor() == (@low_z + @rise * latest + z_margin).floor() {
    :lowest(round_down(z))
  } else {
    :too_close
  }
}

// Returns the cosine and the sine of the angle that a cutter still has to go to be beside a point,
// when it first reaches it. The point is at this distance from the center.
fn ArcFormula.lead(self, cutter_radius: F64, distance: F64) -> Vector {
  off_circle = distance - @radius
  versine = (cutter_radius * cutter_radius - off_circle * off_circle) / (2.0 * @radius * distance)
  Vector { x: 1.0 - versine, y: (versine * (2.0 - versine)).sqrt() }
}
