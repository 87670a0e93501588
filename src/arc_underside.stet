// The underside of an arc. A formula gives the height over nearly every point, and the few that are
// too close to call are settled by a search along the arc.
import ./arc_formula { ArcFormula }
import ./course { Arc, Tracer, Vector, Waypoint, round_down }
import ./geometry { Point }
import ./plain_sweep { Diameter }
import ./rim

pub type ArcUnderside {
  pub readonly formula: ArcFormula,
  tracer: Tracer,
  arc: Arc,
  diameter: Diameter,
  low_end: F64,
  high_end: F64,
  at_low_end: Waypoint,
}

// `low_end` and `high_end` are the moments between which the arc is cut.
pub fn ArcUnderside.new(
  tracer: Tracer,
  arc: Arc,
  low_end: F64,
  high_end: F64,
  diameter: Diameter,
) -> ArcUnderside {
  formula = ArcFormula.new(tracer, arc, low_end, high_end, F64(diameter) / 2.0)
  at_low_end = tracer.waypoint_at(low_end)
  ArcUnderside { formula, tracer, arc, diameter, low_end, high_end, at_low_end }
}

// Returns the lowest Z that the cutter reaches over a point, rounded down. It's none if the cutter
// doesn't pass over the metal that the point stands for.
pub fn ArcUnderside.lowest_over(self, point: Point) -> Int? {
  match @formula.estimate(point) {
    :missed => none
    :lowest(z) => z
    :too_close => @search_over(point)
  }
}

// Returns the same without the formula, which is much slower.
pub fn ArcUnderside.search_over(self, point: Point) -> Int? {
  round_down(@tracer.z_at(try @lowest_moment(point)))
}

// Goes from the low end until the cutter is over the point. Each step ends before the gap could
// have closed, however the arc bends, so nothing is stepped over.
pub fn ArcUnderside.lowest_moment(self, point: Point) -> F64? {
  (target, radius) = (rim.target(@tracer, @diameter, point), F64(@diameter) / 2.0)
  bend = @bend_near(target)
  direction = if @low_end < @high_end { 1.0 } else { -1.0 }
  var moment = @low_end, waypoint = @at_low_end
  loop {
    away = waypoint.offset.minus(target)
    if rim.is_over(away, radius) { return moment }

    // After a step, the gap is at least gap + slope * step - bend * step * step.
    gap = away.dot(away) - radius * radius
    slope = 2.0 * direction * away.dot(waypoint.velocity)
    if slope >= 0.0 and bend == 0.0 { return none }
    root = (slope * slope + 4.0 * bend * gap).sqrt()
    step = if slope < 0.0 { 2.0 * gap / (root - slope) } else { (root + slope) / (2.0 * bend) }
    if step > (@high_end - moment).abs() { return none }
    next = moment + direction * step
    if next == moment { return moment }
    moment = next
    waypoint = @tracer.waypoint_at(moment)
  }
}

// Returns how fast the squared distance to a target can curve downward, as half of its second
// derivative. It's 0 for a target at the arc's center.
fn ArcUnderside.bend_near(self, target: Vector) -> F64 {
  target.plus(@arc.spoke).length() * @arc.acceleration()
}
