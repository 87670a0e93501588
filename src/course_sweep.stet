// The space that the cutter passes through in a move that isn't plain. The grid is cut
// along the course itself, and not along chords. Those would leave slivers, which a second pass
// over the same circle would take at their full height.
import ./arc_formula { ArcFormula }
import ./course { Angstroms, Course, Place, Tracer, Vector, Waypoint, round_down }
import ./geometry { Length, Point }
import ./line_underside { LineUnderside }
import ./plain_sweep { Diameter, PlainSweep }
import ./progress { Progress, complete, moment_of }

// The cutter has gone `progress` of the way along `course`.
pub data CourseSweep { course: Course, diameter: Diameter, progress: Progress = complete }

// A sweep, with what's needed to find its heights worked out once for all the points under it.
pub type CourseUnderside {
  tracer: Tracer,
  shape: Shape,
  diameter: Diameter,
  low_end: F64,  // These two are moments.
  high_end: F64,
  at_low_end: Waypoint,
  pub readonly x_range: (Int, Int),
  pub readonly y_range: (Int, Int),
  pub readonly lowest: Int,
}

// `straightened` covers all that the line does, unless it would be too wide.
type Shape = line(LineUnderside, straightened: PlainSweep?) | arc(ArcFormula)

// The bounds of a tiny spiral can be a few microns too tight.
const spare = 50

pub fn CourseSweep.underside(self) -> CourseUnderside {
  (tracer, last) = (@course.tracer(), moment_of(@progress))
  (low_end, high_end) = if @course.to.z < @course.from.z { (last, 0.0) } else { (0.0, last) }
  (low, high) = tracer.bounds()
  reach = @diameter / 2 + spare
  CourseUnderside {
    tracer,
    shape: match tracer.arc {
      some(arc) => :arc(ArcFormula.new(tracer, arc, low_end, high_end, F64(@diameter) / 2.0))
      none => @line()
    },
    diameter: @diameter,
    low_end,
    high_end,
    at_low_end: tracer.waypoint_at(low_end),
    x_range: (round_down(low.x) - reach, round_down(high.x) + reach),
    y_range: (round_down(low.y) - reach, round_down(high.y) + reach),
    lowest: round_down(tracer.z_at(low_end)),
  }
}

fn CourseSweep.line(self) -> Shape {
  (from, to) = (@course.from, @course.to)
  end = Place {
    x: between(from.x, to.x, @progress),
    y: between(from.y, to.y, @progress),
    z: between(from.z, to.z, @progress),
  }

  wider = Diameter.of(@diameter + 2 * spare)
  straightened =
    wider.map(diameter => PlainSweep { from: from.rounded(), to: to.rounded(), diameter })
  :line(LineUnderside.new(from, end, @diameter), straightened)
}

fn between(from: Angstroms, to: Angstroms, progress: Progress) -> Angstroms {
  from + (to - from) * progress / complete
}

// Returns a lowest and a highest X that the cutter stays between on the line at `y`.
pub fn CourseUnderside.x_range_at(self, y: Length) -> (Int, Int) {
  claim @x_range.0 <= result.0 and result.1 <= @x_range.1

  (left, right) = match @shape {
    :line(_, straightened) => straightened?.x_range_at(y) else @x_range
    :arc(formula) => formula.x_range_at(y)
  }

  (max(left, @x_range.0), min(right, @x_range.1))
}

// Returns the first and the last X of a stretch that the cutter stays out of, on the line at `y`.
pub fn CourseUnderside.gap_at(self, y: Length) -> (Int, Int)? {
  if @shape is :arc(formula) { formula.gap_at(y) } else { none }
}

// Returns the lowest Z that the cutter reaches over a point, rounded down. It's none if the cutter
// doesn't pass over the metal that the point stands for.
pub fn CourseUnderside.lowest_over(self, point: Point) -> Int? {
  match @shape {
    :line(line, _) => line.lowest_over(point)
    :arc(formula) => match formula.estimate(point) {
      :missed => none
      :lowest(z) => round_down(z)
      :too_close => @search_over(point)
    }
  }
}

fn CourseUnderside.search_over(self, point: Point) -> Int? {
  round_down(@tracer.z_at(try @lowest_moment(@target(point))))
}

// The point is within the ranges along X, and not in the gap.
pub spec fn CourseUnderside.looks_at(self, point: Point) -> Bool {
  @x_range.0 <= point.x <= @x_range.1
    and @x_range_at(point.y).0 <= point.x <= @x_range_at(point.y).1
    and not (@gap_at(point.y) is some((first, last)) and first <= point.x <= last)
}

// A cut looks only within the ranges.
pub spec fn CourseUnderside.cuts_below(self, point: Point, level: Int) -> Bool {
  @y_range.0 <= point.y <= @y_range.1
    and @looks_at(point)
    and @lowest < level
    and @lowest_over(point) is some(z)
    and z < level
}

// Returns a moment at which the cutter is lowest over a point that it passes over. On a level move,
// that's when it's nearest.
pub fn CourseUnderside.moment_over(self, point: Point) -> F64 {
  target = @target(point)
  if @tracer.z_at(@low_end) == @tracer.z_at(@high_end) { return @tracer.nearest_moment(target) }
  if @shape is :line(line, _) {
    return @low_end + line.share_until_over(point) * (@high_end - @low_end)
  }

  @lowest_moment(target) else panic("the cutter passes over the point")
}

// The floats' errors are smaller than this, in microns.
const hair = 0.000_000_005

// Returns where a point is from the start. It's moved a little, so that if it's on the cutter's rim
// it falls to the side that it leans to.
fn CourseUnderside.target(self, point: Point) -> Vector {
  (lean_x, lean_y) = point.lean()
  leaned = Vector { x: F64(point.x), y: F64(point.y) }.minus(@tracer.start)
    .plus(Vector { x: F64(lean_x) * 200.0 * hair, y: F64(lean_y) * 6.0 * hair })

  // That can take a point across the rim. At an arc's ends it's put back, or the straight move that
  // begins or ends there would meet it.
  (from, to) = (@tracer.course.from, @tracer.course.to)
  for (end, offset) in [(to, @tracer.chord), (from, Vector { x: 0.0, y: 0.0 })] {
    away = leaned.minus(offset)
    if (away.length() - @radius()).abs() > 250.0 * hair { continue }
    is_covered = LineUnderside.new(end, end, @diameter).lowest_over(point) is not none
    if is_covered != @is_over(away) {
      outward = if is_covered { -500.0 * hair } else { 500.0 * hair }
      return leaned.plus(away.times(outward / @radius(), 0.0))
    }
  }

  leaned
}

fn CourseUnderside.radius(self) -> F64 { F64(@diameter) / 2.0 }

// `away` is the way between the cutter's center and a target.
fn CourseUnderside.is_over(self, away: Vector) -> Bool {
  away.dot(away) - @radius() * @radius() <= 2.0 * @radius() * hair
}

// Goes from the low end until the cutter is over the target. Each step ends before the gap could
// have closed, however the course bends, so nothing is stepped over.
fn CourseUnderside.lowest_moment(self, target: Vector) -> F64? {
  bend = @tracer.bend_near(target)
  direction = if @low_end < @high_end { 1.0 } else { -1.0 }
  var moment = @low_end, waypoint = @at_low_end
  loop {
    away = waypoint.offset.minus(target)
    if @is_over(away) { return moment }

    // After a step, the gap is at least gap + slope * step - bend * step * step.
    gap = away.dot(away) - @radius() * @radius()
    slope = 2.0 * direction * away.dot(waypoint.velocity)
    if slope >= 0.0 and bend == 0.0 { return none }
    root = (slope * slope + 4.0 * bend * gap).sqrt()
    step = if slope < 0.0 { 2.0 * gap / (root - slope) } else { (root + slope) / (2.0 * bend) }
    if step > (@high_end - moment).abs() { return none }
    next = moment + direction * step
    if next == moment { return moment }
    moment = next
    waypoint = @tracer.waypoint_at(moment)
  }
}
