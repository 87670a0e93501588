// The space that the cutter passes through on a course that couldn't be typed. The grid is cut
// along the course itself, and not along chords. Those would leave slivers, which a second pass
// over the same circle would take at their full height.
import ./course { Course, Track, Travel, Vector }
import ./geometry { Length, Point }
import ./playhead { Progress }
import ./sweep { Diameter, Sweep }

// The cutter has gone `progress` of the way along `course`.
pub data Curve { course: Course, diameter: Diameter, progress: Progress = playhead.complete }

// A curve, with what's needed to find its heights worked out once for all the points under it.
pub type Groove {
  track: Track,
  radius: F64,
  low_end: F64,  // These two are moments.
  high_end: F64,
  at_low_end: Travel,
  pub readonly x_range: (Int, Int),
  pub readonly y_range: (Int, Int),
  pub readonly lowest: Int,
  straightened: Sweep?,  // This covers all that the curve does, unless it would be too wide.
}

// The bounds of a tiny spiral can be a few microns too tight.
const spare = 50

pub fn Curve.groove(self) -> Groove {
  (track, last) = (@course.track(), playhead.moment_of(@progress))
  (low_end, high_end) = if @course.to.z < @course.from.z { (last, 0.0) } else { (0.0, last) }
  (low, high) = track.bounds()
  reach = @diameter / 2 + spare
  (from, to) = (@course.from.rounded(), @course.to.rounded())
  wider = Diameter.of(@diameter + 2 * (round_down(track.bulge()) + spare))
  Groove {
    track,
    radius: F64(@diameter) / 2.0,
    low_end,
    high_end,
    at_low_end: track.travel_at(low_end),
    x_range: (round_down(low.x) - reach, round_down(high.x) + reach),
    y_range: (round_down(low.y) - reach, round_down(high.y) + reach),
    lowest: round_down(track.z_at(low_end)),
    straightened: wider.map(diameter => Sweep { from, to, diameter }),
  }
}

fn round_down(length: F64) -> Int { length.floor().to_int() else panic("a course is in range") }

// Returns a lowest and a highest X that the cutter stays between on the line at `y`.
pub fn Groove.x_range_at(self, y: Length) -> (Int, Int) {
  (left, right) = (@straightened else return @x_range).x_range_at(y)
  (max(left, @x_range.0), min(right, @x_range.1))
}

// Returns the lowest Z that the cutter reaches over a point, rounded down. It's none if the cutter
// doesn't pass over the metal that the point stands for.
pub fn Groove.lowest_over(self, point: Point) -> Int? {
  round_down(@track.z_at(try @lowest_moment(@target(point))))
}

// A cut looks only within the ranges.
pub spec fn Groove.cuts_below(self, point: Point, level: Int) -> Bool {
  @y_range.0 <= point.y <= @y_range.1
    and @x_range_at(point.y).0 <= point.x <= @x_range_at(point.y).1
    and @lowest < level
    and @lowest_over(point) is some(z)
    and z < level
}

// Returns a moment at which the cutter is lowest over a point that it passes over. On a level move,
// that's when it's nearest.
pub fn Groove.moment_over(self, point: Point) -> F64 {
  target = @target(point)
  if @track.z_at(@low_end) == @track.z_at(@high_end) { return @track.nearest_moment(target) }
  @lowest_moment(target) else panic("the cutter passes over the point")
}

// The floats' errors are smaller than this, in microns.
const hair = 0.000_000_005

// Returns where a point is from the start. It's moved a little, so that if it's on the cutter's rim
// it falls to the side that it leans to.
fn Groove.target(self, point: Point) -> Vector {
  (lean_x, lean_y) = point.lean()
  Vector { x: F64(point.x), y: F64(point.y) }.minus(@track.start)
    .plus(Vector { x: F64(lean_x) * 200.0 * hair, y: F64(lean_y) * 6.0 * hair })
}

// Goes from the low end until the cutter is over the target. Each step ends before the gap could
// have closed, however the course bends, so nothing is stepped over. It takes only a few.
fn Groove.lowest_moment(self, target: Vector) -> F64? {
  bend = try @track.bend_near(target, @radius + hair)
  direction = if @low_end < @high_end { 1.0 } else { -1.0 }
  var moment = @low_end, travel = @at_low_end
  loop {
    away = travel.offset.minus(target)
    gap = away.dot(away) - @radius * @radius
    if gap <= 2.0 * @radius * hair { return moment }

    // After a step, the gap is at least gap + slope * step - bend * step * step.
    slope = 2.0 * direction * away.dot(travel.velocity)
    if slope >= 0.0 and bend == 0.0 { return none }
    root = (slope * slope + 4.0 * bend * gap).sqrt()
    step = if slope < 0.0 { 2.0 * gap / (root - slope) } else { (root + slope) / (2.0 * bend) }
    if step > (@high_end - moment).abs() { return none }
    next = moment + direction * step
    if next == moment { return moment }
    moment = next
    travel = @track.travel_at(moment)
  }
}
