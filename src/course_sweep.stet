// The space that the cutter passes through in a move that isn't plain. The grid is cut along the
// course itself, and not along chords. Those would leave slivers, which a second pass over the same
// circle would take at their full height.
import ./arc_underside { ArcUnderside }
import ./course { Angstroms, Course, Place, Tracer, round_down }
import ./geometry { Length, Point }
import ./line_underside { LineUnderside }
import ./plain_sweep { Diameter, PlainSweep }
import ./progress { Progress, complete, moment_of }
import ./rim

// The cutter has gone `progress` of the way along `course`.
pub data CourseSweep { course: Course, diameter: Diameter, progress: Progress = complete }

// Returns the moment at the lower end of the part that's been made, and the one at its higher end.
fn CourseSweep.ends(self) -> (F64, F64) {
  last = moment_of(@progress)
  if @course.to.z < @course.from.z { (last, 0.0) } else { (0.0, last) }
}

// Returns a moment at which the cutter is lowest over a point that it passes over. On a level move,
// that's when it's nearest.
pub fn CourseSweep.moment_over(self, point: Point) -> F64 {
  tracer = @course.tracer()
  (low_end, high_end) = @ends()
  if tracer.z_at(low_end) == tracer.z_at(high_end) {
    return tracer.nearest_moment(rim.target(tracer, @diameter, point))
  }

  match @shape(tracer) {
    :line(line, _) => low_end + line.share_until_over(point) * (high_end - low_end)
    :arc(arc) => arc.lowest_moment(point) else panic("the cutter passes over the point")
  }
}

// The underside of a line or an arc, and the box that it stays in.
pub type CourseUnderside {
  shape: Shape,
  pub readonly x_range: (Int, Int),
  pub readonly y_range: (Int, Int),
  pub readonly lowest: Int,
}

// A line's `envelope` covers all that it does, and so says where to look on each row. It's none if
// it would be too wide.
type Shape = line(LineUnderside, envelope: PlainSweep?) | arc(ArcUnderside)

// The box is this many microns larger on each side than the tracer's bounds say. Those are rounded
// down, and for a tiny spiral they can be a few microns too tight. A margin that's too large only
// has a few more points looked at, so this one is generous.
const box_margin = 50

// A line's envelope is this many microns wider on each side. It needs only one, for its ends being
// rounded, and is generous for the same reason.
const envelope_margin = 50

pub fn CourseSweep.underside(self) -> CourseUnderside {
  tracer = @course.tracer()
  (low_end, _) = @ends()
  (low, high) = tracer.bounds()
  reach = @diameter / 2 + box_margin
  CourseUnderside {
    shape: @shape(tracer),
    x_range: (round_down(low.x) - reach, round_down(high.x) + reach),
    y_range: (round_down(low.y) - reach, round_down(high.y) + reach),
    lowest: round_down(tracer.z_at(low_end)),
  }
}

fn CourseSweep.shape(self, tracer: Tracer) -> Shape {
  arc = tracer.arc else return @line()
  (low_end, high_end) = @ends()
  :arc(ArcUnderside.new(tracer, arc, low_end, high_end, @diameter))
}

fn CourseSweep.line(self) -> Shape {
  (from, to) = (@course.from, @course.to)
  end = Place {
    x: between(from.x, to.x, @progress),
    y: between(from.y, to.y, @progress),
    z: between(from.z, to.z, @progress),
  }

  wider = Diameter.of(@diameter + 2 * envelope_margin)
  envelope = wider.map(diameter => PlainSweep { from: from.rounded(), to: to.rounded(), diameter })
  :line(LineUnderside.new(from, end, @diameter), envelope)
}

fn between(from: Angstroms, to: Angstroms, progress: Progress) -> Angstroms {
  from + (to - from) * progress / complete
}

// Returns a lowest and a highest X that the cutter stays between on the line at `y`.
pub fn CourseUnderside.x_range_at(self, y: Length) -> (Int, Int) {
  claim @x_range.0 <= result.0 and result.1 <= @x_range.1

  (left, right) = match @shape {
    :line(_, envelope) => envelope?.x_range_at(y) else @x_range
    :arc(arc) => arc.formula.x_range_at(y)
  }

  (max(left, @x_range.0), min(right, @x_range.1))
}

// Returns the first and the last X of a stretch that the cutter stays out of, on the line at `y`.
pub fn CourseUnderside.gap_at(self, y: Length) -> (Int, Int)? {
  if @shape is :arc(arc) { arc.formula.gap_at(y) } else { none }
}

// Returns the lowest Z that the cutter reaches over a point, rounded down. It's none if the cutter
// doesn't pass over the metal that the point stands for. It's inline, as it's called for every
// point.
pub inline fn CourseUnderside.lowest_over(self, point: Point) -> Int? {
  match @shape {
    :line(line, _) => line.lowest_over(point)
    :arc(arc) => arc.lowest_over(point)
  }
}

// The point is within the ranges along X, and not in the gap.
pub spec fn CourseUnderside.looks_at(self, point: Point) -> Bool {
  @x_range.0 <= point.x <= @x_range.1
    and @x_range_at(point.y).0 <= point.x <= @x_range_at(point.y).1
    and not (@gap_at(point.y) is some((first, last)) and first <= point.x <= last)
}

// A cut looks only within the ranges.
pub spec fn CourseUnderside.cuts_below(self, point: Point, level: Int) -> Bool {
  @y_range.0 <= point.y <= @y_range.1
    and @looks_at(point)
    and @lowest < level
    and @lowest_over(point) is some(z)
    and z < level
}
