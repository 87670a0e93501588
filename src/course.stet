// The line or the arc that a G-code move takes, just as the program gives it. Its numbers are whole
// angstroms, since a millionth of a millimeter and a millionth of an inch both are.
import math { tau }
import ./geometry { Length, Position, max_length }

pub const micron = 10_000

pub type Angstroms = Int where -max_length * micron <= it <= max_length * micron

// An exact position.
pub data Place { x: Angstroms, y: Angstroms, z: Angstroms }

pub fn Place.of(at: Position) -> Place {
  claim result.rounded() == at

  Place { x: at.x * micron, y: at.y * micron, z: at.z * micron }
}

pub fn Place.rounded(self) -> Position {
  Position { x: nearest_micron(@x), y: nearest_micron(@y), z: nearest_micron(@z) }
}

// A half goes away from 0.
fn nearest_micron(length: Angstroms) -> Length {
  claim 2 * (result * micron - length).abs() <= micron

  if length < 0 { (length - micron / 2) / micron } else { (length + micron / 2) / micron }
}

// `i` and `j` go from the arc's beginning to its center, in angstroms.
pub data Turn { i: Int, j: Int, is_clockwise: Bool }

// With no `turn`, it's straight.
pub data Course { from: Place, to: Place, turn: Turn? = none }

// A plain course is straight, with its ends at whole microns, so a typed move could take it.
pub fn Course.is_plain(self) -> Bool {
  @turn is none and Place.of(@from.rounded()) == @from and Place.of(@to.rounded()) == @to
}

pub type Flaw = no_radius | uneven_radius | out_of_range

// The most that an arc's radius may change by, in microns.
const max_growth = 10.0

// This keeps the floats' rounding from refusing an arc that's exactly at a limit.
const noise = 0.000_001

// Says why an arc can't be followed.
pub fn Course.flaw(self) -> Flaw? {
  turn = try @turn
  if (turn.i, turn.j) == (0, 0) or (@from.x + turn.i, @from.y + turn.j) == (@to.x, @to.y) {
    return :no_radius
  }

  tracer = @tracer()
  if tracer.arc is some(arc) and arc.growth.abs() > max_growth + noise { return :uneven_radius }
  (low, high) = tracer.bounds()
  if max(max(-low.x, high.x), max(-low.y, high.y)) > F64(max_length) + noise {
    return :out_of_range
  }

  none
}

// A place or a direction in the top view, in microns.
pub data Vector { x: F64, y: F64 }

pub fn Vector.plus(self, other: Vector) -> Vector { Vector { x: @x + other.x, y: @y + other.y } }
pub fn Vector.minus(self, other: Vector) -> Vector { Vector { x: @x - other.x, y: @y - other.y } }
pub fn Vector.dot(self, other: Vector) -> F64 { @x * other.x + @y * other.y }
pub fn Vector.length(self) -> F64 { @dot(self).sqrt() }

// Multiplies it as a complex number, which turns and scales it.
pub fn Vector.times(self, along: F64, across: F64) -> Vector {
  Vector { x: along * @x - across * @y, y: along * @y + across * @x }
}

fn microns(x: Int, y: Int) -> Vector { Vector { x: F64(x) / F64(micron), y: F64(y) / F64(micron) } }

// `spoke` goes from the center to the beginning. `angle` is in radians, and is negative if the arc
// is clockwise. `growth` is the change in its radius.
pub data Arc { spoke: Vector, radius: F64, growth: F64, angle: F64 }

// Follows a course in floats, with what's needed for that worked out once. A moment on it is from 0
// to 1.
pub type Tracer {
  pub readonly course: Course,
  pub readonly start: Vector,
  pub readonly chord: Vector,
  pub readonly arc: Arc?,
}

pub fn Course.tracer(self) -> Tracer {
  (dx, dy) = (@to.x - @from.x, @to.y - @from.y)
  arc = @turn.map(turn => arc_of(turn, dx, dy))
  Tracer { course: self, start: microns(@from.x, @from.y), chord: microns(dx, dy), arc }
}

// The products are exact, so a full circle is never mistaken for a very short arc.
fn arc_of(turn: Turn, dx: Int, dy: Int) -> Arc {
  (i, j) = (i128(turn.i), i128(turn.j))
  spoke = microns(-turn.i, -turn.j)
  radii = spoke.length() + microns(dx - turn.i, dy - turn.j).length()
  growth = F64((dx - 2 * i) * dx + (dy - 2 * j) * dy) / F64(micron * micron) / radii
  var angle = F64(j * dx - i * dy).atan2(F64(i * (i - dx) + j * (j - dy)))
  if turn.is_clockwise and angle >= 0.0 { angle -= tau }
  if not turn.is_clockwise and angle <= 0.0 { angle += tau }
  Arc { spoke, radius: spoke.length(), growth, angle }
}

// Where the cutter is at one moment, measured from the start, and how fast that's changing.
pub data Waypoint { offset: Vector, velocity: Vector }

// It works from the start and not from the center, which keeps a very flat arc precise.
pub fn Tracer.waypoint_at(self, moment: F64) -> Waypoint {
  arc = @arc else return Waypoint { offset: @chord.times(moment, 0.0), velocity: @chord }
  half = arc.angle * moment / 2.0
  half_sine = half.sin()
  (sine, versine) = (2.0 * half_sine * half.cos(), 2.0 * half_sine * half_sine)
  (cosine, rate) = (1.0 - versine, arc.growth / arc.radius)
  scale = 1.0 + rate * moment
  Waypoint {
    offset: arc.spoke.times(rate * moment * cosine - versine, scale * sine),
    velocity: arc.spoke.times(
      rate * cosine - scale * arc.angle * sine,
      rate * sine + scale * arc.angle * cosine,
    ),
  }
}

fn Tracer.point_at(self, moment: F64) -> Vector { @start.plus(@waypoint_at(moment).offset) }

// In microns.
pub fn Tracer.z_at(self, moment: F64) -> F64 {
  (F64(@course.from.z) + F64(@course.to.z - @course.from.z) * moment) / F64(micron)
}

// Returns where the cutter is, to the nearest micron that's in range.
pub fn Tracer.position_at(self, moment: F64) -> Position {
  if moment <= 0.0 { return @course.from.rounded() }
  if moment >= 1.0 { return @course.to.rounded() }
  point = @point_at(moment)
  Position { x: rounded(point.x), y: rounded(point.y), z: rounded(@z_at(moment)) }
}

pub fn round_down(length: F64) -> Int { length.floor().to_int() else panic("a course is in range") }

fn rounded(length: F64) -> Length { length.round().to_int_clamped(-max_length, max_length) }

// In microns, and near enough to pace the playing.
pub fn Tracer.length(self) -> F64 {
  @waypoint_at(0.5).velocity.length().hypot(@z_at(1.0) - @z_at(0.0))
}

// Returns the front left and the back right corner of the box that the cutter's center stays in.
pub fn Tracer.bounds(self) -> (Vector, Vector) {
  var moments: List<F64> = [1.0]
  if @arc is some(arc) {
    // The cutter moves along an axis once in each quarter turn, later if the radius is growing.
    lag = (arc.growth / arc.angle / (arc.radius + arc.growth / 2.0)).atan()
    first = lag - arc.spoke.y.atan2(arc.spoke.x)
    for quarter in 0..4 {
      moments.push(arc.moment_turned(first + F64(quarter) * tau / 4.0))
    }
  }

  var low = @start, high = @start
  for moment in moments {
    if moment > 1.0 { continue }
    point = @point_at(moment)
    low = Vector { x: min(low.x, point.x), y: min(low.y, point.y) }
    high = Vector { x: max(high.x, point.x), y: max(high.y, point.y) }
  }

  (low, high)
}

// Returns when the spoke first points this far counterclockwise of where it began. It's over 1 if
// the arc ends before then.
fn Arc.moment_turned(self, angle: F64) -> F64 {
  (angle * @angle.sign()).floor_mod(tau) / @angle.abs()
}

// No chord is as far as this from its course, in microns. Up to 1 is from the bend, and 0.71 is
// from rounding its ends.
pub const max_stray = 2

// Returns how many straight moves, each an equal part of the course, keep within `max_stray` of it.
pub fn Tracer.chord_count(self) -> Int {
  claim result >= 1

  // The course is never farther than this from its chord, in microns.
  bulge = (@arc?.acceleration() else 0.0) / 8.0
  max(bulge.sqrt().ceil().to_int() else panic("an arc has a radius"), 1)
}

// The velocity never changes faster than this.
pub fn Arc.acceleration(self) -> F64 {
  @angle.abs() * ((@radius + max(@growth, 0.0)) * @angle.abs() + 2.0 * @growth.abs())
}

// Returns about when the cutter is nearest to a target. It places a warning, and never decides one.
pub fn Tracer.nearest_moment(self, target: Vector) -> F64 {
  count = @chord_count()
  var nearest = 0.0, least = F64.infinity()
  for index in 0..count {
    (first, last) = (F64(index) / F64(count), F64(index + 1) / F64(count))
    from = @waypoint_at(first).offset
    chord = @waypoint_at(last).offset.minus(from)
    along = target.minus(from).dot(chord)
    part = if along <= 0.0 { 0.0 } else { min(along / chord.dot(chord), 1.0) }
    distance = from.plus(chord.times(part, 0.0)).minus(target).length()
    if distance < least { (nearest, least) = (first + part * (last - first), distance) }
  }

  nearest
}
