// The space that the cutter passes through in a plain move, which is straight and has its ends at
// whole microns. Everything here is solved for the whole move at once, so there are no steps along
// it for an obstacle to fall between.
part coverage_proof, depth_proof, overlap_proof, range_proof

import ./course { max_stray }
import ./geometry { Area, Length, Point, Position, max_length }
import ./stretch { Instant, Stretch }

pub data PlainSweep { from: Position, to: Position, diameter: Diameter }

// Clamps are checked with a wider cutter than the real one. One micron makes a touch into an
// overlap, and a chord that may stray needs that much more on each side.
pub const max_widening = 1 + 2 * max_stray

const max_diameter = max_length + max_widening

pub type Diameter = Int where 0 < it <= max_diameter

// A part of a move, in fractions of it from 0 to 1. It places a warning, and never decides one.
pub data Span { first: F64, last: F64 }

// `rim` is for a point that the cutter's edge reaches but never crosses.
pub type Coverage = outside | rim | inside

// The point is under the cutter, or on its rim.
pub spec fn PlainSweep.touches(self, point: Point, at: Instant) -> Bool {
  (dx, dy) = (@to.x - @from.x, @to.y - @from.y)
  gap = gap_squared(point.x - @from.x, point.y - @from.y, dx, dy, at.done, at.whole)
  at.is_valid() and 4 * gap <= @diameter * @diameter * (at.whole * at.whole)
}

// The cutter's end is lower than `level`.
pub spec fn PlainSweep.is_below(self, level: Int, at: Instant) -> Bool {
  at.value(@from.z, @to.z) < level * at.whole
}

pub spec fn PlainSweep.passes_below(self, point: Point, level: Int) -> Bool {
  any at: Instant { @touches(point, at) and @is_below(level, at) }
}

pub spec fn PlainSweep.cuts_below(self, point: Point, level: Int) -> Bool {
  @covers(point) and @passes_below(point, level)
}

// How far the cutter's center is from an area, squared. The distance is multiplied by `at.whole`.
pub spec fn PlainSweep.gap_squared_to(self, area: Area, at: Instant) -> Int {
  squared(outside_by(at.value(@from.x, @to.x), area.left * at.whole, area.right * at.whole))
    + squared(outside_by(at.value(@from.y, @to.y), area.front * at.whole, area.back * at.whole))
}

pub spec fn outside_by(place: Int, low: Int, high: Int) -> Int {
  max(max(low - place, place - high), 0)
}

// Seen from above, some of the area is under the cutter. Just touching its edge isn't overlapping.
pub spec fn PlainSweep.overlaps(self, area: Area, at: Instant) -> Bool {
  at.is_valid() and 4 * @gap_squared_to(area, at) < @diameter * @diameter * (at.whole * at.whole)
}

pub spec fn PlainSweep.overlaps_below(self, area: Area, level: Int) -> Bool {
  any at: Instant { @overlaps(area, at) and @is_below(level, at) }
}

// Rounding can leave a height just under the whole micron that it really is.
const rounding_slack = 0.000_001

// Says whether the cutter passes over this point, at any height. It's exact.
pub fn PlainSweep.coverage(self, point: Point) -> Coverage {
  (dx, dy) = (@to.x - @from.x, @to.y - @from.y)
  (px, py) = (point.x - @from.x, point.y - @from.y)
  along = px * dx + py * dy
  length_squared = dx * dx + dy * dy
  diameter_squared = @diameter * @diameter
  if along <= 0 { return compare(4 * (px * px + py * py), diameter_squared) }
  if along >= length_squared {
    return compare(4 * ((px - dx) * (px - dx) + (py - dy) * (py - dy)), diameter_squared)
  }

  across = i128(px * dy - py * dx)
  compare(4 * across * across, i128(diameter_squared) * length_squared)
}

fn compare(distance: i128, reach: i128) -> Coverage {
  if distance < reach { :inside } else if distance == reach { :rim } else { :outside }
}

// Says whether the cutter passes over the metal that this point stands for. Where two passes just
// meet, a point between them belongs to one of the two, so it's neither left standing nor lost.
pub fn PlainSweep.covers(self, point: Point) -> Bool {
  match @coverage(point) {
    :inside => true
    :outside => false
    :rim => {
      (x, y) = @way_in(point)
      (lean_x, lean_y) = point.lean()
      if x != 0 { (x > 0) == (lean_x > 0) } else { (y > 0) == (lean_y > 0) }
    }
  }
}

// Returns the direction from a point to the nearest place on the cutter's center line.
fn PlainSweep.way_in(self, point: Point) -> (Int, Int) {
  (dx, dy) = (@to.x - @from.x, @to.y - @from.y)
  (px, py) = (point.x - @from.x, point.y - @from.y)
  along = px * dx + py * dy
  if along <= 0 { return (-px, -py) }
  if along >= dx * dx + dy * dy { return (dx - px, dy - py) }
  if px * dy > py * dx { (-dy, dx) } else { (dy, -dx) }
}

// A sweep, with what's needed to find its heights worked out once for all the points under it.
pub type PlainUnderside {
  pub readonly sweep: PlainSweep,
  downhill: PlainSweep,
  dx: F64,
  dy: F64,
  widest_squared: F64,
  slope: F64,
}
  claim @downhill == @sweep.downhill()

pub fn PlainSweep.underside(self) -> PlainUnderside {
  downhill = @downhill()
  (dx, dy) = (F64(downhill.to.x - downhill.from.x), F64(downhill.to.y - downhill.from.y))
  length_squared = dx * dx + dy * dy
  PlainUnderside {
    sweep: self,
    downhill,
    dx,
    dy,
    widest_squared: F64(@diameter * @diameter) / 4.0 * length_squared,
    slope: F64(downhill.from.z - downhill.to.z) / length_squared,
  }
}

// Returns the lowest Z that the cutter reaches over a point, rounded down.
pub fn PlainUnderside.lowest_over(self, point: Point) -> Int {
  proved require @sweep.coverage(point) is not :outside

  claim @sweep.passes_below(point, result + 1) and not @sweep.passes_below(point, result)

  // On a short move, most points are under its lower end.
  (px, py) = (point.x - @downhill.to.x, point.y - @downhill.to.y)
  if @downhill.from.z == @downhill.to.z
      or 4 * (px * px + py * py) <= @downhill.diameter * @downhill.diameter {
    proof lower_end_is_lowest(@sweep, point)
    return @downhill.to.z
  }

  z = corrected(@downhill.to.z + @rise_at(point), level => @downhill.dips_at(point, level))
  proof dips_at_is_exact(@sweep, point, z)
  proof dips_at_is_exact(@sweep, point, z + 1)  // The claim is about both levels.
  z
}

// Returns roughly how far above the move's lower end the cutter is, at its lowest over a point.
fn PlainUnderside.rise_at(self, point: Point) -> Int {
  (px, py) = (F64(@downhill.to.x - point.x), F64(@downhill.to.y - point.y))
  across = px * @dy - py * @dx
  half_chord = (@widest_squared - across * across).abs().sqrt()
  (@slope * (px * @dx + py * @dy - half_chord)).to_int_clamped(0, 2 * max_length)
}

// Floats find a height quickly, and an exact test then mends any error in their rounding.
fn corrected(guess: Int, gets_below: fn(Int) -> Bool) -> Int {
  claim gets_below(result + 1) and not gets_below(result)

  // The guess is nearly always right, and this is quicker than starting the loops.
  if gets_below(guess + 1) and not gets_below(guess) { return guess }

  var z = guess
  while gets_below(z) { z -= 1 }
  while not gets_below(z + 1) { z += 1 }

  z
}

// Says whether a move that doesn't rise gets below `level` over a point that isn't `outside`. It's
// exact.
fn PlainSweep.dips_at(self, point: Point, level: Int) -> Bool {
  if level <= @to.z { return false }
  if level > @from.z { return true }

  // The cutter reaches the level when `done` out of `whole` of the move has been made. It then has
  // to be over the point, or still on its way there.
  (done, whole) = (@from.z - level, @from.z - @to.z)
  (dx, dy) = (@to.x - @from.x, @to.y - @from.y)
  gap_x = 2 * (whole * (point.x - @from.x) - done * dx)
  gap_y = 2 * (whole * (point.y - @from.y) - done * dy)
  reach = whole * @diameter
  i128(gap_x) * gap_x + i128(gap_y) * gap_y < i128(reach) * reach
    or i128(gap_x) * dx + i128(gap_y) * dy > 0
    or (dx == 0 and dy == 0)
}

// A move run backward passes through the same space.
fn PlainSweep.downhill(self) -> PlainSweep {
  if @to.z <= @from.z { self } else { PlainSweep { ..self, from: @to, to: @from } }
}

// Returns the part of the move for which the cutter is over a point that isn't `outside`.
pub fn PlainSweep.span_over(self, point: Point) -> Span {
  (dx, dy) = (@to.x - @from.x, @to.y - @from.y)
  length_squared = dx * dx + dy * dy
  if length_squared == 0 { return Span { first: 0.0, last: 1.0 } }

  (px, py) = (point.x - @from.x, point.y - @from.y)
  along = F64(px * dx + py * dy)
  across = i128(px * dy - py * dx)
  half_chord = F64(i128(@diameter * @diameter) * length_squared - 4 * across * across).sqrt() / 2.0
  Span {
    first: max((along - half_chord) / F64(length_squared), 0.0),
    last: min((along + half_chord) / F64(length_squared), 1.0),
  }
}

// Returns the part of the move for which the cutter overlaps this area, at any height. Running
// exactly along its edge isn't overlapping.
pub fn PlainSweep.span_across(self, area: Area) -> Span? {
  claim (result is not none) == @overlaps_below(area, max_length + 1)

  // The cutter overlaps when its center is in the area grown by its radius. That shape is a wide
  // rectangle, a tall one and a circle at each corner. It's convex, so their spans join up.
  var span = join(span_of(@center_in(area, @diameter, 0)), span_of(@center_in(area, 0, @diameter)))
  for corner in area.corners() {
    if @coverage(corner) is :inside { span = join(span, @span_over(corner)) }
  }

  proof dips_into_is_exact(self, area, max_length + 1)
  span
}

// Returns the lowest Z at which the cutter overlaps an area, rounded down. `span` is its span
// there.
pub fn PlainSweep.lowest_across(self, area: Area, span: Span) -> Int {
  proved require @overlaps_below(area, max_length + 1)

  claim @overlaps_below(area, result + 1) and not @overlaps_below(area, result)

  z = corrected(@lowest_z(span), level => @dips_into(area, level))
  proof dips_into_is_exact(self, area, z)
  proof dips_into_is_exact(self, area, z + 1)  // The claim is about both levels.
  z
}

// Says whether the cutter gets below `level` while it overlaps an area. It's exact.
fn PlainSweep.dips_into(self, area: Area, level: Int) -> Bool {
  @part_below(@center_in(area, @diameter, 0), level) is not none
    or @part_below(@center_in(area, 0, @diameter), level) is not none
    or area.corners()
      .any(corner => @coverage(corner) is :inside and @downhill().dips_at(corner, level))
}

fn PlainSweep.part_below(self, stretch: Stretch?, level: Int) -> Stretch? {
  during = try stretch
  if level <= min(@from.z, @to.z) { return none }
  if level > max(@from.z, @to.z) { return during }
  during.while_positive(level - @from.z, level - @to.z)
}

// An area is grown by a diameter, or not at all.
type Growth = Int where 0 <= it <= max_diameter

// Returns the part of the move for which the cutter's center is inside an area, once that's been
// made this much wider and longer.
fn PlainSweep.center_in(self, area: Area, wider: Growth, longer: Growth) -> Stretch? {
  claim every at: Instant {
    if @is_center_in(area, wider, longer, at) { result is some(found) and found.has(at) }
  }

  claim every at: Instant {
    if result is some(found) and found.surrounds(at) { @is_center_in(area, wider, longer, at) }
  }

  var found = Stretch.whole_move()
  found =
    try found.while_positive(2 * (@from.x - area.left) + wider, 2 * (@to.x - area.left) + wider)
  found =
    try found.while_positive(2 * (area.right - @from.x) + wider, 2 * (area.right - @to.x) + wider)
  found =
    try found.while_positive(2 * (@from.y - area.front) + longer, 2 * (@to.y - area.front) + longer)
  found.while_positive(2 * (area.back - @from.y) + longer, 2 * (area.back - @to.y) + longer)
}

fn span_of(stretch: Stretch?) -> Span? {
  (first, last) = (try stretch).ends()
  Span { first, last }
}

fn join(a: Span?, b: Span?) -> Span? {
  (some(x), some(y)) = (a, b) else return a else b
  Span { first: min(x.first, y.first), last: max(x.last, y.last) }
}

// Returns the fraction of the move at which the cutter is lowest in this span. On a level move it's
// the middle of the span.
pub fn PlainSweep.lowest_moment(self, span: Span) -> F64 {
  if @to.z < @from.z { return span.last }
  if @to.z > @from.z { return span.first }
  (span.first + span.last) / 2.0
}

// Returns the lowest Z in this span, rounded down. It's worked out in floats, so it's only a guess.
fn PlainSweep.lowest_z(self, span: Span) -> Length {
  rise = (F64(@to.z - @from.z) * @lowest_moment(span) + rounding_slack).floor()
  @from.z + (rise.to_int() else panic("a span's ends are numbers"))
}

// The radius, rounded up.
fn PlainSweep.reach(self) -> Int { @diameter.ceil_div(2) }

// Returns a lowest and a highest Y that the cutter stays between.
pub fn PlainSweep.y_range(self) -> (Int, Int) {
  (min(@from.y, @to.y) - @reach(), max(@from.y, @to.y) + @reach())
}

// Returns a lowest and a highest X that the cutter stays between.
pub fn PlainSweep.x_range(self) -> (Int, Int) {
  (min(@from.x, @to.x) - @reach(), max(@from.x, @to.x) + @reach())
}

// Returns a lowest and a highest X that the cutter stays between on the line at `y`. It's narrow
// even for a long diagonal move.
pub fn PlainSweep.x_range_at(self, y: Length) -> (Int, Int) {
  var left: Int = min(@from.x, @to.x), right: Int = max(@from.x, @to.x)
  if @from.y != @to.y {
    (a, b) = (@path_x_at(y - @reach()), @path_x_at(y + @reach()))
    (left, right) = (max(left, min(a, b) - 1), min(right, max(a, b) + 1))
  }

  (left - @reach(), right + @reach())
}

// Returns where the line through the move crosses `y`, to within a micron.
fn PlainSweep.path_x_at(self, y: Int) -> Int {
  require @from.y != @to.y

  @from.x + (y - @from.y) * (@to.x - @from.x) / (@to.y - @from.y)
}

// Returns where the cutter is at a fraction of the move, to the nearest micron.
pub fn PlainSweep.position_at(self, moment: F64) -> Position {
  Position {
    x: between(@from.x, @to.x, moment),
    y: between(@from.y, @to.y, moment),
    z: between(@from.z, @to.z, moment),
  }
}

fn between(from: Length, to: Length, moment: F64) -> Length {
  claim if moment == 1.0 { result == to }

  from + ((F64(to - from) * moment).round().to_int() else panic("a moment is from 0 to 1"))
}
