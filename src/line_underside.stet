// The underside of a straight move whose ends aren't whole microns. They're exact, and
// follow the rules that plain_sweep.stet has for a plain move, so two moves along one line always
// agree.
//
// Floats settle nearly every point. The few that are too close to call go to whole numbers.
import big { Integer }
import ./course { Angstroms, Place, Vector, micron }
import ./geometry { Point }
import ./plain_sweep { Diameter }

// Its lengths are in angstroms. A move run backward passes through the same space, so this one
// always runs up from `low`.
pub type LineUnderside {
  low: Place,
  high: Place,
  radius: Int,
  heading: Vector,  // Its length is 1.
  length: F64,
  slope: F64,
}

pub fn LineUnderside.new(from: Place, to: Place, diameter: Diameter) -> LineUnderside {
  (low, high) = if to.z < from.z { (to, from) } else { (from, to) }
  way = Vector { x: F64(high.x - low.x), y: F64(high.y - low.y) }
  length = way.length()
  (heading, slope) = if length == 0.0 {
    (Vector { x: 1.0, y: 0.0 }, 0.0)
  } else {
    (Vector { x: way.x / length, y: way.y / length }, F64(high.z - low.z) / length)
  }

  LineUnderside { low, high, radius: diameter * micron / 2, heading, length, slope }
}

// The floats' errors are far smaller than this.
const margin = 0.01

// Returns the lowest Z that the cutter reaches over a point, in microns and rounded down. It's none
// if the cutter doesn't pass over the metal that the point stands for.
pub fn LineUnderside.lowest_over(self, point: Point) -> Int? {
  (along, across) = @locate(point)
  beyond = max(max(-along, along - @length), 0.0)
  distance_squared = beyond * beyond + across * across
  (narrow, wide) = (F64(@radius) - margin, F64(@radius) + margin)
  if distance_squared > wide * wide { return none }
  if distance_squared > narrow * narrow and not @covers(point) { return none }

  latest = way_until_over(along + margin, across, narrow)
  if @slope == 0.0 or latest == 0.0 { return @low.z.floor_div(micron) }
  var least = @level_at(way_until_over(along, across, wide), -margin)
  var most = @level_at(latest, margin)
  while least < most {
    level = most - (most - least) / 2
    if @dips_at(point, level * micron) { most = level - 1 } else { least = level }
  }

  least
}

// Returns the share of the way from the low end at which the cutter is first over a point.
pub fn LineUnderside.share_until_over(self, point: Point) -> F64 {
  (along, across) = @locate(point)
  if @length == 0.0 {
    0.0
  } else {
    min(way_until_over(along, across, F64(@radius)) / @length, 1.0)
  }
}

// Returns where a point is from the low end, along the move and across it.
fn LineUnderside.locate(self, point: Point) -> (F64, F64) {
  (x, y) = (F64(point.x * micron - @low.x), F64(point.y * micron - @low.y))
  (x * @heading.x + y * @heading.y, x * @heading.y - y * @heading.x)
}

// If a cutter of this radius is never over the point, it's the way to where it's nearest.
fn way_until_over(along: F64, across: F64, radius: F64) -> F64 {
  max(along - max(radius * radius - across * across, 0.0).sqrt(), 0.0)
}

fn LineUnderside.level_at(self, way: F64, extra: F64) -> Int {
  course.round_down((F64(@low.z) + @slope * min(way, @length) + extra) / F64(micron))
}

// A way in the top view, in whole angstroms.
data Offset { x: i128, y: i128 }

fn Offset.dot(self, other: Offset) -> i128 { @x * other.x + @y * other.y }
fn Offset.minus(self, other: Offset) -> Offset { Offset { x: @x - other.x, y: @y - other.y } }
fn Offset.times(self, factor: Int) -> Offset { Offset { x: @x * factor, y: @y * factor } }

fn LineUnderside.offset_of(self, x: Angstroms, y: Angstroms) -> Offset {
  Offset { x: x - @low.x, y: y - @low.y }
}

fn squared(number: i128) -> Integer { Integer.from_i128(number).pow(2) }

// A point that's on the rim is covered if it leans toward the cutter's center line.
fn LineUnderside.covers(self, point: Point) -> Bool {
  (way, target) = (@offset_of(@high.x, @high.y), @offset_of(point.x * micron, point.y * micron))
  along = target.dot(way)
  (excess, way_in) = if 0 < along < way.dot(way) {
    across = target.x * way.y - target.y * way.x
    reach = squared(@radius).mul(Integer.from_i128(way.dot(way)))
    (squared(across).compare(reach), Offset { x: -way.y, y: way.x }.times(Int(across.sign())))
  } else {
    to_end = way.times(if along <= 0 { 0 } else { 1 }).minus(target)
    (Int((to_end.dot(to_end) - i128(@radius) * @radius).sign()), to_end)
  }

  if excess != 0 { return excess < 0 }
  (lean_x, lean_y) = point.lean()
  if way_in.x != 0 { way_in.x.sign() == lean_x } else { way_in.y.sign() == lean_y }
}

// Says whether the cutter gets below `z` over a point that it covers.
fn LineUnderside.dips_at(self, point: Point, z: Int) -> Bool {
  if z <= @low.z { return false }
  if z > @high.z { return true }

  // The cutter is at that height when `done` out of `whole` of the way up has been made. It then
  // has to be over the point, or already past it.
  (done, whole) = (z - @low.z, @high.z - @low.z)
  (way, target) = (@offset_of(@high.x, @high.y), @offset_of(point.x * micron, point.y * micron))
  gap = target.times(whole).minus(way.times(done))
  gap.dot(way) < 0 or squared(gap.x).add(squared(gap.y)).compare(squared(i128(@radius) * whole)) < 0
}
