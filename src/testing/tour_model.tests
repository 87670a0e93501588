// A slow model of where G-code moves go, and of the metal that they take. It's written from
// README.md's account of G-code, and shares no formula with the program.
import math { tau }
import ./plan_model
import ./plans { Patch, Plan, Spot }
import ./tours { Bend, micron }

// Three numbers that each change evenly: X, Y and Z, or around a center, radius, angle and Z.
pub data Model { center: (F64, F64)?, first: (F64, F64, F64), last: (F64, F64, F64) }

fn in_microns(angstroms: Int) -> F64 { F64(angstroms) / F64(micron) }

fn Spot.microns(self) -> (F64, F64, F64) { (in_microns(@x), in_microns(@y), in_microns(@z)) }

pub fn Model.of(bend: Bend) -> Model {
  (x, y) = bend.center
    else return Model { center: none, first: bend.from.microns(), last: bend.to.microns() }
  [first, (radius, angle, z)] = [bend.from, bend.to].map(spot => {
    (dx, dy) = (in_microns(spot.x - x), in_microns(spot.y - y))
    (dx.hypot(dy), dy.atan2(dx), in_microns(spot.z))
  }) else panic("there are two")

  var end = angle
  while bend.is_clockwise and end >= first.1 { end -= tau }
  while not bend.is_clockwise and end <= first.1 { end += tau }
  Model { center: (in_microns(x), in_microns(y)), first, last: (radius, end, z) }
}

// Returns X, Y and Z in microns, at a moment from 0 to 1.
pub fn Model.at(self, moment: F64) -> (F64, F64, F64) {
  a = @first.0 + moment * (@last.0 - @first.0)
  b = @first.1 + moment * (@last.1 - @first.1)
  z = @first.2 + moment * (@last.2 - @first.2)
  (x, y) = @center else return (a, b, z)
  (x + a * b.cos(), y + a * b.sin(), z)
}

// Returns the lowest Z at which the cutter's center is within `radius` of a patch, or infinity. It
// halves the move again and again, and drops the parts that are too far away.
pub fn Model.lowest_near(self, patch: Patch, radius: F64) -> F64 {
  (low, high) = if @last.2 < @first.2 { (1.0, 0.0) } else { (0.0, 1.0) }
  if @search(patch, radius, low, high) is some(moment) { @at(moment).2 } else { F64.infinity() }
}

// Returns how far a cutter of this radius gets under the top of any patch. It's negative if it
// stays above them.
pub fn Model.depth_under(self, patches: [Patch], radius: F64) -> F64 {
  patches.map(patch => F64(patch.top) - @lowest_near(patch, radius)).max() else -F64.infinity()
}

fn Model.search(self, patch: Patch, radius: F64, low: F64, high: F64) -> F64? {
  (a, b, middle) = (@at(low), @at(high), (low + high) / 2.0)
  (a_x, a_y) = outside(patch, a.0, a.1)
  distance = a_x.hypot(a_y)
  if distance <= radius { return low }

  // The patch is all behind a line that faces `a`, and this part is within `sag` of its chord.
  turned = if @center is none { 0.0 } else { ((@last.1 - @first.1) * (high - low)).abs() }
  grown = ((@last.0 - @first.0) * (high - low)).abs()
  sag = turned * (turned * max(@first.0, @last.0) + grown)
  nearer = max(((a.0 - b.0) * a_x + (a.1 - b.1) * a_y) / distance, 0.0)
  if distance - nearer - sag > radius or (high - low).abs() < 1e-14 { return none }
  @search(patch, radius, low, middle) else @search(patch, radius, middle, high)
}

fn outside(patch: Patch, x: F64, y: F64) -> (F64, F64) {
  (x - x.clamp(F64(patch.left), F64(patch.right)), y - y.clamp(F64(patch.front), F64(patch.back)))
}

// Returns the most metal that each move takes off any one point of the grid. Each move is
// shifted by a hair, so that a point on the rim falls as it does for typed moves.
pub fn bites(plan: Plan, bends: [Bend], pitch: Int) -> List<F64> {
  var deepest = List.filled(bends.size, 0.0)
  paths = bends.map(bend => Model.of(bend))
  for x in plan_model.lines(plan.size.x, pitch) {
    for y in plan_model.lines(plan.size.y, pitch) {
      point = Patch { left: x, front: y, right: x, back: y, top: 0 }
      var height = 0.0
      for index, path in paths {
        moved = path.moved(if x == 0 { -1e-6 } else { 1e-6 }, if y == 0 { -1e-8 } else { 1e-8 })
        cut_to = max(moved.lowest_near(point, F64(plan.diameter) / 2.0), F64(-plan.size.z))
        deepest[index] = max(deepest[index], height - cut_to)
        height = min(height, cut_to)
      }
    }
  }

  deepest
}

fn Model.moved(self, dx: F64, dy: F64) -> Model {
  if @center is some((x, y)) { return Model { ..self, center: (x + dx, y + dy) } }
  Model {
    center: none,
    first: (@first.0 + dx, @first.1 + dy, @first.2),
    last: (@last.0 + dx, @last.1 + dy, @last.2),
  }
}
