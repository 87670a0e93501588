// Decides in floats whether a point is under the cutter, so that one that's exactly on its rim
// falls to the side that it leans to, as it does in a plain move. Lengths are in microns.
import ./course { Tracer, Vector }
import ./geometry { Point }
import ./line_underside { LineUnderside }
import ./plain_sweep { Diameter }

// The floats' errors are smaller than this. It's just over the gap between two floats at 20 m,
// which is the farthest apart that two places can be along an axis.
const hair = 0.000_000_005

// A lean has to outweigh two hairs: the floats' error, and the one that `is_over` allows for it.
// This is three times as much, to be safe.
const lean_along_y = 6.0 * hair

// X comes first, so this is far larger. It settles the side except where the rim is within two
// degrees of running along X. It's still a thousandth of the least step that a program can give.
const lean_along_x = 200.0 * hair

// Both leans and the floats' errors come to less than this, so a point that ends up any farther
// from the rim hasn't been taken across it.
const near_rim = 250.0 * hair

// This takes a point that's near the rim well clear of it, even from the far side.
const push = 2.0 * near_rim

// Returns where a point is from the course's start, once it has leaned.
pub fn target(tracer: Tracer, diameter: Diameter, point: Point) -> Vector {
  (lean_x, lean_y) = point.lean()
  leaned = Vector { x: F64(point.x), y: F64(point.y) }.minus(tracer.start)
    .plus(Vector { x: F64(lean_x) * lean_along_x, y: F64(lean_y) * lean_along_y })

  // Leaning can take a point that's just off the rim across it. At the course's ends it's put back,
  // or the straight move that begins or ends there would meet it.
  (from, to, radius) = (tracer.course.from, tracer.course.to, F64(diameter) / 2.0)
  for (end, offset) in [(to, tracer.chord), (from, Vector { x: 0.0, y: 0.0 })] {
    away = leaned.minus(offset)
    if (away.length() - radius).abs() > near_rim { continue }
    is_covered = LineUnderside.new(end, end, diameter).lowest_over(point) is not none
    if is_covered != is_over(away, radius) {
      outward = if is_covered { -push } else { push }
      return leaned.plus(away.times(outward / radius, 0.0))
    }
  }

  leaned
}

// Says whether the cutter is over a target, to within a hair. `away` is the way between its center
// and that target.
pub fn is_over(away: Vector, radius: F64) -> Bool {
  away.dot(away) - radius * radius <= 2.0 * radius * hair
}
