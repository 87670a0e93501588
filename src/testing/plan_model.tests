// A slow model of the check of a typed job. It shares no code or formula with the program: it
// measures the cutter's distance from things at single moments, and searches along the move. Its
// lengths are in microns, and aren't rounded.
import ./plans { Leg, Patch, Plan }

// This allows for the model's own rounding, in a job that's a few millimeters across.
pub const noise = 0.000_000_1

const nowhere = F64.infinity()

fn between(from: Int, to: Int, moment: F64) -> F64 { F64(from) + moment * F64(to - from) }

// How far the cutter's center is from a patch, seen from above.
fn distance(leg: Leg, patch: Patch, moment: F64) -> F64 {
  (x, y) = (between(leg.from.x, leg.to.x, moment), between(leg.from.y, leg.to.y, moment))
  dx = x - x.clamp(F64(patch.left), F64(patch.right))
  dy = y - y.clamp(F64(patch.front), F64(patch.back))
  (dx * dx + dy * dy).sqrt()
}

// The distance falls and then rises, so the worse third of the move can be dropped each time.
fn nearest_moment(leg: Leg, patch: Patch) -> F64 {
  var first = 0.0, last = 1.0
  for _ in 0..90 {
    (a, b) = ((2.0 * first + last) / 3.0, (first + 2.0 * last) / 3.0)
    if distance(leg, patch, a) < distance(leg, patch, b) { last = b } else { first = a }
  }

  first
}

// Returns the lowest Z from the moment `near` on, for as long as the cutter stays within `radius`.
fn lowest_from(near: F64, leg: Leg, patch: Patch, radius: F64) -> F64 {
  if leg.from.z == leg.to.z { return F64(leg.to.z) }
  var inside = near, beyond = if leg.to.z < leg.from.z { 1.0 } else { 0.0 }
  for _ in 0..55 {
    middle = (inside + beyond) / 2.0
    if distance(leg, patch, middle) <= radius { inside = middle } else { beyond = middle }
  }

  between(leg.from.z, leg.to.z, inside)
}

// Returns how far a cutter of this radius gets under the top of any patch. It's negative if it
// stays above them.
pub fn depth_under(leg: Leg, patches: [Patch], radius: F64) -> F64 {
  var deepest = -nowhere
  for patch in patches {
    near = nearest_moment(leg, patch)
    if distance(leg, patch, near) > radius { continue }
    deepest = max(deepest, F64(patch.top) - lowest_from(near, leg, patch, radius))
  }

  deepest
}

fn edges(size: Int, others: [Int]) -> List<Int> {
  var all: List<Int> = others.filter(edge => 0 < edge < size) + [0, size]
  all.sort()
  all.dedup()
  all
}

// Divides the stock along every edge of every finish line, and gives each piece its finished Z.
pub fn finished_surface(plan: Plan) -> List<Patch> {
  xs = edges(
    plan.size.x,
    plan.finishes.map(each => each.left) + plan.finishes.map(each => each.right),
  )
  ys = edges(
    plan.size.y,
    plan.finishes.map(each => each.front) + plan.finishes.map(each => each.back),
  )
  var pieces = List<Patch>()
  for column in 1..xs.size {
    for row in 1..ys.size {
      (left, front) = (xs[column - 1], ys[row - 1])
      over = plan.finishes.last_where(each => {
        each.left <= left < each.right and each.front <= front < each.back
      })

      pieces.push(Patch { left, front, right: xs[column], back: ys[row], top: over?.top else 0 })
    }
  }

  pieces
}

// The grid has a line on each edge, and the others are a micron past the middle of each pitch.
pub fn lines(size: Int, pitch: Int) -> List<Int> {
  edges(size, List.filled_by(size / pitch + 1, i => i * pitch + pitch / 2 + 1))
}

// Returns the most metal that each move takes off any one point of the grid.
pub fn bites(plan: Plan, pitch: Int) -> List<F64> {
  var deepest = List.filled(plan.legs.size, 0.0)
  for x in lines(plan.size.x, pitch) {
    for y in lines(plan.size.y, pitch) {
      for index, bite in bites_at(plan, x, y) { deepest[index] = max(deepest[index], bite) }
    }
  }

  deepest
}

// Follows one point through the whole job, and returns the metal that each move takes off it.
pub fn bites_at(plan: Plan, x: Int, y: Int) -> List<F64> {
  var taken = List.filled(plan.legs.size, 0.0), height = 0.0
  point = Patch { left: x, front: y, right: x, back: y, top: 0 }
  radius = F64(plan.diameter) / 2.0
  for index, leg in plan.legs {
    near = foot(leg, F64(x), F64(y))
    gap = distance(leg, point, near) - radius
    if gap > noise { continue }
    is_on_rim = gap > -noise
    if is_on_rim and not leans_under(leg, x, y, radius) { continue }
    reached = if is_on_rim { rim_z(leg, near) } else { lowest_from(near, leg, point, radius) }
    cut_to = max(reached, F64(-plan.size.z))
    taken[index] = max(height - cut_to, 0.0)
    height = min(height, cut_to)
  }

  taken
}

// A point on the rim is moved a hair toward the stock's front left corner, and far less in Y than
// in X. One that's already on the left or the front edge is moved the other way.
fn leans_under(leg: Leg, x: Int, y: Int, radius: F64) -> Bool {
  moved_x = F64(x) + if x == 0 { 0.001 } else { -0.001 }
  moved_y = F64(y) + if y == 0 { 0.000_000_02 } else { -0.000_000_02 }
  near = foot(leg, moved_x, moved_y)
  dx = between(leg.from.x, leg.to.x, near) - moved_x
  dy = between(leg.from.y, leg.to.y, near) - moved_y
  dx.hypot(dy) < radius
}

// The moment at which the cutter is nearest to a point.
fn foot(leg: Leg, x: F64, y: F64) -> F64 {
  (dx, dy) = (F64(leg.to.x - leg.from.x), F64(leg.to.y - leg.from.y))
  if dx == 0.0 and dy == 0.0 { return 0.0 }
  (((x - F64(leg.from.x)) * dx + (y - F64(leg.from.y)) * dy) / (dx * dx + dy * dy)).clamp(0.0, 1.0)
}

// The rim touches a point for just a moment, unless the cutter only goes up or down.
fn rim_z(leg: Leg, moment: F64) -> F64 {
  if leg.from.x == leg.to.x and leg.from.y == leg.to.y { return F64(min(leg.from.z, leg.to.z)) }
  between(leg.from.z, leg.to.z, moment)
}
