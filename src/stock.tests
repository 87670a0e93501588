import ./geometry { Position }
import ./plain_sweep { PlainSweep }

// A block of 20 by 20 by 10, with a grid line at each whole number.
fn small_block() -> Stock {
  lines: List<Length> = List.filled_by(21, i => Length(i))
  Stock.new(lines, lines, -10)
}

fn along_x(y: Length, z: Length) -> PlainSweep {
  PlainSweep { from: Position { x: -5, y, z }, to: Position { x: 25, y, z }, diameter: 6 }
}

test "a pass is as deep as the metal that's left" {
  var stock = small_block()
  expect stock.cut(:plain(along_x(10, -3))) == Bite { depth: 3, spot: Point { x: 10, y: 10 } }
  expect stock.cut(:plain(along_x(10, -5)))?.depth == 2
  expect stock.cut(:plain(along_x(10, -5))) is none
  expect stock.cut(:plain(along_x(11, -5)))?.depth == 5  // It takes only the points on its rim.
  expect stock.cut(:plain(along_x(13, -5)))?.depth == 5
}

test "there's no metal under the block" {
  var stock = small_block()
  expect stock.cut(:plain(along_x(10, -14)))?.depth == 10
  expect stock.cut(:plain(along_x(10, -20))) is none
}

test "passes that just meet leave nothing between them, or along the block's edge" {
  var stock = small_block()
  for y in [3, 9] { _ = stock.cut(:plain(along_x(y, -3))) }
  expect stock.cut(:plain(along_x(6, -3))) is none
  expect stock.cut(:plain(along_x(0, -3))) is none
}

test "passes that just meet leave nothing between them, whichever way they run" {
  (dx, dy) = each((5, 0), (0, 5), (3, 4), (4, -3), (-5, 0), (0, -5), (-3, -4), (-4, 3))
  var stock = small_block()
  [left, right, middle] = [-1, 1, 0].map(side => {
    (x, y) = (10 + side * dy, 10 - side * dx)
    from = Position { x: x - 4 * dx, y: y - 4 * dy, z: -3 }
    PlainSweep { from, to: Position { x: x + 4 * dx, y: y + 4 * dy, z: -3 }, diameter: 10 }
  }) else panic("there are three")

  expect stock.cut(:plain(left))?.depth == 3 and stock.cut(:plain(right))?.depth == 3
  expect stock.cut(:plain(middle)) is none
}

fn along_y(x: Length, z: Length) -> PlainSweep {
  PlainSweep { from: Position { x, y: -5, z }, to: Position { x, y: 25, z }, diameter: 6 }
}

test "the rim takes an edge of the block from the inside, and not from the outside" {
  (outside, inside) = each(
    (along_x(-3, -3), along_x(3, -3)),
    (along_x(23, -3), along_x(17, -3)),
    (along_y(-3, -3), along_y(3, -3)),
    (along_y(23, -3), along_y(17, -3)),
  )
  var stock = small_block()
  expect stock.cut(:plain(outside)) is none and stock.heights == small_block().heights
  _ = stock.cut(:plain(inside))
  expect stock.cut(:plain(PlainSweep { ..outside, diameter: 8 })) is none
}

type Near = Int where -4 <= it <= 24
type Level = Int where -12 <= it <= 3
type Girth = Int where 1 <= it <= 12
data Stop { x: Near, y: Near, z: Level }

// Returns the lowest Z at which the cutter is within `radius` of a point, by trying it at many
// places along the move.
fn stepped_height(sweep: PlainSweep, x: Int, y: Int, radius: F64) -> F64 {
  var height = F64.infinity()
  for step in 0..=steps {
    moment = F64(step) / F64(steps)
    dx = F64(sweep.from.x - x) + moment * F64(sweep.to.x - sweep.from.x)
    dy = F64(sweep.from.y - y) + moment * F64(sweep.to.y - sweep.from.y)
    z = F64(sweep.from.z) + moment * F64(sweep.to.z - sweep.from.z)
    if dx * dx + dy * dy <= radius * radius { height = min(height, z) }
  }

  height
}

const steps = 128

// The longest move is 40 across and 15 down, so no step is longer than this in either direction.
const longest_step = 40.0 / F64(steps)

type Tour = List<Stop> where it.size <= 4

test "cutting agrees with stamping the cutter in small steps" (tour: Tour, diameter: Girth) {
  var stock = small_block(), from = Position { x: 0, y: 0, z: 3 }
  radius = F64(diameter) / 2.0
  for stop in tour {
    sweep = PlainSweep { from, to: Position { x: stop.x, y: stop.y, z: stop.z }, diameter }
    before = copy stock
    bite = stock.cut(:plain(sweep))
    for x in 0..=20 {
      for y in 0..=20 {
        (was, now) = (before.height(x, y), stock.height(x, y))

        // Stamping can miss a little, and stamping with a slightly wider cutter can't. A
        // point on the rim may fall to either side.
        at_most = stepped_height(sweep, x, y, radius - 0.000_001).clamp(-10.0, F64(was))
        at_least =
          (stepped_height(sweep, x, y, radius + longest_step) - longest_step).clamp(-10.0, F64(was))
        expect at_least.floor() <= F64(now) <= at_most
        expect was - now <= (bite?.depth else 0)
      }
    }

    if bite is some(Bite { depth, spot }) {
      expect depth == before.height(spot.x, spot.y) - stock.height(spot.x, spot.y)
    }

    // Going back the way that it came meets nothing.
    expect stock.cut(:plain(PlainSweep { from: sweep.to, to: from, diameter })) is none
    from = sweep.to
  }
}
