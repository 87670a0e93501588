// The metal that's left, as its height at each point of a grid. The check uses a fine grid over the
// whole block, and each picture uses a grid of its own, with a point for each pixel.
part stock_proof, stock_rules

import ./geometry { Length, Point, TwiceLength }
import ./sweep { Sweep }
import ./walk { Walk }

pub type Stock {
  pub readonly xs: List<Length>,
  pub readonly ys: List<Length>,
  pub readonly bottom: Length,
  pub readonly heights: List<i32>,  // A row for each of `ys`.
}
  claim @xs.is_sorted() and @ys.is_sorted() and @heights.size == @xs.size * @ys.size
  claim @bottom <= 0 and every height in @heights { @bottom <= height <= 0 }

// The most metal that a move took off any one point.
pub data Bite { depth: Int, spot: Point }

// Returns uncut stock. `xs` and `ys` are where the grid's lines are.
pub fn Stock.new(take xs: List<Length>, take ys: List<Length>, bottom: Length) -> Stock {
  require xs.is_sorted(), ys.is_sorted(), bottom <= 0

  claim result.xs == xs and result.ys == ys and result.bottom == bottom
  claim result.is_left_by([])

  heights = List.filled(xs.size * ys.size, i32(0))
  Stock { xs, ys, bottom, heights }
}

pub fn Stock.height(self, column: Size, row: Size) -> Int { @heights[row * @xs.size + column] }

// Removes all that the cutter passes through. Returns none if it met no metal.
pub fn Stock.cut(edit self, sweep: Sweep) -> Bite? {
  // A cut never puts metal back.
  claim @heights.size == (old @heights).size
  claim every i in 0..@heights.size { @heights[i] <= (old @heights)[i] }

  // It takes all that the cutter passes through at each point of the grid, and nothing more.
  claim @is_cut_from(old self, sweep)

  // No metal goes without being counted.
  claim every i in 0..@heights.size { bite_at(old self, self, i) <= (result?.depth else 0) }
  claim if result is some(bite) {
    bite.depth > 0 and any i in 0..@heights.size { bite_at(old self, self, i) == bite.depth }
  }

  underside = sweep.underside()
  lowest = max(underside.lowest(), @bottom)
  if lowest >= 0 { return none }

  middle = sweep.twice_middle()
  var deepest: Bite? = none, walk = Walk.new(@xs, @ys, underside)
  while walk.next(@xs, @ys, underside) is some(strip) {
    invariant walk.is_for(@xs, @ys, underside)
    invariant @is_cut_until(walk.passed(@xs.size), old self, sweep)
    invariant is_deepest_until(walk.passed(@xs.size), deepest, old self, self)

    (y, start) = (@ys[strip.row], strip.row * @xs.size)
    for index in start + strip.first..start + strip.end {
      invariant @is_cut_until(index, old self, sweep)
      invariant is_deepest_until(index, deepest, old self, self)

      height = Int(@heights[index])
      if height <= lowest { continue }

      spot = Point { x: @xs[index - start], y }
      prove @spot(index) == spot and underside.looks_at(spot)
      cut_to = max(underside.z_at(spot) else continue, lowest)
      if cut_to >= height { continue }

      @heights[index] = i32(cut_to)
      bite = Bite { depth: height - cut_to, spot }
      if is_worse(bite, deepest, middle) { deepest = bite }
    }
  }

  deepest
}

// Says whether a sweep would take metal from this stock that's already gone from `other`.
pub fn Stock.loses_more_to(self, sweep: Sweep, other: Stock) -> Bool {
  proved require other.xs == @xs and other.ys == @ys

  claim result == any i in 0..@heights.size { @loses_more_at(i, sweep, other) }

  underside = sweep.underside()
  var walk = Walk.new(@xs, @ys, underside)
  while walk.next(@xs, @ys, underside) is some(strip) {
    invariant walk.is_for(@xs, @ys, underside)
    invariant @loses_no_more_until(walk.passed(@xs.size), sweep, other)

    (y, start) = (@ys[strip.row], strip.row * @xs.size)
    for index in start + strip.first..start + strip.end {
      invariant @loses_no_more_until(index, sweep, other)

      height = Int(@heights[index])
      if height <= other.heights[index] or height <= underside.lowest() { continue }

      spot = Point { x: @xs[index - start], y }
      prove @spot(index) == spot and underside.looks_at(spot)
      if underside.z_at(spot) is some(z) and z < height {
        prove @loses_more_at(index, sweep, other)
        return true
      }
    }
  }

  false
}

// A level pass is equally deep at many points, and the one nearest its middle shows it best.
fn is_worse(bite: Bite, other: Bite?, twice_middle: (TwiceLength, TwiceLength)) -> Bool {
  known = other else return true
  if bite.depth != known.depth { return bite.depth > known.depth }
  distance_from_middle(bite.spot, twice_middle) < distance_from_middle(known.spot, twice_middle)
}

fn distance_from_middle(spot: Point, twice_middle: (TwiceLength, TwiceLength)) -> Int {
  (2 * spot.x - twice_middle.0).abs() + (2 * spot.y - twice_middle.1).abs()
}
