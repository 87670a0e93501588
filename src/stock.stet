// The metal that's left, as its height at each point of a grid. The check uses a fine grid over the
// whole block, and each picture uses a grid of its own, with a point for each pixel.
part stock_proof, stock_rules

import ./geometry { Length, Point }
import ./sweep { Underside, Sweep }

pub type Stock {
  pub readonly xs: List<Length>,
  pub readonly ys: List<Length>,
  pub readonly bottom: Length,
  pub readonly heights: List<i32>,  // A row for each of `ys`.
}
  claim @xs.is_sorted() and @ys.is_sorted() and @heights.size == @xs.size * @ys.size
  claim @bottom <= 0 and every height in @heights { @bottom <= height <= 0 }

// The most metal that a move took off any one point.
pub data Bite { depth: Int, spot: Point }

// Returns uncut stock. `xs` and `ys` are where the grid's lines are.
pub fn Stock.new(take xs: List<Length>, take ys: List<Length>, bottom: Length) -> Stock {
  require xs.is_sorted(), ys.is_sorted(), bottom <= 0

  claim result.xs == xs and result.ys == ys and result.bottom == bottom
  claim result.is_left_by([])

  heights = List.filled(xs.size * ys.size, i32(0))
  Stock { xs, ys, bottom, heights }
}

pub fn Stock.height(self, column: Size, row: Size) -> Int { @heights[row * @xs.size + column] }

// Removes all that the cutter passes through. Returns none if it met no metal.
pub fn Stock.cut(edit self, sweep: Sweep) -> Bite? {
  // A cut never puts metal back.
  claim @heights.size == (old @heights).size
  claim every i in 0..@heights.size { @heights[i] <= (old @heights)[i] }

  // It takes all that the cutter passes through at each point of the grid, and nothing more.
  claim @is_cut_from(old self, sweep)

  // No metal goes without being counted.
  claim every i in 0..@heights.size { bite_at(old self, self, i) <= (result?.depth else 0) }
  claim if result is some(bite) {
    bite.depth > 0 and any i in 0..@heights.size { bite_at(old self, self, i) == bite.depth }
  }

  underside = sweep.underside()
  lowest = max(underside.lowest(), @bottom)
  if lowest >= 0 { return none }

  middle = sweep.twice_middle()
  var deepest: Bite? = none
  (first_row, end_row) = lines_within(@ys, underside.y_range())
  for row in first_row..end_row {
    invariant @is_cut_until(row * @xs.size, old self, sweep)
    invariant is_deepest_until(row * @xs.size, deepest, old self, self)

    sides = columns_near(@xs, underside, @ys[row])
    proof only_sides_are_looked_at(self, underside, row, sides)
    for side, (first_column, end_column) in sides {
      invariant @is_cut_until(
        row * @xs.size + if side == 0 { 0 } else { sides[side - 1].1 },
        old self,
        sweep,
      )
      invariant is_deepest_until(
        row * @xs.size + if side == 0 { 0 } else { sides[side - 1].1 },
        deepest,
        old self,
        self,
      )

      for column in first_column..end_column {
        invariant @is_cut_until(row * @xs.size + column, old self, sweep)
        invariant is_deepest_until(row * @xs.size + column, deepest, old self, self)

        index = row * @xs.size + column
        height = Int(@heights[index])
        if height <= lowest { continue }

        spot = Point { x: @xs[column], y: @ys[row] }
        prove @spot(index) == spot and underside.looks_at(spot)
        cut_to = max(underside.z_at(spot) else continue, lowest)
        if cut_to >= height { continue }

        @heights[index] = i32(cut_to)
        bite = Bite { depth: height - cut_to, spot }
        if is_worse(bite, deepest, middle) { deepest = bite }
      }
    }
  }

  deepest
}

// Says whether a sweep would take metal from this stock that's already gone from `other`.
pub fn Stock.loses_more_to(self, sweep: Sweep, other: Stock) -> Bool {
  proved require other.xs == @xs and other.ys == @ys

  claim result == any i in 0..@heights.size { @loses_more_at(i, sweep, other) }

  underside = sweep.underside()
  (first_row, end_row) = lines_within(@ys, underside.y_range())
  for row in first_row..end_row {
    invariant every i in 0..min(row * @xs.size, @heights.size) {
      not @loses_more_at(i, sweep, other)
    }

    sides = columns_near(@xs, underside, @ys[row])
    proof only_sides_are_looked_at(self, underside, row, sides)
    for side, (first_column, end_column) in sides {
      invariant every i in 0..min(
        row * @xs.size + if side == 0 { 0 } else { sides[side - 1].1 },
        @heights.size,
      ) {
        not @loses_more_at(i, sweep, other)
      }

      for column in first_column..end_column {
        invariant every i in 0..min(row * @xs.size + column, @heights.size) {
          not @loses_more_at(i, sweep, other)
        }

        height = @height(column, row)
        if height <= other.height(column, row) or height <= underside.lowest() { continue }
        spot = Point { x: @xs[column], y: @ys[row] }
        prove @spot(row * @xs.size + column) == spot and underside.looks_at(spot)
        if underside.z_at(spot) is some(z) and z < height {
          prove @loses_more_at(row * @xs.size + column, sweep, other)
          return true
        }
      }
    }
  }

  false
}

// Returns the columns that the cutter may reach on the line at `y`, to the left and to the right of
// any gap. Most of the box around a large arc is in its gap.
fn columns_near(xs: [Length], underside: Underside, y: Length) -> [(Size, Size); 2] {
  proved require xs.is_sorted()

  claim result[0].0 <= result[0].1 <= result[1].0 <= result[1].1 <= xs.size
  claim every i, x in xs { is_in(result, i) == underside.looks_at(Point { x, y }) }

  (first, after) = lines_within(xs, underside.x_range_at(y))
  end = max(first, after)
  gap = underside.gap_at(y) else return [(first, end), (end, end)]
  (first_in_gap, after_gap) = lines_within(xs, gap)
  split = first_in_gap.clamp(first, end)
  [(first, split), (after_gap.clamp(split, end), end)]
}

// Returns the index of the first line in this range, and the one after the last.
fn lines_within(lines: [Length], range: (Int, Int)) -> (Size, Size) {
  proved require lines.is_sorted()

  claim result.0 <= lines.size and result.1 <= lines.size
  claim every i, line in lines {
    (i < result.0) == (line < range.0) and (i < result.1) == (line <= range.1)
  }

  (lines.partition_point(line => line < range.0), lines.partition_point(line => line <= range.1))
}

// A level pass is equally deep at many points, and the one nearest its middle shows it best.
fn is_worse(bite: Bite, other: Bite?, twice_middle: (Int, Int)) -> Bool {
  known = other else return true
  if bite.depth != known.depth { return bite.depth > known.depth }
  distance_from_middle(bite.spot, twice_middle) < distance_from_middle(known.spot, twice_middle)
}

fn distance_from_middle(spot: Point, twice_middle: (Int, Int)) -> Int {
  (2 * spot.x - twice_middle.0).abs() + (2 * spot.y - twice_middle.1).abs()
}
