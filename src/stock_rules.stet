// What it means for the grid to hold the metal that's left. The claims in stock.stet use these.
part of stock

// The point whose height is at this index.
pub spec fn Stock.spot(self, index: Int) -> Point {
  if not (0 <= index < @xs.size * @ys.size) { return Point { x: 0, y: 0 } }
  Point { x: @xs[index % @xs.size], y: @ys[index / @xs.size] }
}

// The height goes from `before` to the lowest that the cutter gets, rounded down to a micron.
pub spec fn is_cut(sweep: Sweep, point: Point, bottom: Int, before: Int, after: Int) -> Bool {
  bottom <= after <= before
    and (after == before or sweep.cuts_below(point, after + 1))
    and (after == bottom or not sweep.cuts_below(point, after))
}

// What a cut took off one point.
pub spec fn bite_at(before: Stock, after: Stock, index: Int) -> Int {
  if not 0 <= index < min(before.heights.size, after.heights.size) { return 0 }
  before.heights[index] - after.heights[index]
}

// The cut has been made at the points before this index, and at no others.
spec fn Stock.is_cut_until(self, end: Int, before: Stock, sweep: Sweep) -> Bool {
  @heights.size == before.heights.size and every i in 0..@heights.size {
    if i < end {
      is_cut(sweep, @spot(i), @bottom, before.heights[i], @heights[i])
    } else {
      @heights[i] == before.heights[i]
    }
  }
}

// No point has lost more than `deepest`, and one before this index has lost just that.
spec fn is_deepest_until(end: Int, deepest: Bite?, before: Stock, after: Stock) -> Bool {
  (every i in 0..after.heights.size { bite_at(before, after, i) <= (deepest?.depth else 0) })
    and if deepest is some(bite) {
      bite.depth > 0
        and any i in 0..min(end, after.heights.size) { bite_at(before, after, i) == bite.depth }
    }
}

// Each height is the lowest that any of these cuts got there, rounded down to a micron.
pub spec fn Stock.is_left_by(self, cuts: [Sweep]) -> Bool {
  every i, height in @heights { is_left(cuts, @bottom, @spot(i), height) }
}

pub spec fn is_left(cuts: [Sweep], bottom: Int, point: Point, height: Int) -> Bool {
  (height == 0 or any cut in cuts { cut.cuts_below(point, height + 1) })
    and (height == bottom or not any cut in cuts { cut.cuts_below(point, height) })
}

pub spec fn Stock.has_point(self, point: Point) -> Bool { @xs.has(point.x) and @ys.has(point.y) }

// After `cuts`, the metal at this point still stands as high as `top`.
pub spec fn has_metal(cuts: [Sweep], bottom: Int, point: Point, top: Int) -> Bool {
  bottom < top <= 0 and not any cut in cuts { cut.cuts_below(point, top) }
}

// The sweep takes at least this depth of the metal that `cuts` left at a point.
pub spec fn takes(sweep: Sweep, cuts: [Sweep], bottom: Int, point: Point, depth: Int) -> Bool {
  any top: Length {
    has_metal(cuts, bottom, point, top)
      and top - depth >= bottom
      and sweep.cuts_below(point, top - depth + 1)
  }
}

pub spec fn Stock.loses_more_at(self, index: Int, sweep: Sweep, other: Stock) -> Bool {
  0 <= index < min(@heights.size, other.heights.size)
    and @heights[index] > other.heights[index]
    and sweep.cuts_below(@spot(index), @heights[index])
}

spec fn Stock.loses_no_more_until(self, end: Int, sweep: Sweep, other: Stock) -> Bool {
  every i in 0..min(end, @heights.size) { not @loses_more_at(i, sweep, other) }
}

pub spec fn Stock.is_cut_from(self, before: Stock, sweep: Sweep) -> Bool {
  @xs == before.xs
    and @ys == before.ys
    and @bottom == before.bottom
    and every i in 0..@heights.size {
      is_cut(sweep, @spot(i), @bottom, before.heights[i], @heights[i])
    }
}
