// What it means for the grid to hold the metal that's left. The claims in stock.stet use these.
part of stock

// The point whose height is at this index.
pub spec fn Stock.spot(self, index: Int) -> Point {
  if not (0 <= index < @xs.size * @ys.size) { return Point { x: 0, y: 0 } }
  Point { x: @xs[index % @xs.size], y: @ys[index / @xs.size] }
}

// The height goes from `before` to the lowest that the cutter gets, rounded down to a micron.
pub spec fn is_cut(sweep: Sweep, point: Point, bottom: Int, before: Int, after: Int) -> Bool {
  bottom <= after <= before
    and (after == before or sweep.passes_below(point, after + 1))
    and (after == bottom or not sweep.passes_below(point, after))
}

// What a cut took off one point. A point on the cutter's rim isn't counted.
pub spec fn bite_at(before: Stock, after: Stock, sweep: Sweep, index: Int) -> Int {
  is_counted = 0 <= index < min(before.heights.size, after.heights.size)
    and sweep.coverage(before.spot(index)) is :inside
  if is_counted { before.heights[index] - after.heights[index] } else { 0 }
}

pub spec fn Stock.is_left_by(self, cuts: [Sweep]) -> Bool {
  every i, height in @heights {
    (height == 0 or any cut in cuts { cut.passes_below(@spot(i), height + 1) })
      and (height == @bottom or not any cut in cuts { cut.passes_below(@spot(i), height) })
  }
}
