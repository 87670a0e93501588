// What it means for a walk to miss no point. The claims in walk.stet use these.
part of walk

// The point at this index, counting a row at a time, is one where the underside says to look.
pub spec fn may_reach(underside: Underside, xs: [Length], ys: [Length], index: Int) -> Bool {
  0 <= index < xs.size * ys.size
    and underside.y_range().0 <= ys[index / xs.size] <= underside.y_range().1
    and underside.looks_at(Point { x: xs[index % xs.size], y: ys[index / xs.size] })
}

// The walk has dealt with the points before this index, on a grid that has this many columns.
pub spec fn Walk.passed(self, columns: Int) -> Int {
  if @beyond_gap is some(strip) { strip.row * columns + strip.first } else { @row * columns }
}

// Of the points from the index `from` to the one before `to`, the strip has just those in reach.
pub spec fn is_all_between(
  strip: Strip,
  from: Int,
  to: Int,
  xs: [Length],
  ys: [Length],
  underside: Underside,
) -> Bool {
  (first, end) = (strip.row * xs.size + strip.first, strip.row * xs.size + strip.end)
  from <= first
    and end <= to
    and every i in from..to { may_reach(underside, xs, ys, i) == (first <= i < end) }
}

// The walk was begun for this grid and this underside.
pub spec fn Walk.is_for(self, xs: [Length], ys: [Length], underside: Underside) -> Bool {
  (low, high) = underside.y_range()
  @end_row <= ys.size
    and (every row, y in ys {
      if row >= @row { (row < @end_row) == (low <= y <= high) }
    })
    and if @beyond_gap is some(strip) {
      strip.row + 1 == @row
        and strip.row < ys.size
        and strip.first <= strip.end <= xs.size
        and is_all_between(strip, @passed(xs.size), @row * xs.size, xs, ys, underside)
    }
}
