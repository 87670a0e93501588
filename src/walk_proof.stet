// Turns what's known of a row's columns into what the claims say of the grid's indexes.
part of walk

proof fn row_is_reached(underside: Underside, xs: [Length], ys: [Length], row: Size) {
  require row < ys.size, underside.y_range().0 <= ys[row] <= underside.y_range().1

  claim every i in row * xs.size..(row + 1) * xs.size {
    may_reach(underside, xs, ys, i)
      == underside.looks_at(Point { x: xs[i - row * xs.size], y: ys[row] })
  }
}
