// Lemmas about the grid, for the claims in stock.stet and in the modules that cut it.
part of stock

pub proof fn cuts_add_up(before: Stock, after: Stock, cuts: [Sweep], sweep: Sweep) {
  require before.is_left_by(cuts), after.is_cut_from(before, sweep)

  claim after.is_left_by(cuts + [sweep])
}

pub proof fn order_is_ignored(metal: Stock, cuts: [Sweep], others: [Sweep]) {
  require metal.is_left_by(cuts)
  require every cut in cuts { others.has(cut) }
  require every cut in others { cuts.has(cut) }

  claim metal.is_left_by(others)
}

// The heights before and after a cut show how much it took of the metal that was left.
pub proof fn heights_show_bite(
  before: Stock,
  after: Stock,
  cuts: [Sweep],
  sweep: Sweep,
  depth: Int,
) {
  require before.is_left_by(cuts), after.is_cut_from(before, sweep), depth > 0

  claim (any i in 0..after.heights.size { bite_at(before, after, i) >= depth })
    == any point: Point {
      before.has_point(point) and takes(sweep, cuts, before.bottom, point, depth)
    }

  prove every i in 0..after.heights.size {
    before.has_point(before.spot(i))
      and (bite_at(before, after, i) >= depth)
        == takes(sweep, cuts, before.bottom, before.spot(i), depth)
  }

  prove every point: Point {
    if before.has_point(point) {
      any i in 0..before.heights.size { before.spot(i) == point }
    }
  } by {
    point_has_index(before, point)
  }
}

pub proof fn point_has_index(grid: Stock, point: Point) {
  require grid.has_point(point)

  claim any i in 0..grid.heights.size { grid.spot(i) == point }

  (some(column), some(row)) = (grid.xs.find(point.x), grid.ys.find(point.y)) else return
  index_splits(row, column, grid.xs.size)
}
