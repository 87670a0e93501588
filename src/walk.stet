// Goes through the points of a grid that a cutter may reach, a strip at a time. A row has two
// strips if the cutter leaves a gap in it, and most of the box around a large arc is in its gap.
part walk_rules

import ./geometry { Length, Point }
import ./sweep { Underside }

// The points of one row, from the column `first` to the one before `end`.
pub data Strip { row: Size, first: Size, end: Size }

// `row` is the next one to be looked at. `beyond_gap` is the second strip of the one before it.
pub type Walk { row: Size, end_row: Size, beyond_gap: Strip? = none }

// `xs` and `ys` are where the grid's lines are.
pub fn Walk.new(xs: [Length], ys: [Length], underside: Underside) -> Walk {
  proved require ys.is_sorted()

  claim result.is_for(xs, ys, underside)
  claim every i in 0..result.passed(xs.size) { not may_reach(underside, xs, ys, i) }

  (row, end_row) = lines_within(ys, underside.y_range())
  Walk { row, end_row }
}

// Returns the next strip, which may be empty. Takes what the walk was begun with.
pub fn Walk.next(edit self, xs: [Length], ys: [Length], underside: Underside) -> Strip? {
  proved require xs.is_sorted() and @is_for(xs, ys, underside)

  claim @is_for(xs, ys, underside)
  claim if result is some(strip) { strip.row < ys.size and strip.first <= strip.end <= xs.size }
  claim match result {
    some(strip) =>
      is_all_between(strip, (old self).passed(xs.size), @passed(xs.size), xs, ys, underside)
    none => every i in (old self).passed(xs.size)..xs.size * ys.size {
      not may_reach(underside, xs, ys, i)
    }
  }

  if @beyond_gap.take() is some(strip) { return strip }
  if @row >= @end_row { return none }
  row = @row
  @row += 1
  (first, after) = lines_within(xs, underside.x_range_at(ys[row]))
  end = max(first, after)
  gap = underside.gap_at(ys[row]) else return Strip { row, first, end }
  (first_in_gap, after_gap) = lines_within(xs, gap)
  split = first_in_gap.clamp(first, end)
  @beyond_gap = Strip { row, first: after_gap.clamp(split, end), end }
  Strip { row, first, end: split }
}

// Returns the index of the first line in this range, and the one after the last.
fn lines_within(lines: [Length], range: (Int, Int)) -> (Size, Size) {
  proved require lines.is_sorted()

  claim result.0 <= lines.size and result.1 <= lines.size
  claim every i, line in lines {
    (i < result.0) == (line < range.0) and (i < result.1) == (line <= range.1)
  }

  (lines.partition_point(line => line < range.0), lines.partition_point(line => line <= range.1))
}
