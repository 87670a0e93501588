// Exact parts of a move. Each condition on a straight move holds for one stretch of it, so a
// stretch can be narrowed by one condition at a time.

// The time at which `done` out of `whole` of a move has been made. In claims, it stands for any
// moment at all, since its numbers have no limit.
pub spec data Instant { done: Int, whole: Int }

pub spec fn Instant.is_valid(self) -> Bool { 0 <= @done <= @whole and @whole > 0 }

// Returns a quantity that changes steadily from `start` to `end`, multiplied by `whole`.
pub spec fn Instant.value(self, start: Int, end: Int) -> Int {
  start * @whole + @done * (end - start)
}

// This holds twice any distance between a cutter's rim and an edge.
pub type Margin = Int where -100_000_000 <= it <= 100_000_000

type Parts = Int where 0 <= it <= 200_000_000
type Fraction { done: Parts, whole: Parts } where done <= whole and whole > 0

fn Fraction.is_before(self, other: Fraction) -> Bool { @done * other.whole < other.done * @whole }

pub type Stretch { first: Fraction, last: Fraction }
  claim @first.is_before(@last)

pub fn Stretch.whole_move() -> Stretch {
  claim every at: Instant {
    if at.is_valid() { result.has(at) }
  }

  Stretch { first: Fraction { done: 0, whole: 1 }, last: Fraction { done: 1, whole: 1 } }
}

// The ends count.
pub spec fn Stretch.has(self, at: Instant) -> Bool {
  at.is_valid()
    and @first.done * at.whole <= at.done * @first.whole
    and at.done * @last.whole <= @last.done * at.whole
}

// The ends don't count.
pub spec fn Stretch.surrounds(self, at: Instant) -> Bool {
  at.is_valid()
    and @first.done * at.whole < at.done * @first.whole
    and at.done * @last.whole < @last.done * at.whole
}

pub spec fn Stretch.middle(self) -> Instant {
  claim @surrounds(result)

  Instant { done: @first.done + @last.done, whole: @first.whole + @last.whole }
}

// Keeps the part in which a quantity is above zero. It goes from `start` to `end` in the whole
// move.
pub fn Stretch.while_positive(self, start: Margin, end: Margin) -> Stretch? {
  claim every at: Instant {
    if @has(at) and at.value(start, end) > 0 { result is some(kept) and kept.has(at) }
  }

  claim every at: Instant {
    if result is some(kept) and kept.surrounds(at) { @surrounds(at) and at.value(start, end) > 0 }
  } by {
    keeps_no_more(self, start, end, at)
  }

  @narrowed(start, end)
}

fn Stretch.narrowed(self, start: Margin, end: Margin) -> Stretch? {
  if start > 0 and end > 0 { return self }
  if start <= 0 and end <= 0 { return none }
  zero = zero_of(start, end)
  first = if start <= 0 and @first.is_before(zero) { zero } else { @first }
  last = if start > 0 and zero.is_before(@last) { zero } else { @last }
  if first.is_before(last) { Stretch { first, last } } else { none }
}

fn zero_of(start: Margin, end: Margin) -> Fraction {
  require (start > 0) != (end > 0)

  Fraction { done: start.abs(), whole: (end - start).abs() }
}

// Returns the first and the last fraction of the move, rounded.
pub fn Stretch.ends(self) -> (F64, F64) {
  (F64(@first.done) / F64(@first.whole), F64(@last.done) / F64(@last.whole))
}

proof fn keeps_no_more(stretch: Stretch, start: Margin, end: Margin, at: Instant) {
  claim if stretch.narrowed(start, end) is some(kept) and kept.surrounds(at) {
    stretch.surrounds(at) and at.value(start, end) > 0
  }

  (first, last) = (stretch.first, stretch.last)
  if start > 0 and end <= 0 {
    in_order(at.done, at.whole, last.done, last.whole, start, start - end)
  } else if start <= 0 and end > 0 {
    in_order(-start, end - start, first.done, first.whole, at.done, at.whole)
  }
}

// If a/b, c/d and e/f are in order, and not all equal, then the first is less than the last.
proof fn in_order(a: Int, b: Int, c: Int, d: Int, e: Int, f: Int) {
  claim if b > 0
      and d > 0
      and f > 0
      and a * d <= c * b
      and c * f <= e * d
      and (a * d < c * b or c * f < e * d) {
    a * f < e * b
  }
}
