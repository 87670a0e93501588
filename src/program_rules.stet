// What it means for moves to do just what a program's lines say. The claims in program.stet use
// these.
part of program

spec fn order_in(line: Line) -> Order {
  if line is :order(order) { order } else { Order {} }
}

// The moves are those that these lines give, in their order, and every line was understood.
spec fn are_moves_of(moves: [Move], start: Place, lines: [Line]) -> Bool {
  (every line in lines { line is not :unreadable(_) })
    and moves.size == lines.count(line => order_in(line).has_move())
    and (every move in moves {
      1 <= move.line <= lines.size and obeys(move, start, lines[..move.line])
    })
    and every i in 1..moves.size { moves[i - 1].line < moves[i].line }
}

// The move is the one on the last of these lines. Its ends are rounded only to be shown.
spec fn obeys(move: Move, start: Place, lines: [Line]) -> Bool {
  last = lines.last() else return false
  order = order_in(last)
  course = move.course()
  order.has_move()
    and units_after(lines) is not none
    and place_after(start, lines[..lines.size - 1]).is_at(course.from)
    and place_after(start, lines).is_at(course.to)
    and move.from == course.from.rounded()
    and move.to == course.to.rounded()
    and match if order.motion_code is some(:home) { some(Mode.rapid) } else { mode_after(lines) } {
      none => false
      some(:rapid) => move.motion is :rapid and course.turn is none and not order.has_center()
      some(:straight) => move.motion is :cut and course.turn is none and not order.has_center()
      some(mode) => move.motion is :cut
        and course.turn is some(turn)
        and turn.is_clockwise == (mode is :clockwise)
        and turn.i == length_of(order.i else 0, units_after(lines))
        and turn.j == length_of(order.j else 0, units_after(lines))
    }
}

// Each of these is what the last line to mention it said.
spec fn units_after(lines: [Line]) -> Units? {
  last = lines.last() else return none
  order_in(last).units else units_after(lines[..lines.size - 1])
}

spec fn distances_after(lines: [Line]) -> Distances {
  last = lines.last() else return :absolute
  order_in(last).distances else distances_after(lines[..lines.size - 1])
}

spec fn mode_after(lines: [Line]) -> Mode? {
  last = lines.last() else return none
  if order_in(last).motion_code is some(:mode(mode)) {
    mode
  } else {
    mode_after(lines[..lines.size - 1])
  }
}

// A millimeter is 10,000,000 angstroms, and an inch is 25.4 millimeters.
spec fn length_of(millionths: Int, units: Units?) -> Int {
  millionths * (if units is some(:inches) { 254_000_000 } else { 10_000_000 }) / 1_000_000
}

spec data Sum { x: Int, y: Int, z: Int }

spec fn Sum.is_at(self, place: Place) -> Bool { @x == place.x and @y == place.y and @z == place.z }

// Where these lines leave the tool, with no rounding.
spec fn place_after(start: Place, lines: [Line]) -> Sum {
  last = lines.last() else return Sum { x: start.x, y: start.y, z: start.z }
  order = order_in(last)
  before = place_after(start, lines[..lines.size - 1])
  Sum {
    x: axis_after(order.x, before.x, start.x, lines),
    y: axis_after(order.y, before.y, start.y, lines),
    z: axis_after(order.z, before.z, start.z, lines),
  }
}

// `word` is on the last of `lines`.
spec fn axis_after(word: Number?, before: Int, start: Int, lines: [Line]) -> Int {
  number = word else return before
  given = length_of(number, units_after(lines))
  if order_in(lines.last() else :blank).motion_code is some(:home) { return start }
  if distances_after(lines) is :incremental { before + given } else { given }
}

// The last word's line has M2 or M30, and no other line does.
spec fn ends_at_last_word(lines: [Line]) -> Bool {
  (any line in lines { order_in(line).ends }) and has_no_word_after_end(lines)
}

spec fn has_no_word_after_end(lines: [Line]) -> Bool {
  every j in 0..lines.size {
    every i in 0..j { lines[j] is :blank or not order_in(lines[i]).ends }
  }
}

// No M6 comes after another, or after the line of a cut.
spec fn has_one_cutter(moves: [Move], lines: [Line]) -> Bool {
  every j in 0..lines.size {
    if order_in(lines[j]).changes_tool {
      (every i in 0..j { not order_in(lines[i]).changes_tool })
        and every move in moves { move.motion is :rapid or move.line > j }
    }
  }
}

spec fn Machine.is_set_by(self, start: Place, lines: [Line]) -> Bool {
  place_after(start, lines).is_at(@place)
    and @units == units_after(lines)
    and @distances == distances_after(lines)
    and @mode == mode_after(lines)
}

// Each move starts where the last one ended, and the last one ends at `end`.
spec fn are_joined(moves: [Move], start: Place, end: Place) -> Bool {
  (moves.last()?.to else start.rounded()) == end.rounded()
    and (moves.first()?.from else start.rounded()) == start.rounded()
    and every i in 1..moves.size { moves[i].from == moves[i - 1].to }
}
