// Reads a G-code program from the top, as a machine would, and halts at the first line that it
// can't carry out.
part program_rules

import ./course { Angstroms, Course, Flaw, Place, Turn }
import ./gcode { Distances, Line, Mode, Number, Order, Units }
import ./job { Job, Move, Setup }
import ./reading { Halt, Reading, Refused, lines_of }
import ./statement { Motion }

pub fn read(setup: Setup, file: [u8]) -> Reading {
  // The job is just what the lines before any halt say, on this setup.
  claim if result.halt?.line is some(source) { 1 <= source.number <= parse_all(file).size }
  claim {
    taken = parse_all(file).first_items(result.lines_taken(parse_all(file).size))
    moves = result.job?.moves else []
    are_moves_of(moves, Place.of(setup.start), taken) and has_one_cutter(moves, taken)
  }

  claim if result.job is some(found) { found.setup == Setup { ..setup, language: :gcode } }
  claim if result.halt is none { ends_at_last_word(parse_all(file)) }

  Followed { moves, stop } = follow(Place.of(setup.start), parse_all(file))
  halt = stop.map(found => match found.index {
    some(index) => Halt.at_line(found.reason, index, lines_of(file)[index])
    none => Halt { reason: found.reason }
  })

  if moves.is_empty() { return Reading { job: none, halt } }
  Reading { job: Job.new(Setup { ..setup, language: :gcode }, moves), halt }
}

fn parse_all(file: [u8]) -> List<Line> { lines_of(file).map(line => gcode.parse(line)) }

// `index` is that of the line that's to blame, if one is.
data Stop { reason: Text, index: Size? }
data Followed { moves: List<Move>, stop: Stop? }

fn follow(start: Place, lines: [Line]) -> Followed {
  claim if result.stop?.index is some(index) { index < lines.size }
  claim are_moves_of(result.moves, start, lines[..result.stop?.index else lines.size])
  claim has_one_cutter(result.moves, lines[..result.stop?.index else lines.size])
  claim if result.stop is none { ends_at_last_word(lines) }
  claim if result.moves.first() is some(first) { first.from == start.rounded() }
  claim every i in 1..result.moves.size { result.moves[i].from == result.moves[i - 1].to }

  var machine = Machine { place: start }, moves = List<Move>()
  for index in 0..lines.size {
    // The machine is just as the lines so far have set it, so no rounding can build up.
    invariant machine.is_set_by(start, lines[..index])
    invariant are_joined(moves, start, machine.place)
    invariant machine.has_ended == any seen in lines[..index] { order_in(seen).ends }
    invariant has_no_word_after_end(lines[..index])
    invariant if machine.may_change_tool {
      (every seen in lines[..index] { not order_in(seen).changes_tool })
        and every move in moves { move.motion is :rapid }
    }

    made = machine.carry_out(lines, index, start, has_moved: not moves.is_empty()) catch refused {
      return Followed { moves, stop: Stop { reason: refused.reason, index } }
    }

    if made is some(move) { moves.push(move) }
  }

  if machine.has_ended { return Followed { moves, stop: none } }
  reason = "there's no M2 or M30, so the program may have been cut short"
  Followed { moves, stop: Stop { reason, index: none } }
}

// What stays in force from one line to the next.
type Machine {
  place: Place,
  units: Units? = none,
  distances: Distances = :absolute,
  mode: Mode? = none,
  may_change_tool: Bool = true,
  has_ended: Bool = false,
}

// Carries out the line at `index`, and returns its move, if it has one.
fn Machine.carry_out(
  edit self,
  lines: [Line],
  index: Size,
  start: Place,
  has_moved: Bool,
) -> Move? {
  proved require index < lines.size and @is_set_by(start, lines[..index])

  claim if succeeds {
    @is_set_by(start, lines[..index + 1]) and lines[index] is not :unreadable(_)
  }

  claim if succeeds { (result is not none) == order_in(lines[index]).has_move() }
  claim if succeeds and result is none { @place == old @place }
  claim if succeeds and result is some(move) {
    move.line == index + 1
      and obeys(move, start, lines[..index + 1])
      and move.from == (old @place).rounded()
      and move.to == @place.rounded()
      and (move.motion is :rapid or not @may_change_tool)
  }

  claim if succeeds {
    @has_ended == (old @has_ended or order_in(lines[index]).ends)
  }

  claim if succeeds and old @has_ended { lines[index] is :blank }
  claim if succeeds and order_in(lines[index]).changes_tool {
    old @may_change_tool and not @may_change_tool
  }

  claim old @may_change_tool or not @may_change_tool

  order = match lines[index] {
    :blank => return none
    :unreadable(reason) => fail Refused { reason }
    :order(given) => given
  }

  if @has_ended { fail Refused { reason: "it comes after the program's end" } }
  if order.changes_tool and not @may_change_tool {
    fail Refused { reason: "only one cutter is described, so there's one M6, before the first cut" }
  }

  if order.ends and not has_moved and not order.has_move() {
    fail Refused { reason: "the program has no moves" }
  }

  @units = order.units else @units
  @distances = order.distances else @distances
  if order.motion_code is some(:mode(mode)) { @mode = mode }
  if order.changes_tool { @may_change_tool = false }
  @has_ended = order.ends
  if order.motion_code is not some(:home) and not order.has_move() { return none }

  units = @units else fail Refused { reason: "G20 or G21 has to set the units before a move" }
  (motion, course) = if order.motion_code is some(:home) {
    @way_home(order, start)
  } else {
    @way(order, units)
  }

  @place = course.to
  if motion is :cut { @may_change_tool = false }
  Move.along(course, motion, index + 1)
}

fn Machine.way_home(self, order: Order, start: Place) -> (Motion, Course) {
  is_all_zero = (order.x else 0) == 0 and (order.y else 0) == 0 and (order.z else 0) == 0
  if @distances is :absolute or not order.has_axis() or not is_all_zero or order.has_center() {
    fail Refused { reason: "G28 can be checked only under G91, with axes that are all 0" }
  }

  to = Place {
    x: if order.x is none { @place.x } else { start.x },
    y: if order.y is none { @place.y } else { start.y },
    z: if order.z is none { @place.z } else { start.z },
  }

  (:rapid, Course { from: @place, to })
}

fn Machine.way(self, order: Order, units: Units) -> (Motion, Course) {
  mode = @mode else fail Refused { reason: "G0, G1, G2 or G3 has to set the motion before a move" }
  to = Place {
    x: @destination(@place.x, order.x, units),
    y: @destination(@place.y, order.y, units),
    z: @destination(@place.z, order.z, units),
  }

  if mode is :rapid | :straight {
    if order.has_center() { fail Refused { reason: "I and J are only for an arc" } }
    return (if mode is :rapid { :rapid } else { :cut }, Course { from: @place, to })
  }

  (i, j) = (angstroms(order.i else 0, units), angstroms(order.j else 0, units))
  arc = Course { from: @place, to, turn: Turn { i, j, is_clockwise: mode is :clockwise } }
  if arc.flaw() is some(flaw) { fail Refused { reason: flaw_text(flaw) } }
  (:cut, arc)
}

fn Machine.destination(self, from: Angstroms, word: Number?, units: Units) -> Angstroms {
  given = angstroms(word else return from, units)
  Angstroms.of(if @distances is :incremental { from + given } else { given })
    else fail Refused { reason: flaw_text(:out_of_range) }
}

fn angstroms(millionths: Number, units: Units) -> Int {
  match units {
    :millimeters => millionths * 10
    :inches => millionths * 254
  }
}

table flaw_text(flaw: Flaw) -> Text {
  :no_radius     => "the arc's radius is 0"
  :uneven_radius => "the arc's radius changes by more than 0.01 mm"
  :out_of_range  => "the path goes beyond ±10,000 mm"
}
