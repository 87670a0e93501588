// Reads a G-code program from the top, as a machine would, and halts at the first line that it
// can't carry out.
import ./course { Angstroms, Course, Flaw, Place, Turn }
import ./gcode { Distances, Line, Mode, Number, Order, Units }
import ./job { Halt, Job, Move, Reading, Setup }
import ./statement { Motion }

pub fn read(setup: Setup, file: [u8]) -> Reading {
  lines = job.lines_of(file)
  Followed { moves, stop } = follow(Place.of(setup.start), lines.map(line => gcode.parse(line)))
  halt = stop.map(found => match found.index {
    some(index) => Halt.at_line(found.reason, index, lines[index])
    none => Halt { reason: found.reason }
  })

  if moves.is_empty() { return Reading { job: none, halt } }
  Reading { job: Job.new(Setup { ..setup, language: :gcode }, moves), halt }
}

// `index` is that of the line that's to blame, if one is.
data Stop { reason: Text, index: Size? }
data Followed { moves: List<Move>, stop: Stop? }

fn follow(start: Place, lines: [Line]) -> Followed {
  var machine = Machine { place: start }, moves = List<Move>()
  for index, line in lines {
    made = machine.accept(line, start, has_moved: not moves.is_empty()) catch refused {
      return Followed { moves, stop: Stop { reason: refused.reason, index } }
    }

    if made is some((motion, course)) { moves.push(Move.along(course, motion, index + 1)) }
  }

  if machine.has_ended { return Followed { moves, stop: none } }
  reason = "there's no M2 or M30, so the program may have been cut short"
  Followed { moves, stop: Stop { reason, index: none } }
}

type Refused { reason: Text }

// What stays in force from one line to the next.
type Machine {
  place: Place,
  units: Units? = none,
  distances: Distances = :absolute,
  mode: Mode? = none,
  may_change_tool: Bool = true,
  has_ended: Bool = false,
}

// Returns the line's move, if it has one.
fn Machine.accept(edit self, line: Line, start: Place, has_moved: Bool) -> (Motion, Course)? {
  order = match line {
    :blank => return none
    :unreadable(reason) => fail Refused { reason }
    :order(given) => given
  }

  if @has_ended { fail Refused { reason: "it comes after the program's end" } }
  if order.changes_tool and not @may_change_tool {
    fail Refused { reason: "only one cutter is described, so there's one M6, before the first cut" }
  }

  if order.ends and not has_moved and not order.has_move() {
    fail Refused { reason: "the program has no moves" }
  }

  @units = order.units else @units
  @distances = order.distances else @distances
  if order.travel is some(:mode(mode)) { @mode = mode }
  if order.changes_tool { @may_change_tool = false }
  @has_ended = order.ends
  if order.travel is not some(:home) and not order.has_move() { return none }

  units = @units else fail Refused { reason: "G20 or G21 has to set the units before a move" }
  (motion, course) = if order.travel is some(:home) {
    @way_home(order, start)
  } else {
    @way(order, units)
  }

  @place = course.to
  if motion is :cut { @may_change_tool = false }
  (motion, course)
}

fn Machine.way_home(self, order: Order, start: Place) -> (Motion, Course) {
  is_all_zero = (order.x else 0) == 0 and (order.y else 0) == 0 and (order.z else 0) == 0
  if @distances is :absolute or not order.has_axis() or not is_all_zero or order.has_center() {
    fail Refused { reason: "G28 can be checked only under G91, with axes that are all 0" }
  }

  to = Place {
    x: if order.x is none { @place.x } else { start.x },
    y: if order.y is none { @place.y } else { start.y },
    z: if order.z is none { @place.z } else { start.z },
  }

  (:rapid, Course { from: @place, to })
}

fn Machine.way(self, order: Order, units: Units) -> (Motion, Course) {
  mode = @mode else fail Refused { reason: "G0, G1, G2 or G3 has to set the motion before a move" }
  to = Place {
    x: @destination(@place.x, order.x, units),
    y: @destination(@place.y, order.y, units),
    z: @destination(@place.z, order.z, units),
  }

  if mode is :rapid | :straight {
    if order.has_center() { fail Refused { reason: "I and J are only for an arc" } }
    return (if mode is :rapid { :rapid } else { :cut }, Course { from: @place, to })
  }

  (i, j) = (angstroms(order.i else 0, units), angstroms(order.j else 0, units))
  arc = Course { from: @place, to, turn: Turn { i, j, is_clockwise: mode is :clockwise } }
  if arc.flaw() is some(flaw) { fail Refused { reason: flaw_text(flaw) } }
  (:cut, arc)
}

fn Machine.destination(self, from: Angstroms, word: Number?, units: Units) -> Angstroms {
  given = angstroms(word else return from, units)
  Angstroms.of(if @distances is :incremental { from + given } else { given })
    else fail Refused { reason: flaw_text(:out_of_range) }
}

fn angstroms(millionths: Number, units: Units) -> Int {
  match units {
    :millimeters => millionths * 10
    :inches => millionths * 254
  }
}

table flaw_text(flaw: Flaw) -> Text {
  :no_radius     => "the arc's radius is 0"
  :uneven_radius => "the arc's radius changes by more than 0.01 mm"
  :out_of_range  => "the path goes beyond ±10,000 mm"
}
