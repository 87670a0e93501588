// A job: the setup, and the moves that are made on it. It's read by job_file.stet, or if its moves
// are in G-code, by program.stet.
import ./course { Course, Place }
import ./geometry { Extent, Position }
import ./statement { Block, Motion, Plateau }

// What the moves are written in.
pub type Language = typed | gcode

pub data Setup {
  block: Block,
  diameter: Extent,
  max_pass: Extent,
  clamps: List<Plateau>,
  finishes: List<Plateau>,  // Where they overlap, the later one counts.
  start: Position,
  language: Language = :typed,
}

// `line` is the move's line number in its file. It has an `exact_course` if it's an arc, or if
// `from` or `to` had to be rounded.
pub data Move {
  line: Size,
  motion: Motion,
  from: Position,
  to: Position,
  exact_course: Course? = none,
}

pub fn Move.along(course: Course, motion: Motion, line: Size) -> Move {
  claim result.course() == course

  exact_course = if course.is_plain() { none } else { course }
  Move { line, motion, from: course.from.rounded(), to: course.to.rounded(), exact_course }
}

pub fn Move.course(self) -> Course {
  @exact_course else Course { from: Place.of(@from), to: Place.of(@to) }
}

pub type Job { pub readonly setup: Setup, pub readonly moves: List<Move> } where moves.size > 0
  // Each move starts where the last one ended.
  claim @moves[0].from == @setup.start
  claim every i in 1..@moves.size { @moves[i].from == @moves[i - 1].to }

pub fn Job.new(take setup: Setup, take moves: List<Move>) -> Job {
  proved require moves.size > 0 and moves[0].from == setup.start
  proved require every i in 1..moves.size { moves[i].from == moves[i - 1].to }

  Job { setup, moves }
}

pub fn Job.add(edit self, move: Move) {
  proved require move.from == @moves[@moves.size - 1].to

  @moves.push(move)
}
