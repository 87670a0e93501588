import ./geometry { Position, mm_text }
import ./job_file
import ./reading { SourceLine }
import ./testing/jobs { contents, job_of }
import ./testing/plans { Plan, Spot }
import ./testing/tours

fn bare_setup() -> Setup {
  job_file.read_setup(contents("stock 60 40 10 / cutter 6 / max-pass 2 / start X1 Y2 Z20 / end"))
}

fn read_text(program: Str) -> Reading { read(bare_setup(), contents(program)) }

// Lists each move's line, motion and end.
fn moves(program: Str) -> Text {
  job_of(read_text(program)).moves
    .map(move => {
      at = [move.to.x, move.to.y, move.to.z].map(length => mm_text(length)).join(" ")
      "{move.line} {move.motion.name} {at}"
    })
    .join(", ")
}

test moves {
  "G21 G0 / X5 / G1 / Y6 / M30"                 => "2 rapid 5 2 20, 4 cut 5 6 20"
  "X1 G0 G91 G20 / Y-1 / Z1 G21 G90 M2"         => "1 rapid 26.4 2 20, 2 rapid 26.4 -23.4 20, 3 rapid 26.4 -23.4 1"
  "G21 G1 X5 Y5 Z5 / Z0 X0 G28 G91 / Y1 / M30"  => "1 cut 5 5 5, 2 rapid 1 5 20, 3 cut 1 6 20"
  "G21 G91 / G28 Y0 / M30"                      => "2 rapid 1 2 20"
  "G21 G2 / I5 / X11 I5 / M30"                  => "2 cut 1 2 20, 3 cut 11 2 20"
  "G21 G0 X5 / T1 M6 / G43 Z5 H1 / G4 P1 / M30" => "1 rapid 5 2 20, 3 rapid 5 2 5"
  "G21 G1 X5 M6 / M30 / (done) / %"             => "1 cut 5 2 20"
  "G21 G0 X10000 Y-10000 M30"                   => "1 rapid 10000 -10000 20"
  "\u{feff}%\r\nG21 G0 X5\r\nM30\r\n"           => "2 rapid 5 2 20"
}

test "rounding never builds up" {
  reading = read_text("G20 G91 G0 / {"X0.0001 / ".repeat(1000)}M30")
  expect reading.job?.moves[999].to == Position { x: 3540, y: 2000, z: 20_000 }
}

test "I and J are in the units in force, and from the arc's beginning even under G90" {
  turn = read_text("G20 G90 G3 J-.5 M2").job?.moves[0].exact_course?.turn
  expect turn == Turn { i: 0, j: -127_000_000, is_clockwise: false }
}

// Returns how many moves came before the halt, its line and its reason.
fn halt(program: Str) -> (Size, Size?, Text)? {
  reading = read_text(program)
  found = try reading.halt
  (reading.job?.moves.size else 0, found.line?.number, found.reason)
}

const bad_home = "G28 can be checked only under G91, with axes that are all 0"
const bad_change = "only one cutter is described, so there's one M6, before the first cut"
const no_end = "there's no M2 or M30, so the program may have been cut short"

test halt {
  ""                              => (0, none, no_end)
  "G21 / G0 X10"                  => (1, none, no_end)
  "G21 / G0 X10 / M30 / X20"      => (1, 4, "it comes after the program's end")
  "G21 / G0 X10 M2 / N30"         => (1, 3, "it comes after the program's end")
  "G21 G0 / M30"                  => (0, 2, "the program has no moves")
  "G0 X10 / M30"                  => (0, 1, "G20 or G21 has to set the units before a move")
  "G91 G28 Z0 / M30"              => (0, 1, "G20 or G21 has to set the units before a move")
  "G21 G91 G28 Z0 / X1"           => (1, 2, "G0, G1, G2 or G3 has to set the motion before a move")
  "G21 G28 Z0"                    => (0, 1, bad_home)
  "G21 G91 G28"                   => (0, 1, bad_home)
  "G21 G91 G28 X0 Z0.000001"      => (0, 1, bad_home)
  "G21 G91 G2 / G28 Z0 I1"        => (0, 2, bad_home)
  "M6 / M6"                       => (0, 2, bad_change)
  "G21 G2 I1 / M6 G0 X5"          => (1, 2, bad_change)
  "G21 G1 J0"                     => (0, 1, "I and J are only for an arc")
  "G21 G2 Z5"                     => (0, 1, "the arc's radius is 0")
  "G21 G2 X11 I5.1"               => (0, 1, "the arc's radius changes by more than 0.01 mm")
  "G21 G0 Z10000.000001"          => (0, 1, "the path goes beyond ±10,000 mm")
  "G21 G91 G0 X5000 / X5000"      => (1, 2, "the path goes beyond ±10,000 mm")
  "G21 G3 I5000"                  => (0, 1, "the path goes beyond ±10,000 mm")
  "G20 G3 I999999999 J-999999999" => (0, 1, "the path goes beyond ±10,000 mm")
}

test "a program that's cut short at any byte halts" {
  text = contents("G21 G0 X10 (over) / M3 / G1 Z-1.25 / M2")
  for size in 0..text.size { expect read(bare_setup(), text[..size]).halt is not none }
}

fn spot_of(at: Place) -> Spot { Spot { x: at.x, y: at.y, z: at.z } }

test "any program reads back as it was written" (seed: u64) {
  step = each(4, plans.small_step, 600_000)
  bends = tours.tour(seed, step)
  setup = job_file.read_setup(tours.setup_text(Plan.new(seed, step), bends))
  reading = read(setup, tours.program_text(bends, seed))
  expect reading.halt is none
  expect reading.job?.moves.map(move => {
    course = move.course()
    tours.Bend {
      is_rapid: move.motion is :rapid,
      from: spot_of(course.from),
      to: spot_of(course.to),
      center: course.turn.map(turn => (course.from.x + turn.i, course.from.y + turn.j)),
      is_clockwise: course.turn?.is_clockwise else false,
    }
  }) == bends
}

test "in any program, a bad line is the one that's named, and none of it is carried out" (
  seed: u64,
) {
  bends = tours.tour(seed, plans.small_step)
  setup = job_file.read_setup(tours.setup_text(Plan.new(seed), bends))
  text = tours.program_text(bends, seed)
  whole = job_of(read(setup, text)).moves
  bad = each("G1 X1 G41", "G21 G0 X20000")
  for index in 0..=text.lines().size {
    var lines = text.lines()
    lines.insert(index, bad)
    reading = read(setup, lines.join("\n"))
    expect reading.halt?.line == SourceLine { number: index + 1, text: bad }
    expect (reading.job?.moves else []) == whole.filter(move => move.line <= index)
  }
}
