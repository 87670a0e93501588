import ./job_file
import ./program
import ./report { Report }
import ./testing/jobs { check_job, contents, job_of, run_of }

// Two cuts of a second each, with a move that goes nowhere between them.
const in_the_air =
  "stock 10 10 10 / cutter 6 / max-pass 2 / start X0 Y0 Z5 / cut X50 / cut X50 / cut Y50 / end"

test "stepping stops at both ends" {
  run = run_of(check_job(in_the_air))
  expect beginning.back() == beginning and ending(run).forward(run) == ending(run)
  expect beginning.forward(run).forward(run).forward(run) == ending(run)
}

test "from inside a move, a step goes to one of its ends" {
  run = run_of(check_job(in_the_air))
  inside = Playhead { move: 2, progress: 5 }
  expect inside.forward(run).tool(run) == run.job.moves[2].to
  expect inside.back().tool(run) == run.job.moves[2].from
}

test "playing carries on from one move into the next, and stops at the end" {
  run = run_of(check_job(in_the_air))
  expect beginning.played(run, 500ms).tool(run) == Position { x: 25 * mm, y: 0, z: 5 * mm }
  expect beginning.played(run, 1250ms) == Playhead { move: 2, progress: complete / 4 }
  expect beginning.played(run, 1h) == ending(run)
}

test "the jumps visit each problem in turn, and go round" {
  run = run_of(Report.check(report.sample))
  stops = problem_stops(run, Set(), has_halted: false)
  var at = beginning
  for line in [22, 32, 54, 57, 67, 22] {
    at = at.next_of(stops)
    expect run.job.moves[at.move].line == line
  }

  for line in [67, 57] {
    at = at.previous_of(stops)
    expect run.job.moves[at.move].line == line
  }
}

test "with no problems, a jump goes to the halt or else stays put" {
  run = run_of(check_job(in_the_air))
  expect beginning.next_of(problem_stops(run, Set(), has_halted: true)) == ending(run)
  expect beginning.next_of(problem_stops(run, Set(), has_halted: false)) == beginning
}

test "an arc is played along its curve, and takes as long as its length" {
  setup =
    job_file.read_setup(contents("stock 10 10 10 / cutter 6 / max-pass 2 / start X0 Y0 Z5 / end"))
  circle = job_of(program.read(setup, "G21 G2 I7.957747 M2")).moves[0]
  expect seconds_for(circle).is_near(1.0, 0.000_001)
  expect Sweep.of(circle, setup).up_to(complete / 4).end()
    == Position { x: 7958, y: 7958, z: 5 * mm }
}
