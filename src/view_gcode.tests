// What the screen shows of a G-code program.
import ./reading { Halt, SourceLine }
import ./report { Report }
import ./testing/jobs {
  check_job, check_program, check_tour, island_setup, round_the_island, run_of, two_moves,
}
import ./testing/plans { Plan }
import ./testing/screens { Screen, frame_after, left, right, shows_move, text_after }
import ./testing/tours

test "a program's screen has the allowance, and its moves have their own file's lines" {
  text = text_after(check_program(island_setup, round_the_island), right.repeat(6))
  expect text.contains("up to 0.005 mm into a wall or floor is no gouge, 0.01 mm always is")
  expect text.contains("▶13     cw    X20 Y28 Z-2")
  expect text.contains("Move 6 of 13, line 13: tool at X20 Y28 Z-2")
  expect text_after(check_program(island_setup, round_the_island), right)
    .contains("line 5: tool at X0 Y0 Z20")
  expect not text_after(check_job(two_moves), "").contains("Allowance")
}

test "a step back from an arc's end shows the stock as it was before the arc" {
  report = check_program(island_setup, round_the_island)
  expect frame_after(report, right.repeat(6) + left).runs()
    == frame_after(report, right.repeat(5)).runs()
}

test "n lands at the problem on an arc" {
  text =
    text_after(check_program(island_setup, round_the_island.replace("G2 X20.", "G3 X20.")), "n")
  expect text.contains("▶13 G   ccw   X20 Y28 Z-2")
  expect text.contains("GOUGE  2 mm below the finished surface")

  // This is on the arc, at the middle chord of those that are in the island.
  expect text.contains("Move 6 of 13, line 13: tool at X22.175 Y22.934 Z-2")
}

test "in any program, n shows each warning with the cutter over its spot" (seed: u64) {
  bends = tours.tour(seed, plans.small_step)
  report = check_tour(Plan.new(seed), bends, seed)
  run = run_of(report)
  var screen = Screen.new(report)
  for move, found in run.findings {
    worst = found.first() else continue
    expect shows_move(screen.text("n"), run, move)
    tool = screen.viewer.app.at.tool(run)
    distance = F64(tool.x - worst.spot.x).hypot(F64(tool.y - worst.spot.y))
    expect distance < F64(run.job.setup.diameter) / 2.0 + 6.0
  }
}

test "a halt names its file on the screen, however long the path is" {
  expect text_after(check_program(island_setup, "G21 / G0 X10 / G55"), "")
    .contains("Nothing is checked from line 3 of part.nc on: G55\nWhy: 'G55' isn't a word")
  expect text_after(check_program(island_setup, "G21 / G0 X10"), "")
    .contains("The check halted in part.nc\nWhy: there's no M2 or M30")

  line = SourceLine { number: 7, text: "X1".repeat(5000) }
  far = Report.halted(Halt { reason: "it's long", line, file: "{"jobs/".repeat(14)}part.nc" })
  text = text_after(far, "")
  expect text.contains("line 7") and text.contains("part.nc") and text.contains("it's long")
}
