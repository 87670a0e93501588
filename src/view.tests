import extra/tui { Frame }
import ./palette
import ./report { Report, sample }
import ./testing/jobs {
  check_job, check_program, check_tour, deepened_slot, heavy_report, island_setup, open_setup,
  round_the_island, run_of, shaved_wall, tiny_report,
}
import ./testing/plans { Plan }
import ./testing/screens {
  Choices, Screen, end, frame_after, left, right, shows_move, text_after, verdict_lines,
}
import ./testing/tours

const two_moves =
  "stock 40 30 10 / cutter 6 / max-pass 2 / start X0 Y0 Z5 / rapid X10 / cut Y8 / end"

test "the first screen has the verdict, the resolution and the moves" {
  text = text_after(check_job(two_moves), "")
  expect text.starts_with(" CLEAN: 2 moves checked  test.job")
  expect text.contains("Resolution 0.1 mm XY, 0.001 mm Z")
  expect text.contains("Before the first move: tool at X0 Y0 Z5")
  expect text.contains("6     cut   X10 Y8 Z5")
}

test "the arrows step forward and back" {
  expect text_after(check_job(two_moves), right + right)
    .contains("Move 2 of 2, line 6: tool at X10 Y8 Z5")
  expect text_after(check_job(two_moves), end + left).contains("▶5     rapid X10 Y0 Z5")
}

test "n goes to each problem, and says what's wrong" {
  (keys, entry, warning) = each(
    ("n", "▶22 C ", "CLAMP STRIKE  5 mm below the top of a clamp"),
    ("nn", "▶32 G ", "GOUGE  2 mm below the finished surface"),
    ("nnn", "▶54 R ", "RAPID IN METAL  goes through metal 1.5 mm deep"),
    ("pp", "▶57 H ", "HEAVY PASS  4.5 mm deep, over the limit of 2"),
  )
  text = text_after(Report.check(sample), keys)
  expect text.starts_with(" 5 PROBLEMS in 47 moves")
  expect text.contains(entry) and text.contains(warning)
}

const starts_in_a_clamp = "stock 60 40 10 / cutter 6 / max-pass 2 / clamp -5 -5 5 5 8 / start X0 Y0 Z5 / rapid Z20 / rapid X30 / end"

test "n and p show a problem that's at the very start of the job" {
  text = text_after(check_job(starts_in_a_clamp), each("n", "p", "nn", end + "n", end + "p"))
  expect text.starts_with(" 1 PROBLEM in 2 moves")
  expect text.contains("Move 1 of 2, line 6: tool at X0 Y0 Z5")
  expect text.contains("CLAMP STRIKE  3 mm below the top of a clamp")
}

test "in any job, n and p go round every problem and show its warnings" (
  seed: u64,
  is_halted: Bool,
  goes_back: Bool,
) {
  report =
    Report.check(Plan.new(seed).text().replace("end", if is_halted { "drill" } else { "end" }))
  run = run_of(report)
  last = run.job.moves.size - 1
  var round =
    List.filled_by(last + 1, move => move).filter(move => not run.findings[move].is_empty())

  // A halt is a stop of its own, unless the last move's problem is at that move's very end.
  is_shared = run.findings[last].first() is some(worst) and worst.moment >= 0.999_999_5
  if is_halted and not is_shared { round.push(last) }
  if goes_back { round.reverse() }

  var screen = Screen.new(report)
  for move in round + round.first_items(1) {
    text = screen.text(if goes_back { "p" } else { "n" })
    expect shows_move(text, run, move)
    expect text.contains("Nothing is checked from line") == is_halted
  }
}

test "a halt is on the screen wherever the tool is" {
  text = text_after(check_job(two_moves.replace("cut Y8", "cut Y8 F200")), each("", end, "n"))
  expect text.starts_with(" CHECK HALTED after 1 move ") and not text.contains("CLEAN")
  expect text.contains("Nothing is checked from line 6 on: cut Y8 F200")
  expect text.contains("Why: 'F200' doesn't begin with X, Y or Z")
  expect text.contains("HALTED: no more is checked")
}

test "a halt in the setup is shown by itself" {
  text = text_after(check_job("stock 40 30"), right + "n")
  expect text.starts_with(" CHECK HALTED after 0 moves")
  expect text.contains("Why: expected 'stock WIDTH LENGTH THICKNESS'")
}

test "a screen of any size can be drawn" (columns: u8, rows: u8) {
  _ = frame_after(check_job(two_moves), right, (Int(columns), Int(rows)))
}

test "x turns the section, which goes through the tool" {
  expect text_after(check_job(two_moves), end).contains("Section along X at Y8")
  expect text_after(check_job(two_moves), end + "x").contains("Section along Y at X10")
}

test "zooming and panning change the picture, and no verdict" {
  (plain, zoomed) =
    (text_after(Report.check(sample), "nn"), text_after(Report.check(sample), "+++ann+d-x"))
  expect plain.contains("Top view ×1 ") and zoomed.contains("Top view ×8 ")
  expect zoomed.contains("GOUGE") and verdict_lines(zoomed) == verdict_lines(plain)
  expect text_after(Report.check(sample), "nn+++w0") == plain
}

test "a step forward and a step back leave every cell as it was" {
  before = "+" + right.repeat(each(0, 13, 37))
  expect frame_after(Report.check(sample), before + right + left).runs()
    == frame_after(Report.check(sample), before).runs()
}

test "in any job and at any zoom, stepping back draws every cell as it was" (
  seed: u64,
  zoom: u8,
  turns_section: Bool,
) {
  plan = Plan.new(seed)
  var screen = Screen.new(Report.check(plan.text()), (60, 18))
  screen.press("+".repeat(zoom % 4) + if turns_section { "x" } else { "" })
  var seen = List<Frame>()
  for _ in plan.legs {
    seen.push(screen.frame())
    screen.press(right)
  }

  for earlier in reverse seen { expect screen.frame(left).runs() == earlier.runs() }
}

test "space plays and pauses, and playing stops at the end" {
  var screen = Screen.new(check_job(two_moves))
  expect screen.play(" ", 1).contains("line 5: tool at X6 Y0 Z5")
  expect screen.play(" ", 5).contains("line 5: tool at X6 Y0 Z5")
  ended = screen.play(" ", 10)
  expect ended.contains("line 6: tool at X10 Y8 Z5") and ended.contains("paused")

  // It starts again, and at twice the speed it's into the second move after one frame.
  again = screen.play("]][ ", 1)
  expect again.contains("playing, speed ×2") and again.contains("line 6: tool at X10 Y0.667 Z5")
  expect screen.play(left, 5).contains("line 5: tool at X10 Y0 Z5")
}

// Neither of this job's problems can be accepted.
test "no keys change the headline" (choices: Choices) {
  halting = two_moves.replace("end", "cut Z-3 / rapid X-90 / cut X-90 / ?")
  var screen = Screen.new(check_job(halting), (50, 14))
  for choice in choices {
    screen.press_choice(choice)
    text = screen.play("", 1)
    expect text.starts_with(" CHECK HALTED after 5 moves, with 2 problems")
  }
}

test "a reload keeps the place, unless the job is now too short" {
  var screen = Screen.new(check_job(two_moves))
  _ = screen.text(end)
  screen.reload(check_job(two_moves.replace("Y8", "Y9")))
  expect screen.text().contains("line 6: tool at X10 Y9 Z5")
  screen.reload(check_job(two_moves.replace("cut Y8", "")))
  expect screen.text().contains("Before the first move")
}

test "in any job, no keys bring back a verdict that's withdrawn" (
  seed: u64,
  is_halted: Bool,
  choices: Choices,
) {
  report =
    Report.check(Plan.new(seed).text().replace("end", if is_halted { "drill" } else { "end" }))
  var screen = Screen.new(report, (50, 14))
  screen.viewer.withdraw_verdict()
  for choice in choices { screen.press_choice(choice) }

  text = screen.play("", 1)
  expect not text.contains(wording.verdict_text(report, Set()))
  expect not text.contains(wording.verdict_text(report, screen.viewer.app.accepted))
}

test "? shows the help, and Escape closes it" {
  text = text_after(check_job(two_moves), "?")
  expect text.contains("read the file again") and text.contains("thinner than its resolution.")
  expect text.contains("k            accept this heavy pass (✓), or take that back")
  expect text_after(check_job(two_moves), "?\x1b") == text_after(check_job(two_moves), "")
}

test "a program's screen has the allowance, and its moves have their own file's lines" {
  text = text_after(check_program(island_setup, round_the_island), right.repeat(6))
  expect text.contains("up to 0.005 mm into a wall or floor is no gouge, 0.01 mm always is")
  expect text.contains("▶13     cw    X20 Y28 Z-2")
  expect text.contains("Move 6 of 13, line 13: tool at X20 Y28 Z-2")
  expect text_after(check_program(island_setup, round_the_island), right)
    .contains("line 5: tool at X0 Y0 Z20")
  expect not text_after(check_job(two_moves), "").contains("Allowance")
}

test "a step back from an arc's end shows the stock as it was before the arc" {
  report = check_program(island_setup, round_the_island)
  expect frame_after(report, right.repeat(6) + left).runs()
    == frame_after(report, right.repeat(5)).runs()
}

test "n lands at the problem on an arc" {
  text =
    text_after(check_program(island_setup, round_the_island.replace("G2 X20.", "G3 X20.")), "n")
  expect text.contains("▶13 G   ccw   X20 Y28 Z-2")
  expect text.contains("GOUGE  2 mm below the finished surface")

  // This is on the arc, at the middle chord of those that are in the island.
  expect text.contains("Move 6 of 13, line 13: tool at X22.175 Y22.934 Z-2")
}

test "in any program, n shows each warning with the cutter over its spot" (seed: u64) {
  bends = tours.tour(seed, plans.small_step)
  report = check_tour(Plan.new(seed), bends, seed)
  run = run_of(report)
  var screen = Screen.new(report)
  for move, found in run.findings {
    worst = found.first() else continue
    expect shows_move(screen.text("n"), run, move)
    tool = screen.viewer.app.at.tool(run)
    distance = F64(tool.x - worst.spot.x).hypot(F64(tool.y - worst.spot.y))
    expect distance < F64(run.job.setup.diameter) / 2.0 + 6.0
  }
}

test "a halt names its file on the screen, however long the path is" {
  expect text_after(check_program(island_setup, "G21 / G0 X10 / G55"), "")
    .contains("Nothing is checked from line 3 of part.nc on: G55\nWhy: 'G55' isn't a word")
  expect text_after(check_program(island_setup, "G21 / G0 X10"), "")
    .contains("The check halted in part.nc\nWhy: there's no M2 or M30")

  line = job.SourceLine { number: 7, text: "X1".repeat(5000) }
  far = Report.halted(Halt { reason: "it's long", line, file: "{"jobs/".repeat(14)}part.nc" })
  text = text_after(far, "")
  expect text.contains("line 7") and text.contains("part.nc") and text.contains("it's long")
}

test "k ticks a heavy pass off, and its details keep the depth and the place" {
  (before, after) =
    (text_after(check_job(shaved_wall), "nn"), text_after(check_job(shaved_wall), "nknk"))
  expect before.contains(" 10 H   cut   X13 Y13 Z-4") and before.contains("▶11 H   cut   X47")
  expect after.contains(" 10 ✓   cut   X13 Y13 Z-4") and after.contains("▶11 ✓   cut   X47")
  expect after.contains(" 12 G   cut") and after.contains("ACCEPTED  4 mm deep")
  expect verdict_lines(after)[1..] == verdict_lines(before.replace("HEAVY PASS", "ACCEPTED"))[1..]
}

test "a second k leaves every cell as it was, even when panned or playing" {
  (report, keys) = (check_job(shaved_wall), each("n", "nkn", "n++wd", "n "))
  expect frame_after(report, keys + "k").runs() != frame_after(report, keys).runs()
  expect frame_after(report, keys + "kk").runs() == frame_after(report, keys).runs()
}

test "k works from anywhere along the move, and leaves the tool there" {
  var screen = Screen.new(check_job(shaved_wall))
  _ = screen.play(right.repeat(5) + " ", each(1, 8, 16))
  _ = screen.text(each(" ", right))
  place = screen.viewer.app.at
  expect screen.text("k").contains("▶11 ✓ ") and screen.viewer.app.at == place
}

test "k does nothing before the first move, on a sound move or on one that also gouges" {
  report = check_job(shaved_wall.replace("Z-4.5", "Z-7"))
  both = text_after(report, right.repeat(7))
  expect both.contains("▶12 GH ") and both.contains("HEAVY PASS  3 mm deep")
  keys = right.repeat(each(0, 2, 7))
  expect frame_after(report, keys + "k").runs() == frame_after(report, keys).runs()
}

test "k does nothing on a clamp strike, a gouge or a rapid in metal" {
  keys = each("n", "nn", "nnn")
  expect frame_after(Report.check(sample), keys + "k").runs()
    == frame_after(Report.check(sample), keys).runs()
}

test "a heavy first move can be accepted only once it has begun" {
  report = check_job(shaved_wall.replace("cut Z-2", "cut Z-3"))
  expect frame_after(report, "k").runs() == frame_after(report, "").runs()
  expect text_after(report, each("n", right) + "k").contains("▶ 6 ✓ ")
}

fn headline_after(file: Str, keys: Str) -> tui.Run {
  frame_after(check_job(file), keys).runs()[0][0]
}

fn badged(text: Str, color: tui.Color) -> tui.Run {
  tui.Run { text: " {text} ", style: wording.badge(color) }
}

test "the headline counts the accepted moves apart from the problems" {
  expect headline_after(shaved_wall, "") == badged("3 PROBLEMS in 8 moves", :yellow)
  expect headline_after(shaved_wall, "nk") == badged("2 PROBLEMS in 8 moves, 1 accepted", :yellow)
  expect headline_after(shaved_wall, "nknk") == badged("1 PROBLEM in 8 moves, 2 accepted", :yellow)
  expect headline_after(shaved_wall.replace("Z-4.5", "Z-3"), "nknk")
    == badged("NO PROBLEMS LEFT in 8 moves, 2 accepted", :green)
}

test "n and p pass over an accepted move, until that's taken back" {
  report = check_job(shaved_wall)
  expect text_after(report, "nknk" + each("n", "p", "nn", "pp", "np")).contains("Move 7 of 8")
  expect text_after(report, "nknkk" + each("nn", "pp")).contains("Move 6 of 8")
}

test "with no problem left, n and p stay put" {
  (report, keys) = (check_job(shaved_wall.replace("Z-4.5", "Z-3")), "nknk" + each("", left, end))
  expect frame_after(report, keys + each("n", "p")).runs() == frame_after(report, keys).runs()
}

test "accepting every warning of a job that halted doesn't make it look clean" {
  file = shaved_wall.replace("Z-4.5", "Z-3").replace("end", each("drill", ""))
  expect headline_after(file, "nk")
    == badged("CHECK HALTED after 8 moves, with 1 problem, 1 accepted", :red)
  expect headline_after(file, "nknk") == badged("CHECK HALTED after 8 moves, 2 accepted", :red)
  expect text_after(check_job(file), "nknk" + each("n", "p")).contains("Move 8 of 8")
}

test "n and p still go to a halt that comes right after an accepted move" {
  text =
    text_after(check_job(shaved_wall.replace("cut Z-4.5", "drill")), "nknk" + left + each("n", "p"))
  expect text.contains("Move 6 of 6, line 11: tool at X47") and text.contains("ACCEPTED")
  expect text.contains("Nothing is checked from line 12 on: drill")
}

test "a move stays accepted under a new number and a new line" {
  var screen = after_edits(shaved_wall, "nknk", [
    shaved_wall.replace("Z-4.5", "Z-3").replace("cut Z-2", "rapid Z1 / cut Z-2"),
  ])
  text = screen.text()
  expect text.starts_with(" NO PROBLEMS LEFT in 9 moves, 2 accepted ")
  expect text.contains("11 ✓   cut   X13 Y13") and text.contains("12 ✓   cut   X47 Y13")
  expect screen.text(each("n", "p")) == text
}

test "a move whose path has changed is a problem again" {
  var screen =
    after_edits(shaved_wall, "nknk", [shaved_wall.replace("Y13 / cut X47", "Y13 / cut X46")])
  text = screen.text()
  expect text.starts_with(" 2 PROBLEMS in 8 moves, 1 accepted ")
  expect text.contains("10 ✓ ") and text.contains("11 H ")
}

test "a path that's now run the other way is a problem again" {
  var screen = after_edits(shaved_wall, "nknk", [
    shaved_wall.replace("cut Y13 / cut X47", "cut X47 / cut Y13 / cut X13"),
  ])
  expect screen.text().starts_with(" 3 PROBLEMS in 9 moves  ")
}

test "an acceptance is forgotten once its move has no warning" {
  eased = shaved_wall.replace("max-pass 2", "max-pass 4")
  var screen = after_edits(shaved_wall, "nknk", [eased])
  var restored = after_edits(shaved_wall, "nknk", [eased, shaved_wall])
  expect screen.text().starts_with(" 1 PROBLEM in 8 moves  ")
  expect restored.text().starts_with(" 3 PROBLEMS in 8 moves  ")
}

test "an acceptance never hides a gouge, a clamp strike or a rapid that an edit brings" {
  (was, now, entry) = each(
    ("finish 10 10 50", "finish 10 10 40", "11 GH "),
    ("start", "clamp 30 5 35 10 3 / start", "12 CH "),
    ("Y13 / cut X47", "Y13 / rapid X47", "11 R "),
  )
  var screen = after_edits(shaved_wall, "nknk", [shaved_wall.replace(was, now)])
  expect screen.text().contains(entry) and screen.viewer.app.accepted.keys() == [4]
}

test "a second run along an accepted path has no warning, and isn't counted" {
  var screen =
    after_edits(shaved_wall, "nknk", [shaved_wall.replace("cut Z-4.5", "cut X13 / cut X47")])
  text = screen.text()
  expect text.starts_with(" NO PROBLEMS LEFT in 9 moves, 2 accepted ") and text.count("✓") == 2
}

test "a halt keeps only the acceptances that come before it" {
  (line, headline) = each(
    ("cut Z-4.5", " 1 PROBLEM in 8 moves, 2 accepted "),
    ("cut X47 / cut Z-4.5", " 2 PROBLEMS in 8 moves, 1 accepted "),
    ("cutter 6", " 3 PROBLEMS in 8 moves  "),
  )
  var screen = after_edits(shaved_wall, "nknk", [shaved_wall.replace(line, "drill"), shaved_wall])
  expect screen.text().starts_with(headline)
}

// This is high enough for the whole of each job's move list.
const tall = (80, 40)

// Presses `keys` in a job, and then reads each of `edits` in turn.
fn after_edits(job: Str, keys: Str, edits: [Text]) -> Screen {
  var screen = Screen.new(check_job(job), tall)
  _ = screen.text(keys)
  for edited in edits { screen.reload(check_job(edited)) }
  screen
}

test "a pass that has lost its roughing is a problem again, and can be accepted afresh" {
  var screen = after_edits(deepened_slot, "nk", [deepened_slot.replace("cut Z-2", "cut Z0")])
  text = screen.text()
  expect text.starts_with(" 1 PROBLEM in 6 moves  ")
  expect text.contains("11 H ") and text.contains("HEAVY PASS  4.5 mm deep")
  expect screen.text("nk").starts_with(" NO PROBLEMS LEFT in 6 moves, 1 accepted ")
}

test "another cutter or stock forgets every acceptance, and another limit doesn't" {
  (was, now, headline) = each(
    ("cutter 6", "cutter 5", " 1 PROBLEM in 6 moves  "),
    ("stock 60 40 10", "stock 60 40 12", " 1 PROBLEM in 6 moves  "),
    ("stock 60 40 10", "stock 59 40 10", " 1 PROBLEM in 6 moves  "),
    ("max-pass 2", "max-pass 2.2", " NO PROBLEMS LEFT in 6 moves, 1 accepted "),
  )
  var screen = after_edits(deepened_slot, "nk", [deepened_slot.replace(was, now)])
  expect screen.text().starts_with(headline)
}

test "a lighter pass stays accepted, and is what the next edit is compared with" {
  heavier = deepened_slot.replace("cut Z-2", each("cut Z-1.5", "cut Z-1.999"))
  var eased = after_edits(heavier, "nk", [deepened_slot])
  text = eased.text()
  expect text.starts_with(" NO PROBLEMS LEFT in 6 moves, 1 accepted ")
  expect text.contains("ACCEPTED  2.5 mm deep")
  var restored = after_edits(heavier, "nk", [deepened_slot, heavier])
  expect restored.text().starts_with(" 1 PROBLEM in 6 moves  ")
}

test "a shave that becomes a slot is a problem again, though it's no deeper" {
  shave = shaved_wall.replace("Z-4.5", "Z-3")
  (lines, headline, fifth, sixth) = each(
    ("cut Z-2 / cut X13", " 2 PROBLEMS in 8 moves  ", "10 H ", "11 H "),
    ("cut Z-2 / cut X40", " 1 PROBLEM in 8 moves, 1 accepted ", "10 ✓ ", "11 H "),
    ("rapid Z1 / cut Z-2 / cut X47", " NO PROBLEMS LEFT in 9 moves, 2 accepted ", "11 ✓ ", "12 ✓ "),
  )
  var screen = after_edits(shave, "nknk", [shave.replace("cut Z-2 / cut X47", lines)])
  text = screen.text()
  expect text.starts_with(headline) and text.contains(fifth) and text.contains(sixth)
  expect text.contains("  4 mm deep")
}

const bore = "G21 / G0 X32 Y20 / G1 Z-2 / G3 I-2 / G1 Z-4 / G3 I-2 / G1 X32.2 / G3 I-2.2 / M30"

test "an arc stays accepted however it's written, but not with another direction or center" {
  both = " NO PROBLEMS LEFT in 7 moves, 2 accepted "
  one = " 1 PROBLEM in 7 moves, 1 accepted "
  var screen = Screen.new(check_program(open_setup, bore), tall)
  text = screen.text("nknk")
  expect text.starts_with(both) and text.contains("ACCEPTED  4 mm deep")
  (line, headline) = each(
    ("G3 I-2.2 F200", both),
    ("G91 G03 X0 I-2.20 J0", both),
    ("G2 I-2.2", one),
    ("G3 I-2.2001", one),
  )
  screen.reload(check_program(open_setup, bore.replace("G3 I-2.2", line)))
  expect screen.text().starts_with(headline)
}

test "an arc that now takes more from one side is a problem again" {
  roughed = bore.replace("G1 X32.2", "G1 Z-1 / X32.2 / G3 X27.8 I-2.2 / G1 X32 / Z-4 / X32.2")
  (first, second, count) = each((roughed, bore, 0), (bore, roughed, 1))
  var screen = Screen.new(check_program(open_setup, first), tall)
  expect screen.text("pk").contains("✓   ccw   X32.2 Y20 Z-4")
  screen.reload(check_program(open_setup, second))
  expect screen.viewer.app.accepted.size == count
}

test "in any job, k ticks just a lone heavy pass, and a second k draws every cell as it was" (
  seed: u64,
  is_gcode: Bool,
  zoom: u8,
) {
  report = heavy_report(seed, is_gcode)
  run = run_of(report)
  var screen = Screen.new(report, (60, 18))
  screen.press("+".repeat(zoom % 4))
  for found in run.findings {
    before = screen.frame(right + "w")
    is_ticked = screen.text("k").contains("ACCEPTED")
    expect is_ticked == (found.map(finding => finding.hazard) == [:heavy_pass])
    expect screen.frame("k").runs() == before.runs()
    screen.press("k")
  }
}

test "in any job, n shows all the other warnings after k on every move, and r changes nothing" (
  seed: u64,
  is_gcode: Bool,
) {
  report = heavy_report(seed, is_gcode)
  run = run_of(report)
  var screen = Screen.new(report)
  screen.press((right + "k").repeat(run.findings.size) + left.repeat(run.findings.size))
  for move, found in run.findings {
    if found.all(finding => finding.hazard is :heavy_pass) { continue }
    expect shows_move(screen.text("n"), run, move)
  }

  before = screen.frame()
  screen.reload(report)
  expect screen.frame().runs() == before.runs()
}

// The top view's rows, and the section's.
fn pictures(frame: Frame) -> List<Text> {
  rows = frame.text().lines().filter_map(line => if line.contains("│") { "{line}" } else { none })
  split = rows.find_where(row => row.contains("Section")) else panic("there's a section")
  rows[..split].map(row => "{row.cut_text("││").0}") + rows[split..]
}

test "accepting moves leaves the stock as it's drawn after every move" {
  (report, steps) = (check_job(shaved_wall), end + left.repeat(each(0..=8)))
  expect pictures(frame_after(report, "nknk" + steps)) == pictures(frame_after(report, steps))
}

// Counts the cells of both pictures that have some of the gouge's color. The legend has one.
fn red_cells(frame: Frame) -> Int {
  red = palette.gouge.rgb.color()
  cells = frame.runs().flat_map(row => row.filter(run => {
    run.style.background == red or (run.style.color == red and not run.style.bold)
  }))

  cells.sum(run => run.text.char_count())
}

const face_setup =
  "stock 60 40 10 / cutter 25.4 / max-pass 2 / finish 0 0 60 40 1.587 / start X0 Y0 Z20 / end"

const face = "G20 / G0 X-1 Y.4 / G1 Z-.0625 / X3.5 / Y1.2 / X-1 / G0 Z1 / M2"

test "a floor that's within the allowance is drawn as ordinary metal" {
  report = check_program(face_setup.replace("1.587", each("1.587", "1.583")), face)
  frame = frame_after(report, each(end, end + left.repeat(3) + "++++++++"))
  expect frame.text().starts_with(" CLEAN") and red_cells(frame) == 1
}

test "a floor that's beyond the allowance is red, and a typed one has no allowance" {
  frame = frame_after(check_program(face_setup.replace("1.587", "1.577"), face), end)
  expect frame.text().starts_with(" 2 PROBLEMS") and red_cells(frame) > 500

  typed = face_setup.replace("end", "rapid X-20 Y10 / cut Z-1.588 / cut X80 / end")
  slot = frame_after(check_job(typed), end)
  expect slot.text().contains("Move 3 of 3") and slot.text().contains("GOUGE  0.001 mm below")
  expect red_cells(slot) > 250
}

test "a gouge in a floor that's within the allowance is all that's red" {
  dented = face.replace("M2", "X1.2 Y.8 / G1 Z-.07 / G0 Z1 / M2")
  report = check_program(face_setup, dented)
  text = text_after(report, "n")
  expect text.contains("Move 8 of 9") and text.contains("GOUGE  0.191 mm below")

  // With this floor, the facing stays above it.
  alone = red_cells(frame_after(check_program(face_setup.replace("1.587", "1.588"), dented), end))
  expect red_cells(frame_after(report, end)) == alone and alone > 50
}

// Cuts along a wall at Y10, and looks at that as closely as can be.
fn wall_frame(y: Str, z: Str) -> Frame {
  setup = "stock 20 20 10 / cutter 0.1 / max-pass 3 / finish 0 10 20 20 2 / start X0 Y0 Z5 / end"
  frame_after(check_program(setup, "G21 / G0 X9 Y{y} / G1 Z{z} / X10 / M2"), end + "x++++++++ssss")
}

test "a wall that's within the allowance is drawn as ordinary metal, however close the view" {
  expect red_cells(wall_frame(each("10.049", "10.0475", "10.045"), "-2")) == 1
  expect red_cells(wall_frame("10.04", "-2")) > 20
}

test "in any job and at any zoom, nothing is red until a move has gouged" (
  seed: u64,
  is_gcode: Bool,
  zoom: u8,
) {
  report = tiny_report(seed, is_gcode)
  run = run_of(report)
  var screen = Screen.new(report)
  screen.press("+".repeat(zoom % 3) + if zoom % 2 == 0 { "x" } else { "" })
  for found in run.findings {
    if found.any(finding => finding.hazard is :gouge) { break }
    expect red_cells(screen.frame(right)) == 1
  }
}

test "a ramp that just clears an edge isn't red anywhere along the way" {
  setup = "stock 0.2 0.1 0.1 / cutter 0.05 / max-pass 1 / finish 0.1 0 0.2 0.1 0.05"
  ramp = "start X0.035 Y0.05 Z0.003 / cut X0.185 Z-0.002 / end"
  var screen = Screen.new(check_job("{setup} / {ramp}"), (120, 24))
  while screen.viewer.app.at.progress < playhead.complete {
    screen.viewer.add(:time_passed(100us))
    frame = screen.frame()
    expect frame.text().starts_with(" CLEAN") and red_cells(frame) == 1
  }
}

test "in any job, presses that pile up lead where they would one at a time, and draw nothing on the way" (
  seed: u64,
  is_gcode: Bool,
  choices: Choices,
) {
  report = heavy_report(seed, is_gcode)
  var piled = Screen.new(report, (60, 18))
  var paced = Screen.new(report, (60, 18))
  first = piled.frame()
  for choice in choices {
    (_, command) = bindings[choice % bindings.size]
    if command is :play_or_pause { continue }
    piled.press_choice(choice)
    expect piled.frame_at_once().runs() == first.runs()
    paced.press_choice(choice)
    _ = paced.frame()
  }

  expect piled.frame().runs() == paced.frame().runs()
}

test "a picture that's kept is drawn afresh after a resize or a reload" {
  var screen = Screen.new(check_job(deepened_slot))
  _ = screen.text(end)
  screen.session.resize((100, 30))
  expect screen.frame().runs() == frame_after(check_job(deepened_slot), end, (100, 30)).runs()
  edited = check_job(deepened_slot.replace("Y20", "Y10"))
  screen.reload(edited)
  expect screen.frame().runs() == frame_after(edited, end, (100, 30)).runs()
}

test "a k that's still waiting at a reload doesn't accept the heavier pass that it brings" {
  var screen = Screen.new(check_job(deepened_slot))
  screen.press("nk")
  _ = screen.frame_at_once()
  screen.reload(check_job(deepened_slot.replace("cut Z-2", "cut Z0")))
  expect screen.text().starts_with(" 1 PROBLEM in 6 moves  ")
}

test "a pause that's still waiting at the next frame stops the tool where it was" {
  var screen = Screen.new(check_job(two_moves))
  _ = screen.play(" ", 1)
  screen.session.advance(frame_time - lull / 2)
  screen.press(" ")
  _ = screen.frame_at_once()
  screen.session.advance(lull / 2)
  text = screen.frame_at_once().text()
  expect text.contains("paused") and text.contains("tool at X6 Y0 Z5")
}

test "playing goes on while a key is held" {
  var screen = Screen.new(check_job(two_moves))
  _ = screen.text(" ")
  for _ in 0..frame_time.ms() {
    screen.press("[")
    _ = screen.frame_at_once()
    screen.session.advance(1ms)
  }

  expect screen.frame_at_once().text().contains("line 5: tool at X6 Y0 Z5")
}
