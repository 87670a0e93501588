// What the screen shows when heavy passes are accepted with k.
import extra/tui { Frame }
import ./report { Report, sample }
import ./testing/jobs { check_job, heavy_report, run_of, shaved_wall }
import ./testing/screens {
  Screen, end, frame_after, left, right, shows_move, text_after, verdict_lines,
}
import ./wording

fn headline_after(file: Str, keys: Str) -> tui.Run {
  frame_after(check_job(file), keys).runs()[0][0]
}

fn badged(text: Str, color: tui.Color) -> tui.Run {
  tui.Run { text: " {text} ", style: wording.badge(color) }
}

// The top view's rows, and the section's.
fn pictures(frame: Frame) -> List<Text> {
  rows = frame.text().lines().filter_map(line => if line.contains("│") { "{line}" } else { none })
  split = rows.find_where(row => row.contains("Section")) else panic("there's a section")
  rows[..split].map(row => "{row.cut_text("││").0}") + rows[split..]
}

test "k ticks a heavy pass off, and its details keep the depth and the place" {
  (before, after) =
    (text_after(check_job(shaved_wall), "nn"), text_after(check_job(shaved_wall), "nknk"))
  expect before.contains(" 10 H   cut   X13 Y13 Z-4") and before.contains("▶11 H   cut   X47")
  expect after.contains(" 10 ✓   cut   X13 Y13 Z-4") and after.contains("▶11 ✓   cut   X47")
  expect after.contains(" 12 G   cut") and after.contains("ACCEPTED  4 mm deep")
  expect verdict_lines(after)[1..] == verdict_lines(before.replace("HEAVY PASS", "ACCEPTED"))[1..]
}

test "a second k leaves every cell as it was, even when panned or playing" {
  (report, keys) = (check_job(shaved_wall), each("n", "nkn", "n++wd", "n "))
  expect frame_after(report, keys + "k").runs() != frame_after(report, keys).runs()
  expect frame_after(report, keys + "kk").runs() == frame_after(report, keys).runs()
}

test "k works from anywhere along the move, and leaves the tool there" {
  var screen = Screen.new(check_job(shaved_wall))
  _ = screen.play(right.repeat(5) + " ", each(1, 8, 16))
  _ = screen.text(each(" ", right))
  place = screen.viewer.app.at
  expect screen.text("k").contains("▶11 ✓ ") and screen.viewer.app.at == place
}

test "k does nothing before the first move, on a sound move or on one that also gouges" {
  report = check_job(shaved_wall.replace("Z-4.5", "Z-7"))
  both = text_after(report, right.repeat(7))
  expect both.contains("▶12 GH ") and both.contains("HEAVY PASS  3 mm deep")
  keys = right.repeat(each(0, 2, 7))
  expect frame_after(report, keys + "k").runs() == frame_after(report, keys).runs()
}

test "k does nothing on a clamp strike, a gouge or a rapid in metal" {
  keys = each("n", "nn", "nnn")
  expect frame_after(Report.check(sample), keys + "k").runs()
    == frame_after(Report.check(sample), keys).runs()
}

test "a heavy first move can be accepted only once it has begun" {
  report = check_job(shaved_wall.replace("cut Z-2", "cut Z-3"))
  expect frame_after(report, "k").runs() == frame_after(report, "").runs()
  expect text_after(report, each("n", right) + "k").contains("▶ 6 ✓ ")
}

test "the headline counts the accepted moves apart from the problems" {
  expect headline_after(shaved_wall, "") == badged("3 PROBLEMS in 8 moves", :yellow)
  expect headline_after(shaved_wall, "nk") == badged("2 PROBLEMS in 8 moves, 1 accepted", :yellow)
  expect headline_after(shaved_wall, "nknk") == badged("1 PROBLEM in 8 moves, 2 accepted", :yellow)
  expect headline_after(shaved_wall.replace("Z-4.5", "Z-3"), "nknk")
    == badged("NO PROBLEMS LEFT in 8 moves, 2 accepted", :green)
}

test "n and p pass over an accepted move, until that's taken back" {
  report = check_job(shaved_wall)
  expect text_after(report, "nknk" + each("n", "p", "nn", "pp", "np")).contains("Move 7 of 8")
  expect text_after(report, "nknkk" + each("nn", "pp")).contains("Move 6 of 8")
}

test "with no problem left, n and p stay put" {
  (report, keys) = (check_job(shaved_wall.replace("Z-4.5", "Z-3")), "nknk" + each("", left, end))
  expect frame_after(report, keys + each("n", "p")).runs() == frame_after(report, keys).runs()
}

test "accepting every warning of a job that halted doesn't make it look clean" {
  file = shaved_wall.replace("Z-4.5", "Z-3").replace("end", each("drill", ""))
  expect headline_after(file, "nk")
    == badged("CHECK HALTED after 8 moves, with 1 problem, 1 accepted", :red)
  expect headline_after(file, "nknk") == badged("CHECK HALTED after 8 moves, 2 accepted", :red)
  expect text_after(check_job(file), "nknk" + each("n", "p")).contains("Move 8 of 8")
}

test "n and p still go to a halt that comes right after an accepted move" {
  text =
    text_after(check_job(shaved_wall.replace("cut Z-4.5", "drill")), "nknk" + left + each("n", "p"))
  expect text.contains("Move 6 of 6, line 11: tool at X47") and text.contains("ACCEPTED")
  expect text.contains("Nothing is checked from line 12 on: drill")
}

test "accepting moves leaves the stock as it's drawn after every move" {
  (report, steps) = (check_job(shaved_wall), end + left.repeat(each(0..=8)))
  expect pictures(frame_after(report, "nknk" + steps)) == pictures(frame_after(report, steps))
}

test "in any job, k ticks just a lone heavy pass, and a second k draws every cell as it was" (
  seed: u64,
  is_gcode: Bool,
  zoom: u8,
) {
  report = heavy_report(seed, is_gcode)
  run = run_of(report)
  var screen = Screen.new(report, (60, 18))
  screen.press("+".repeat(zoom % 4))
  for found in run.findings {
    before = screen.frame(right + "w")
    is_ticked = screen.text("k").contains("ACCEPTED")
    expect is_ticked == (found.map(finding => finding.hazard) == [:heavy_pass])
    expect screen.frame("k").runs() == before.runs()
    screen.press("k")
  }
}

test "in any job, n shows all the other warnings after k on every move, and r changes nothing" (
  seed: u64,
  is_gcode: Bool,
) {
  report = heavy_report(seed, is_gcode)
  run = run_of(report)
  var screen = Screen.new(report)
  screen.press((right + "k").repeat(run.findings.size) + left.repeat(run.findings.size))
  for move, found in run.findings {
    if found.all(finding => finding.hazard is :heavy_pass) { continue }
    expect shows_move(screen.text("n"), run, move)
  }

  before = screen.frame()
  screen.reload(report)
  expect screen.frame().runs() == before.runs()
}
