// What the screen shows after an edit and r, and which moves stay accepted.
import ./report { Report }
import ./testing/jobs {
  check_job, check_program, deepened_slot, open_job, open_setup, shaved_wall, two_moves,
}
import ./testing/plans { Plan }
import ./testing/screens { Choices, Screen, end }
import ./wording

const bore = "G21 / G0 X32 Y20 / G1 Z-2 / G3 I-2 / G1 Z-4 / G3 I-2 / G1 X32.2 / G3 I-2.2 / M30"

// This is high enough for the whole of each job's move list.
const tall = (80, 40)

// Presses `keys` in a job, and then reads each of `edits` in turn.
fn after_edits(job: Str, keys: Str, edits: [Text]) -> Screen {
  var screen = Screen.new(check_job(job), tall)
  _ = screen.text(keys)
  for edited in edits { screen.reload(check_job(edited)) }
  screen
}

test "a reload keeps the place, unless the job is now too short" {
  var screen = Screen.new(check_job(two_moves))
  _ = screen.text(end)
  screen.reload(check_job(two_moves.replace("Y8", "Y9")))
  expect screen.text().contains("line 6: tool at X10 Y9 Z5")
  screen.reload(check_job(two_moves.replace("cut Y8", "")))
  expect screen.text().contains("Before the first move")
}

test "in any job, no keys bring back a verdict that's withdrawn" (
  seed: u64,
  is_halted: Bool,
  choices: Choices,
) {
  report =
    Report.check(Plan.new(seed).text().replace("end", if is_halted { "drill" } else { "end" }))
  var screen = Screen.new(report, (50, 14))
  screen.viewer.withdraw_verdict()
  for choice in choices { screen.press_choice(choice) }

  text = screen.play("", 1)
  expect not text.contains(wording.verdict_text(report, Set()))
  expect not text.contains(wording.verdict_text(report, screen.viewer.app.accepted))
}

test "a move stays accepted under a new number and a new line" {
  var screen = after_edits(shaved_wall, "nknk", [
    shaved_wall.replace("Z-4.5", "Z-3").replace("cut Z-2", "rapid Z1 / cut Z-2"),
  ])
  text = screen.text()
  expect text.starts_with(" NO PROBLEMS LEFT in 9 moves, 2 accepted ")
  expect text.contains("11 ✓   cut   X13 Y13") and text.contains("12 ✓   cut   X47 Y13")
  expect screen.text(each("n", "p")) == text
}

test "a move whose path has changed is a problem again" {
  var screen =
    after_edits(shaved_wall, "nknk", [shaved_wall.replace("Y13 / cut X47", "Y13 / cut X46")])
  text = screen.text()
  expect text.starts_with(" 2 PROBLEMS in 8 moves, 1 accepted ")
  expect text.contains("10 ✓ ") and text.contains("11 H ")
}

test "a path that's now run the other way is a problem again" {
  var screen = after_edits(shaved_wall, "nknk", [
    shaved_wall.replace("cut Y13 / cut X47", "cut X47 / cut Y13 / cut X13"),
  ])
  expect screen.text().starts_with(" 3 PROBLEMS in 9 moves  ")
}

test "an acceptance is forgotten once its move has no warning" {
  eased = shaved_wall.replace("max-pass 2", "max-pass 4")
  var screen = after_edits(shaved_wall, "nknk", [eased])
  var restored = after_edits(shaved_wall, "nknk", [eased, shaved_wall])
  expect screen.text().starts_with(" 1 PROBLEM in 8 moves  ")
  expect restored.text().starts_with(" 3 PROBLEMS in 8 moves  ")
}

test "an acceptance never hides a gouge, a clamp strike or a rapid that an edit brings" {
  (was, now, entry) = each(
    ("finish 10 10 50", "finish 10 10 40", "11 GH "),
    ("start", "clamp 30 5 35 10 3 / start", "12 CH "),
    ("Y13 / cut X47", "Y13 / rapid X47", "11 R "),
  )
  var screen = after_edits(shaved_wall, "nknk", [shaved_wall.replace(was, now)])
  expect screen.text().contains(entry) and screen.viewer.app.accepted.keys() == [4]
}

test "a second run along an accepted path has no warning, and isn't counted" {
  var screen =
    after_edits(shaved_wall, "nknk", [shaved_wall.replace("cut Z-4.5", "cut X13 / cut X47")])
  text = screen.text()
  expect text.starts_with(" NO PROBLEMS LEFT in 9 moves, 2 accepted ") and text.count("✓") == 2
}

test "a halt keeps only the acceptances that come before it" {
  (line, headline) = each(
    ("cut Z-4.5", " 1 PROBLEM in 8 moves, 2 accepted "),
    ("cut X47 / cut Z-4.5", " 2 PROBLEMS in 8 moves, 1 accepted "),
    ("cutter 6", " 3 PROBLEMS in 8 moves  "),
  )
  var screen = after_edits(shaved_wall, "nknk", [shaved_wall.replace(line, "drill"), shaved_wall])
  expect screen.text().starts_with(headline)
}

test "a pass that has lost its roughing is a problem again, and can be accepted afresh" {
  var screen = after_edits(deepened_slot, "nk", [deepened_slot.replace("cut Z-2", "cut Z0")])
  text = screen.text()
  expect text.starts_with(" 1 PROBLEM in 6 moves  ")
  expect text.contains("11 H ") and text.contains("HEAVY PASS  4.5 mm deep")
  expect screen.text("nk").starts_with(" NO PROBLEMS LEFT in 6 moves, 1 accepted ")
}

test "another cutter or stock forgets every acceptance, and another limit doesn't" {
  (was, now, headline) = each(
    ("cutter 6", "cutter 5", " 1 PROBLEM in 6 moves  "),
    ("stock 60 40 10", "stock 60 40 12", " 1 PROBLEM in 6 moves  "),
    ("stock 60 40 10", "stock 59 40 10", " 1 PROBLEM in 6 moves  "),
    ("max-pass 2", "max-pass 2.2", " NO PROBLEMS LEFT in 6 moves, 1 accepted "),
  )
  var screen = after_edits(deepened_slot, "nk", [deepened_slot.replace(was, now)])
  expect screen.text().starts_with(headline)
}

test "a lighter pass stays accepted, and is what the next edit is compared with" {
  heavier = deepened_slot.replace("cut Z-2", each("cut Z-1.5", "cut Z-1.999"))
  var eased = after_edits(heavier, "nk", [deepened_slot])
  text = eased.text()
  expect text.starts_with(" NO PROBLEMS LEFT in 6 moves, 1 accepted ")
  expect text.contains("ACCEPTED  2.5 mm deep")
  var restored = after_edits(heavier, "nk", [deepened_slot, heavier])
  expect restored.text().starts_with(" 1 PROBLEM in 6 moves  ")
}

test "a shave that becomes a slot is a problem again, though it's no deeper" {
  shave = shaved_wall.replace("Z-4.5", "Z-3")
  (lines, headline, fifth, sixth) = each(
    ("cut Z-2 / cut X13", " 2 PROBLEMS in 8 moves  ", "10 H ", "11 H "),
    ("cut Z-2 / cut X40", " 1 PROBLEM in 8 moves, 1 accepted ", "10 ✓ ", "11 H "),
    ("rapid Z1 / cut Z-2 / cut X47", " NO PROBLEMS LEFT in 9 moves, 2 accepted ", "11 ✓ ", "12 ✓ "),
  )
  var screen = after_edits(shave, "nknk", [shave.replace("cut Z-2 / cut X47", lines)])
  text = screen.text()
  expect text.starts_with(headline) and text.contains(fifth) and text.contains(sixth)
  expect text.contains("  4 mm deep")
}

test "an arc stays accepted however it's written, but not with another direction or center" {
  both = " NO PROBLEMS LEFT in 7 moves, 2 accepted "
  one = " 1 PROBLEM in 7 moves, 1 accepted "
  var screen = Screen.new(check_program(open_setup, bore), tall)
  text = screen.text("nknk")
  expect text.starts_with(both) and text.contains("ACCEPTED  4 mm deep")
  (line, headline) = each(
    ("G3 I-2.2 F200", both),
    ("G91 G03 X0 I-2.20 J0", both),
    ("G2 I-2.2", one),
    ("G3 I-2.2001", one),
  )
  screen.reload(check_program(open_setup, bore.replace("G3 I-2.2", line)))
  expect screen.text().starts_with(headline)
}

test "an arc that now takes more from one side is a problem again" {
  roughed = bore.replace("G1 X32.2", "G1 Z-1 / X32.2 / G3 X27.8 I-2.2 / G1 X32 / Z-4 / X32.2")
  (first, second, count) = each((roughed, bore, 0), (bore, roughed, 1))
  var screen = Screen.new(check_program(open_setup, first), tall)
  expect screen.text("pk").contains("✓   ccw   X32.2 Y20 Z-4")
  screen.reload(check_program(open_setup, second))
  expect screen.viewer.app.accepted.size == count
}

test "a slot stays accepted when the slots change places, unless it now takes their crossing" {
  front = "rapid X-5 Y10 / rapid Z-3 / cut X65 / rapid Z20"
  (other, headline, third) = each(
    (front.replace("Y10", "Y30"), " NO PROBLEMS LEFT in 8 moves, 2 accepted ", " 8 ✓ "),
    (
      "rapid X30 Y-5 / rapid Z-3 / cut Y45 / rapid Z20",
      " 1 PROBLEM in 8 moves, 1 accepted ",
      " 8 H ",
    ),
  )
  var screen = after_edits(open_job("{front} / {other}"), "nknk", [open_job("{other} / {front}")])
  text = screen.text()
  expect text.starts_with(headline) and text.contains(third) and text.contains("12 ✓ ")
}

test "a pass stays accepted in other units, but not if it's moved by a millionth" {
  inches = "G20 / G0 X-.2001 Y.3001 / Z-.1251 / G1 X2.6001 Y1.1001 / M2"
  metric = "G21 / G0 X-5.08254 Y7.62254 / Z-3.17754 / G1 X66.04254 Y27.94254 / M2"
  var screen = Screen.new(check_program(open_setup, inches))
  text = screen.text("n")
  expect text.contains("Move 3 of 3") and text.contains("HEAVY PASS  3.178 mm deep")
  _ = screen.text("k")
  screen.reload(check_program(open_setup, metric))
  expect screen.text().starts_with(" NO PROBLEMS LEFT in 3 moves, 1 accepted ")
  screen.reload(check_program(open_setup, metric.replace("27.94254", "27.942541")))
  expect screen.text().starts_with(" 1 PROBLEM in 3 moves  ")
}
