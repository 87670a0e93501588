// The parts of the screen, halts, the help and ways of looking. The files named view_*.tests have
// the other subjects.
import ./report { Report, sample }
import ./testing/jobs { check_job, two_moves }
import ./testing/screens { Choices, Screen, end, frame_after, right, text_after, verdict_lines }

test "the first screen has the verdict, the resolution and the moves" {
  text = text_after(check_job(two_moves), "")
  expect text.starts_with(" CLEAN: 2 moves checked  test.job")
  expect text.contains("Resolution 0.1 mm XY, 0.001 mm Z")
  expect text.contains("Before the first move: tool at X0 Y0 Z5")
  expect text.contains("6     cut   X10 Y8 Z5")
}

test "a halt is on the screen wherever the tool is" {
  text = text_after(check_job(two_moves.replace("cut Y8", "cut Y8 F200")), each("", end, "n"))
  expect text.starts_with(" CHECK HALTED after 1 move ") and not text.contains("CLEAN")
  expect text.contains("Nothing is checked from line 6 on: cut Y8 F200")
  expect text.contains("Why: 'F200' doesn't begin with X, Y or Z")
  expect text.contains("HALTED: no more is checked")
}

test "a halt in the setup is shown by itself" {
  text = text_after(check_job("stock 40 30"), right + "n")
  expect text.starts_with(" CHECK HALTED after 0 moves")
  expect text.contains("Why: expected 'stock WIDTH LENGTH THICKNESS'")
}

test "a screen of any size can be drawn" (columns: u8, rows: u8) {
  _ = frame_after(check_job(two_moves), right, (Int(columns), Int(rows)))
}

test "x turns the section, which goes through the tool" {
  expect text_after(check_job(two_moves), end).contains("Section along X at Y8")
  expect text_after(check_job(two_moves), end + "x").contains("Section along Y at X10")
}

test "zooming and panning change the picture, and no verdict" {
  (plain, zoomed) =
    (text_after(Report.check(sample), "nn"), text_after(Report.check(sample), "+++ann+d-x"))
  expect plain.contains("Top view ×1 ") and zoomed.contains("Top view ×8 ")
  expect zoomed.contains("GOUGE") and verdict_lines(zoomed) == verdict_lines(plain)
  expect text_after(Report.check(sample), "nn+++w0") == plain
}

test "= zooms in as + does, up to ×256" {
  var screen = Screen.new(Report.check(sample))
  expect screen.text("=".repeat(9)).contains("Top view ×256 ")
  expect screen.text("-").contains("Top view ×128 ")
}

// Neither of this job's problems can be accepted.
test "no keys change the headline" (choices: Choices) {
  halting = two_moves.replace("end", "cut Z-3 / rapid X-90 / cut X-90 / ?")
  var screen = Screen.new(check_job(halting), (50, 14))
  for choice in choices {
    screen.press_choice(choice)
    text = screen.play("", 1)
    expect text.starts_with(" CHECK HALTED after 5 moves, with 2 problems")
  }
}

test "? shows the help, and Escape closes it" {
  text = text_after(check_job(two_moves), "?")
  expect text.contains("read the file again") and text.contains("thinner than its resolution.")
  expect text.contains("k            accept this heavy pass (✓), or take that back")
  expect text_after(check_job(two_moves), "?\x1b") == text_after(check_job(two_moves), "")
}

test "keys do nothing under the help, and a second ? closes it" {
  var screen = Screen.new(Report.check(sample))
  before = screen.frame()
  for key in ["?", "n", right] { expect screen.text(key).contains("Help (Esc closes it)") }
  expect screen.frame("?").runs() == before.runs()
}
