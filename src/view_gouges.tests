// Which cells of the pictures are red.
import extra/tui { Frame }
import ./palette
import ./progress { complete }
import ./testing/jobs { check_job, check_program, open_job, run_of, tiny_report }
import ./testing/screens { Screen, end, frame_after, left, right, text_after }

const face_setup =
  "stock 60 40 10 / cutter 25.4 / max-pass 2 / finish 0 0 60 40 1.587 / start X0 Y0 Z20 / end"

const face = "G20 / G0 X-1 Y.4 / G1 Z-.0625 / X3.5 / Y1.2 / X-1 / G0 Z1 / M2"

// Counts the cells of both pictures that have some of the gouge's color. The legend has one.
fn red_cells(frame: Frame) -> Int {
  red = palette.gouge.rgb.color()
  cells = frame.runs().flat_map(row => row.filter(run => {
    run.style.background == red or (run.style.color == red and not run.style.bold)
  }))

  cells.sum(run => run.text.char_count())
}

// Cuts along a wall at Y10, and looks at that as closely as can be.
fn wall_frame(y: Str, z: Str) -> Frame {
  setup = "stock 20 20 10 / cutter 0.1 / max-pass 3 / finish 0 10 20 20 2 / start X0 Y0 Z5 / end"
  frame_after(check_program(setup, "G21 / G0 X9 Y{y} / G1 Z{z} / X10 / M2"), end + "x++++++++ssss")
}

test "a floor that's within the allowance is drawn as ordinary metal" {
  report = check_program(face_setup.replace("1.587", each("1.587", "1.583")), face)
  frame = frame_after(report, each(end, end + left.repeat(3) + "++++++++"))
  expect frame.text().starts_with(" CLEAN") and red_cells(frame) == 1
}

test "a floor that's beyond the allowance is red, and a typed one has no allowance" {
  frame = frame_after(check_program(face_setup.replace("1.587", "1.577"), face), end)
  expect frame.text().starts_with(" 2 PROBLEMS") and red_cells(frame) > 500

  typed = face_setup.replace("end", "rapid X-20 Y10 / cut Z-1.588 / cut X80 / end")
  slot = frame_after(check_job(typed), end)
  expect slot.text().contains("Move 3 of 3") and slot.text().contains("GOUGE  0.001 mm below")
  expect red_cells(slot) > 250
}

test "a gouge in a floor that's within the allowance is all that's red" {
  dented = face.replace("M2", "X1.2 Y.8 / G1 Z-.07 / G0 Z1 / M2")
  report = check_program(face_setup, dented)
  text = text_after(report, "n")
  expect text.contains("Move 8 of 9") and text.contains("GOUGE  0.191 mm below")

  // With this floor, the facing stays above it.
  alone = red_cells(frame_after(check_program(face_setup.replace("1.587", "1.588"), dented), end))
  expect red_cells(frame_after(report, end)) == alone and alone > 50
}

test "a wall that's within the allowance is drawn as ordinary metal, however close the view" {
  expect red_cells(wall_frame(each("10.049", "10.0475", "10.045"), "-2")) == 1
  expect red_cells(wall_frame("10.04", "-2")) > 20
}

test "a ramp that just clears an edge isn't red anywhere along the way" {
  setup = "stock 0.2 0.1 0.1 / cutter 0.05 / max-pass 1 / finish 0.1 0 0.2 0.1 0.05"
  ramp = "start X0.035 Y0.05 Z0.003 / cut X0.185 Z-0.002 / end"
  var screen = Screen.new(check_job("{setup} / {ramp}"), (120, 24))
  while screen.viewer.app.at.progress < complete {
    screen.viewer.add(:time_passed(100us))
    frame = screen.frame()
    expect frame.text().starts_with(" CLEAN") and red_cells(frame) == 1
  }
}

test "in any job and at any zoom, nothing is red until a move has gouged" (
  seed: u64,
  is_gcode: Bool,
  zoom: u8,
) {
  report = tiny_report(seed, is_gcode)
  run = run_of(report)
  var screen = Screen.new(report)
  screen.press("+".repeat(zoom % 3) + if zoom % 2 == 0 { "x" } else { "" })
  for found in run.findings {
    if found.any(finding => finding.hazard is :gouge) { break }
    expect red_cells(screen.frame(right)) == 1
  }
}

test "a gouge that's gone over again is a gouge again, and stepping back takes the red away" {
  var screen = Screen.new(check_job(open_job("rapid X-5 Y20 / rapid Z-7 / rapid X65 / cut X-5")))
  rapid = screen.frame(right.repeat(3))
  expect rapid.text().starts_with(" 2 PROBLEMS in 4 moves ") and red_cells(rapid) > 1
  expect rapid.text().contains("RAPID IN METAL  goes through metal 7 mm deep")
  cut = screen.frame(right)
  expect red_cells(cut) > 1 and not cut.text().contains("RAPID IN METAL")
  for text in [rapid.text(), cut.text()] {
    expect text.contains("GOUGE  1 mm below") and not text.contains("HEAVY PASS")
  }

  expect red_cells(screen.frame(left + left)) == 1
}
