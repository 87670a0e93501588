import ./progress { complete }
import ./testing/jobs { check_job, check_program, run_of }

// With its margin, this fills 22 columns by 6 rows, and each pixel is 2 mm across.
const setup_lines = "stock 40 20 10 / max-pass 6 / clamp 0 0 4 4 5 / finish 8 0 40 20 6"

// Draws the end of a job.
fn picture(lines: Str) -> Text {
  run = run_of(check_job("{setup_lines} / {lines} / end"))
  var frame = Frame.new((22, 7))
  draw(edit frame, run, playhead.ending(run), Scene.of(run))
  frame.text()
}

test "deeper metal is darker, and clamps and gouges stand out" {
  moves = "start X50 Y4 Z-2 / cut X20 / cut Z5 / cut X50 Y16 / cut Z-6 / cut X4 / cut Z5 / cut X90 / cut Z6"
  expect picture("cutter 4 / {moves}") == """
     ▄▄▄▄▄▄▄▄▄▄▄▄▄▄▄▄▄▄▄▄
     █xxx░░░░░░░░░░░░░░░░▶
     ████████████████████
     ████████████████████
     ▀▀███████▒▒▒▒▒▒▒▒▒▒▒
     ▀▀▀▀▀▀▀▀▀▀▀▀▀▀▀▀▀▀▀▀
    Z0 █▓▒▒░░ -6  x gouge
    """
}

test "the cutter is an outline, and a finding is marked where it is" {
  expect picture("cutter 16 / start X20 Y10 Z5 / cut Z-7") == """
     ▄▄▄▄▄▄▄▄▄▄▄▄▄▄▄▄▄▄▄▄
     ███████▀▀▀▀▀▀███████
     ██████@xxxGxx@██████
     ██████@xxHxxx@██████
     ▀▀█████▄▄▄▄▄▄███████
     ▀▀▀▀▀▀▀▀▀▀▀▀▀▀▀▀▀▀▀▀
    Z0 █▓▒▒░░ -7  x gouge
    """
}

test "a support under the stock shows only where it's cut through" {
  setup = "cutter 4 / clamp 10 0 30 20 -10.5 / finish 8 0 40 20 10"
  expect picture("{setup} / start X50 Y16 Z-10 / cut X20 / cut Z5 / cut X90 / cut Z6")
    .contains(" █████████######     ▶")
}

test "an arc's path and its cut are drawn along its curve" {
  setup = "stock 40 20 10 / cutter 4 / max-pass 6 / finish 0 0 40 20 6 / start X4 Y0 Z-6 / end"
  run = run_of(check_program(setup, "G21 G2 X36 I16 M2"))
  var frame = Frame.new((44, 12))
  draw(edit frame, run, Playhead { move: 0, progress: complete / 2 }, Scene.of(run))
  expect frame.text() == """

        ████████████████████████████████████
        ██████████▀▀▀░▄▄@▀▀@▀▀██████████████
        ███████▀▀░▄·▀▀░░▄▄▄▄██▄▄·▀██████████
        █████▀░▄·▀░▄▄█████████████▄·▀███████
        ████▀░·▀░▄██████████████████▄·██████
        ███░▄▀░▄██████████████████████▄▀████
        ██▀░·░█████████████████████████·████
        ██░·░▄██████████████████████████·███
        ██░·░███████████████████████████·███
           ▀                            ▀
    Z0 █▓▒▒░░ -6  x gouge # clamp  1.091 mm/colu
    """
}
