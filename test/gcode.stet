// Opens large G-code programs in the built program, and jumps to the one mistake at the end of
// each.
import io
import ./driver

// 50,000 short moves in inches, of which every other one is part of a helix.
fn surfacing() -> Text {
  var program = "G20 G1\n"
  for row in 0..125 {
    for column in 0..400 {
      x = F64(if row % 2 == 0 { column } else { 399 - column }) / 50.0
      z = 0.035 * (x * 3.0).sin() * (F64(row) / 12.0).cos() - 0.04
      motion = if column % 2 == 0 { "G1" } else { "G2 I{if row % 2 == 0 { "" } else { "-" }}.01" }
      program.add("{motion} X{x.to_fixed(4)} Y{(F64(row) * 0.0237).to_fixed(4)} Z{z.to_fixed(4)}\n")
    }
  }

  program + "G21 G1 Z-2.01\nM30"
}

// 3,000 pockets, each with a helix in it, and then a circle of 1,200 mm that skims them all.
fn full_sheet() -> (Text, Text) {
  var setup = "stock 2440 1220 18\ncutter 6\nmax-pass 2\n", program = "G21\n"
  for x in 0..2400 by 40 {
    for y in 0..1200 by 24 {
      setup.add("finish {x} {y} {x + 16} {y + 16} 2\n")
      program.add("G0 Z5\nX{x + 8} Y{y + 3}\nZ0\nG3 J5 Z-2\n")
    }
  }

  (setup, program + "G0 Z5\nX1220 Y10\nZ0\nG3 J600 Z-0.01\nM30")
}

const largest_setup = """
  stock 10000 10000 10000
  cutter 10000
  max-pass 10000
  finish -10000 -10000 10000 10000 9999.99

  """

fn check(setup: Str, program: Str, verdict: Str) {
  io.save("test.job", "{setup}start X0 Y0 Z5\nend")
  io.save("test.nc", program)
  driver.drive(:program, [
    ("", verdict),
    ("n", "0.01 mm below the finished surface"),
    ("++++++++dw", "×256"),
    ("x", "Section along Y"),
  ])
}

fn main() {
  plate = "stock 200 150 20\ncutter 6\nmax-pass 3\nfinish 0 0 200 150 2\n"
  check(plate, surfacing(), "1 PROBLEM in 50,001 moves")
  (sheet, pockets) = full_sheet()
  check(sheet, pockets, "1 PROBLEM in 12,004 moves")
  check(largest_setup, "G21 G0 X10000 Z10000\nG2 I-10000 Z-10000\nM30", "1 PROBLEM in 2 moves")
}
