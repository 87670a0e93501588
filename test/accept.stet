// Accepts heavy passes in a large job in the built program, and reads it again after an edit.
import io
import ./driver

const setup = "stock 200 150 20\ncutter 6\nmax-pass 2\nfinish 0 0 200 150 3\nstart X0 Y0 Z5\n"

// 100,000 short moves, each of which takes new metal 3 mm deep. The 125 that end a row at X0 take a
// sliver of 0.04 mm that's between the grid's lines, so they have no warning.
fn heavy_moves() -> Text {
  var moves = ""
  for row in 0..250 {
    for column in 0..400 {
      x = F64(if row % 2 == 0 { column } else { 399 - column }) / 2.0
      moves.add("cut X{x} Y{F64(row) / 2.0} Z-3\n")
    }
  }

  moves + "end"
}

fn main() {
  moves = heavy_moves()
  io.save("test.job", setup + moves)
  driver.drive(
    :file,
    [
      ("", "99,875 PROBLEMS in 100,000 moves"),
      ("nknkpkpk", "99,871 PROBLEMS in 100,000 moves, 4 accepted"),
      ("r", "99,871 PROBLEMS in 100,002 moves, 4 accepted"),
    ],
    edited: "{setup}rapid Z1\nrapid Z5\n{moves}",
  )
}
