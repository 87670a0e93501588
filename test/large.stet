// Opens large jobs in the built program, and zooms in on the one mistake at the end of each.
import io
import ./driver

// 100,000 short ramps.
fn surfacing() -> Text {
  var job = "stock 200 150 20\ncutter 6\nmax-pass 2\nfinish 0 0 200 150 2\nstart X0 Y0 Z5\n"
  for row in 0..250 {
    for column in 0..400 {
      x = F64(if row % 2 == 0 { column } else { 399 - column }) / 2.0
      z = 0.9 * (x / 9.0).sin() * (F64(row) / 12.0).cos() - 1.0
      job.add("cut X{x} Y{(F64(row) * 0.6).to_fixed(1)} Z{z.to_fixed(3)}\n")
    }
  }

  job + "cut Z-2.001\nend"
}

// 3,000 slots, on a grid that has to be coarser than usual.
fn full_sheet() -> Text {
  var setup = "stock 2440 1220 18\ncutter 6\nmax-pass 2\nstart X0 Y0 Z5\n", moves = ""
  for x in 0..2400 by 40 {
    for y in 0..1200 by 24 {
      setup.add("finish {x} {y} {x + 30} {y + 6} 2\n")
      moves.add("rapid Z5\nrapid X{x + 3} Y{y + 3}\ncut Z-2\ncut X{x + 27}\n")
    }
  }

  "{setup}{moves}cut Z-2.001\nend"
}

const largest_numbers = """
  stock 10000 10000 10000
  cutter 10000
  max-pass 10000
  finish -10000 -10000 10000 10000 9999.999
  start X-10000 Y-10000 Z10000
  cut X10000 Y10000 Z-10000
  end
  """

fn check(job: Str, verdict: Str, resolution: Str) {
  io.save("test.job", job)
  driver.drive(:file, [
    ("", verdict),
    ("", resolution),
    ("n", "0.001 mm below the finished surface"),
    ("++++++++dw", "×256"),
    ("x", "Section along Y"),
  ])
}

fn main() {
  check(surfacing(), "1 PROBLEM in 100,001 moves", "Resolution 0.1 mm")
  check(full_sheet(), "1 PROBLEM in 12,001 moves", "Resolution 0.5 mm")
  check(largest_numbers, "1 PROBLEM in 1 move", "Resolution 5 mm")
}
