// Times how long programs with large arcs, or in inches, take to open in the built program. Each
// has a twin that cuts the same metal in straight moves that could be typed.
import io
import math { tau }
import ./driver

fn time_to_open(cutter: Str, program: Str) -> Duration {
  io.save(
    "test.job",
    "stock 390 390 25\ncutter {cutter}\nmax-pass 1\nfinish 0 0 390 390 20\nstart X0 Y0 Z5\nend",
  )
  io.save("test.nc", program + "M30")
  start = Clock.monotonic()
  driver.drive(:program, [("", "CLEAN"), ("", "Resolution 0.1 mm")])
  Clock.monotonic() - start
}

fn keeps_up(name: Str, cutter: Str, program: Str, twin: Str) {
  (time, twin_time) = (time_to_open(cutter, program), time_to_open(cutter, twin))
  if time > twin_time * 3 { panic("the {name} took {time}, and its twin {twin_time}") }
}

fn opens_soon(name: Str, cutter: Str, program: Str) {
  time = time_to_open(cutter, program)
  if time > 5s { panic("the {name} took {time}") }
}

// A turn around the stock's middle, from `top` down to `bottom`.
fn circle(radius: F64, top: F64, bottom: F64, is_arc: Bool) -> Text {
  if is_arc { return "G3 I-{radius.to_fixed(1)} Z{bottom.to_fixed(1)}\n" }
  var moves = ""
  for degrees in 1..=360 {
    part = F64(degrees) / 360.0
    (x, y) = (195.0 + radius * (part * tau).cos(), 195.0 + radius * (part * tau).sin())
    moves.add("G1 X{x.to_fixed(3)} Y{y.to_fixed(3)} Z{(top + part * (bottom - top)).to_fixed(3)}\n")
  }

  moves
}

fn pocket(levels: Size, has_arcs: Bool) -> Text {
  var program = "G21\n"
  for depth in 1..=levels {
    program.add("G0 Z5\nX195 Y195\nG1 Z-{depth}\n")
    for ring in 1..=75 {
      radius = 2.4 * F64(ring)
      program.add("G1 X{(195.0 + radius).to_fixed(1)}\n")
      program.add(circle(radius, F64(-depth), F64(-depth), has_arcs))
    }
  }

  program
}

fn helix(turns: Size, has_arcs: Bool) -> Text {
  var program = "G21\nG0 X380 Y195\nZ0\n"
  for turn in 0..turns {
    program.add(circle(185.0, -0.2 * F64(turn), -0.2 * F64(turn + 1), has_arcs))
  }

  program
}

fn written(inches: F64, is_metric: Bool) -> Text {
  if is_metric { (inches * 25.4).to_fixed(3) } else { inches.to_fixed(4) }
}

fn facing(levels: Size, is_metric: Bool) -> Text {
  var program = if is_metric { "G21\n" } else { "G20\n" }
  (left, right) = (written(-2.0, is_metric), written(17.5, is_metric))
  for level in 1..=levels {
    z = written(-0.0125 * F64(level), is_metric)
    program.add("G0 Z{written(0.2, is_metric)}\nX{left} Y0\nZ{z}\n")
    for row in 0..8 {
      program.add("G1 Y{written(2.0625 * F64(row), is_metric)}\n")
      program.add("X{if row % 2 == 0 { right } else { left }}\n")
    }
  }

  program
}

fn main() {
  opens_soon("pocket's first level", "6", pocket(1, has_arcs: true))
  opens_soon("helix's first turns", "6", helix(20, has_arcs: true))
  opens_soon("facing's first levels", "76.2", facing(5, is_metric: false))
  keeps_up("pocket", "6", pocket(10, has_arcs: true), pocket(10, has_arcs: false))
  keeps_up("helix", "6", helix(100, has_arcs: true), helix(100, has_arcs: false))
  keeps_up("facing", "76.2", facing(40, is_metric: false), facing(40, is_metric: true))
}
