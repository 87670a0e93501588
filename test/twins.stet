// Times how long programs with large arcs, or in inches, take to open in the built program, for
// test/speed.stet and slow/speed.stet. Each has a twin that cuts the same metal in straight moves
// that could be typed.
import io
import math { tau }
import ./driver

fn time_to_open(cutter: Str, program: Str) -> Duration {
  io.save(
    "test.job",
    "stock 390 390 25\ncutter {cutter}\nmax-pass 1\nfinish 0 0 390 390 20\nstart X0 Y0 Z5\nend",
  )
  io.save("test.nc", program + "M30")
  start = Clock.monotonic()
  driver.drive(:program, [("", "CLEAN"), ("", "Resolution 0.1 mm")])
  Clock.monotonic() - start
}

fn keeps_up(name: Str, cutter: Str, program: Str, twin: Str) {
  (time, twin_time) = (time_to_open(cutter, program), time_to_open(cutter, twin))
  if time > twin_time * 3 { panic("the {name} took {time}, and its twin {twin_time}") }
}

fn opens_soon(name: Str, cutter: Str, program: Str) {
  time = time_to_open(cutter, program)
  if time > 5s { panic("the {name} took {time}") }
}

// A turn around the stock's middle, from `top` down to `bottom`.
fn circle(radius: F64, top: F64, bottom: F64, is_arc: Bool) -> Text {
  if is_arc { return "G3 I-{radius.to_fixed(1)} Z{bottom.to_fixed(1)}\n" }
  var moves = ""
  for degrees in 1..=360 {
    part = F64(degrees) / 360.0
    (x, y) = (195.0 + radius * (part * tau).cos(), 195.0 + radius * (part * tau).sin())
    moves.add("G1 X{x.to_fixed(3)} Y{y.to_fixed(3)} Z{(top + part * (bottom - top)).to_fixed(3)}\n")
  }

  moves
}

fn pocket(levels: Size, has_arcs: Bool) -> Text {
  var program = "G21\n"
  for depth in 1..=levels {
    program.add("G0 Z5\nX195 Y195\nG1 Z-{depth}\n")
    for ring in 1..=75 {
      radius = 2.4 * F64(ring)
      program.add("G1 X{(195.0 + radius).to_fixed(1)}\n")
      program.add(circle(radius, F64(-depth), F64(-depth), has_arcs))
    }
  }

  program
}

fn helix(turns: Size, has_arcs: Bool) -> Text {
  var program = "G21\nG0 X380 Y195\nZ0\n"
  for turn in 0..turns {
    program.add(circle(185.0, -0.2 * F64(turn), -0.2 * F64(turn + 1), has_arcs))
  }

  program
}

fn written(inches: F64, is_metric: Bool) -> Text {
  if is_metric { (inches * 25.4).to_fixed(3) } else { inches.to_fixed(4) }
}

fn facing(levels: Size, is_metric: Bool) -> Text {
  var program = if is_metric { "G21\n" } else { "G20\n" }
  (left, right) = (written(-2.0, is_metric), written(17.5, is_metric))
  for level in 1..=levels {
    z = written(-0.0125 * F64(level), is_metric)
    program.add("G0 Z{written(0.2, is_metric)}\nX{left} Y0\nZ{z}\n")
    for row in 0..8 {
      program.add("G1 Y{written(2.0625 * F64(row), is_metric)}\n")
      program.add("X{if row % 2 == 0 { right } else { left }}\n")
    }
  }

  program
}

// The same helix in inches. Rounding makes the radius of each piece change a little, as a CAM
// program's arcs do.
fn rounded_helix(turns: Size, pieces: Size, is_clockwise: Bool) -> Text {
  (middle, radius) = (195.0 / 25.4, 185.0 / 25.4)
  var program = "G20\nG0 X{(middle + radius).to_fixed(4)} Y{middle.to_fixed(4)}\nZ0\n"
  var i = -radius, j = 0.0
  for piece in 1..=turns * pieces {
    part = F64(piece) / F64(pieces)
    angle = part * if is_clockwise { -tau } else { tau }
    (x, y) = (radius * angle.cos(), radius * angle.sin())
    program.add("{if is_clockwise { "G2" } else { "G3" }} I{i.to_fixed(4)} J{j.to_fixed(4)}")
    program.add(" X{(middle + x).to_fixed(4)} Y{(middle + y).to_fixed(4)}")
    program.add(" Z{(-0.2 / 25.4 * part).to_fixed(4)}\n")
    (i, j) = (-x, -y)
  }

  program
}

// Long ramps, to and fro along the stock's diagonal.
fn ramps(count: Size, is_metric: Bool) -> Text {
  var program = if is_metric { "G21 G1\n" } else { "G20 G1\n" }
  for ramp in 1..=count {
    (x, y) = if ramp % 2 == 0 { (0.0101, 0.0203) } else { (15.3, 15.1) }
    z = -0.0125 * F64(ramp)
    program.add("X{written(x, is_metric)} Y{written(y, is_metric)} Z{written(z, is_metric)}\n")
  }

  program
}

pub fn check_first_levels() {
  opens_soon("pocket's first level", "6", pocket(1, has_arcs: true))
  opens_soon("helix's first turns", "6", helix(20, has_arcs: true))
  opens_soon("facing's first levels", "76.2", facing(5, is_metric: false))
}

// Each program goes this many tenths of its whole depth.
pub fn check_against_twins(tenths: Size) {
  keeps_up("pocket", "6", pocket(tenths, has_arcs: true), pocket(tenths, has_arcs: false))
  keeps_up("helix", "6", helix(10 * tenths, has_arcs: true), helix(10 * tenths, has_arcs: false))
  keeps_up(
    "facing",
    "76.2",
    facing(4 * tenths, is_metric: false),
    facing(4 * tenths, is_metric: true),
  )

  // It's as quick whichever way an arc turns, however it's split, and if a line is slanted or
  // sloped.
  for (pieces, is_clockwise) in [(2, true), (3, false), (17, true)] {
    program = rounded_helix(10 * tenths, pieces, is_clockwise)
    keeps_up("helix in {pieces} pieces", "6", program, helix(10 * tenths, has_arcs: false))
  }

  keeps_up("ramps", "76.2", ramps(4 * tenths, is_metric: false), ramps(4 * tenths, is_metric: true))
}
