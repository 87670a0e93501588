// Holds keys down in the built program, on a view that's slow to draw.
import io
import math { tau }
import ./driver { Running }

const left = "\x1b[D"

fn save_bore() {
  io.save(
    "test.job",
    "stock 60 40 30\ncutter 6\nmax-pass 2\nfinish 0 0 60 40 28\nstart X0 Y0 Z5\nend",
  )
  var program = "G20\nG0 X1.3 Y.8\nZ0\n"
  for cut in 1..=10_000 {
    angle = F64(cut) * tau / 100.0
    (x, y, z) = (1.2 + 0.1 * angle.cos(), 0.8 + 0.1 * angle.sin(), F64(-cut) / 10_000.0)
    program.add("G1 X{x.to_fixed(4)} Y{y.to_fixed(4)} Z{z.to_fixed(4)}\n")
  }

  io.save("test.nc", program + "M30")
}

fn zoomed_in_at_end() -> Running {
  var running = driver.start(:program, columns: 200, rows: 55)
  running.wait_for("CLEAN")
  running.type_keys("++++\x1b[F")
  running.wait_for("Move 10002 of 10002")
  running
}

fn check_soon_after(last_press: MonotonicTime, what: Str) {
  time = Clock.monotonic() - last_press
  if time > 5s { panic("{what} took {time}") }
}

fn check_held_arrow() {
  var running = zoomed_in_at_end()
  running.hold(left, 60)
  last_press = Clock.monotonic()
  running.wait_for("Move 9942 of 10002")
  check_soon_after(last_press, "settling")
  running.end_with("q", code: 0)
}

fn check_quitting(key: Str, code: Int) {
  var running = zoomed_in_at_end()
  running.hold(left, 60)
  last_press = Clock.monotonic()
  running.end_with(key, code)
  check_soon_after(last_press, "quitting")
}

// However many presses there are, and of whatever keys, each counts and none holds up the screen.
fn check_flood() {
  var running = zoomed_in_at_end()
  running.hold("wasdxx+-=-kknp][  ??z\x1b[C\x1b[B\x1b[A{left}{left}", 150)
  running.hold("\x1b[H\x1b[F0++++", 30)
  running.hold(left.repeat(50), 30)
  last_press = Clock.monotonic()
  running.wait_for("Move 8502 of 10002")
  check_soon_after(last_press, "settling")
  running.end_with("q", code: 0)
}

fn main() {
  save_bore()
  check_flood()
  check_held_arrow()
  check_quitting("q", code: 0)
  check_quitting("\x03", code: 130)
}
