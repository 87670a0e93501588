// Generated G-code programs of every shape, for the tests of other modules. A tour is a program's
// moves, and runs over the stock of a Plan.
import math { tau }
import random
import ../course { Course, Place, Turn }
import ./plans { Leg, Plan, Spot }

// Its lengths are in angstroms, and can be written in millimeters with six decimals. With no
// `center`, it's straight.
pub data Bend {
  is_rapid: Bool,
  from: Spot,
  to: Spot,
  center: (Int, Int)? = none,
  is_clockwise: Bool = false,
}

pub const micron = 10_000

pub fn Bend.of(leg: Leg) -> Bend {
  [from, to] = [leg.from, leg.to].map(at => Spot {
    x: at.x * micron,
    y: at.y * micron,
    z: at.z * micron,
  }) else panic("there are two")

  Bend { is_rapid: leg.is_rapid, from, to }
}

pub fn Bend.course(self) -> Course {
  Course {
    from: Place { x: @from.x, y: @from.y, z: @from.z },
    to: Place { x: @to.x, y: @to.y, z: @to.z },
    turn: @center.map(((x, y)) => Turn {
      i: x - @from.x,
      j: y - @from.y,
      is_clockwise: @is_clockwise,
    }),
  }
}

// Returns from `low` to `high` steps of this many microns, or often a little more.
fn length(edit rng: random.Rng, step: Int, low: Int, high: Int) -> Int {
  nudge = if rng.below(3) == 0 { 10 * rng.below(step * 1000) } else { 0 }
  (low + rng.below(high - low + 1)) * step * micron + nudge
}

fn writable(angstroms: F64) -> Int { 10 * (angstroms / 10.0).round().to_int_clamped() }

// Returns moves that follow one another, over the stock of a Plan that has this step.
pub fn tour(seed: u64, step: Int) -> List<Bend> {
  var rng = random.new(seed), bends = List<Bend>()
  var from = Spot { x: 2 * step * micron, y: -2 * step * micron, z: step * micron }
  for _ in 0..=rng.below(6) {
    (x, y) = (length(edit rng, step, 0, 4), length(edit rng, step, 0, 4))
    z = if rng.below(3) == 0 { from.z } else { length(edit rng, step, -4, 1) }
    bend = match rng.below(6) {
      0 => Bend { is_rapid: rng.below(2) == 0, from, to: Spot { ..from, z } }
      1 => Bend { is_rapid: rng.below(2) == 0, from, to: Spot { x, y, z } }
      else => arc_around(edit rng, from, (x, y), z)
    }

    // This keeps the largest tours in range.
    if max(bend.to.x.abs(), bend.to.y.abs()) > 6 * step * micron and bends.size > 0 { continue }
    bends.push(bend)
    from = bend.to
  }

  bends
}

// It may be a full circle or very short, and its radius may change by nearly all that's allowed.
fn arc_around(edit rng: random.Rng, from: Spot, center: (Int, Int), z: Int) -> Bend {
  (x, y) = (F64(from.x - center.0), F64(from.y - center.1))
  if x == 0.0 and y == 0.0 {
    return Bend { is_rapid: false, from, to: Spot { ..from, z } }
  }

  growth = if rng.below(2) == 0 { 0.0 } else { (rng.float() - 0.5) * 19.9 * F64(micron) }
  radius = max(x.hypot(y) + growth, 100.0)
  angle = y.atan2(x) + tau * rng.float() * if rng.below(4) == 0 { 0.002 } else { 1.0 }
  to = if rng.below(4) == 0 {
    Spot { ..from, z }
  } else {
    Spot {
      x: center.0 + writable(radius * angle.cos()),
      y: center.1 + writable(radius * angle.sin()),
      z,
    }
  }

  Bend { is_rapid: false, from, to, center, is_clockwise: rng.below(2) == 0 }
}

// Returns a plan's setup, with no moves. It starts where `bends` do.
pub fn setup_text(plan: Plan, bends: [Bend]) -> Text {
  first = bends[0].from
  start = Spot { x: first.x / micron, y: first.y / micron, z: first.z / micron }
  text = Plan { ..plan, legs: [Leg { is_rapid: true, from: start, to: start }] }.text()
  text.lines().filter(line => not line.starts_with("rapid")).join("\n")
}

type Millimeters = Decimal(6)

fn word(letter: Str, angstroms: Int) -> Text {
  letter + Millimeters.units(angstroms / 10).text().without_trailing_zeros()
}

// Writes a program in a style that changes from line to line. It leaves out what's already in
// force, and shuffles the words.
pub fn program_text(bends: [Bend], seed: u64) -> Text {
  var rng = random.new(seed), text = "%\nG21\n", motion = "", is_incremental = false
  for bend in bends {
    var words = List<Text>()
    if rng.below(3) == 0 {
      is_incremental = not is_incremental
      words.push(if is_incremental { "G91" } else { "G90" })
    }

    if bend.motion() != motion { words.push(bend.motion()) }
    motion = bend.motion()
    (from, to) = (bend.from, bend.to)
    for (letter, was, now) in [("X", from.x, to.x), ("y", from.y, to.y), ("Z", from.z, to.z)] {
      if now != was or to == from {
        words.push(word(letter, if is_incremental { now - was } else { now }))
      }
    }

    if bend.center is some((x, y)) {
      if x != from.x { words.push(word("I", x - from.x)) }
      if y != from.y { words.push(word("J", y - from.y)) }
    }

    if rng.below(3) == 0 { words.extend(["N7", "F300.", "M8", "(X9;)"]) }
    rng.shuffle(edit words)
    text.add("{words.join(" ".repeat(rng.below(2)))}\n")
  }

  text + "M30\n%"
}

fn Bend.motion(self) -> Text {
  if @center is none {
    return if @is_rapid { "G00" } else { "g1" }
  }

  if @is_clockwise { "G2" } else { "G03" }
}
