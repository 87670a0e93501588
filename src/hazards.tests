import random
import ./job_file
import ./program
import ./reading { Reading }
import ./testing/jobs { contents, job_of }
import ./testing/plan_model
import ./testing/plans { Plan }
import ./testing/tour_model { Model }
import ./testing/tours

// The block is 40 by 30 by 10, and the cutter is 6 across with passes of up to 2. The clamp is 8
// high, behind the block.
const setup_lines = "stock 40 30 10 / cutter 6 / max-pass 2 / clamp 18 28 22 40 8"

// Lets the cutter go 6 deep anywhere.
const open_floor = "finish 0 0 40 30 6"
const one_pocket = "finish 10 10 30 20 2"

// Takes the rest of a job, and returns each finding as its move's number, hazard and depth.
fn findings(lines: Str) -> Text {
  described(job_file.read(contents("{setup_lines} / {lines} / end")))
}

fn find_in(parsed: job.Job, pitch: Extent) -> List<List<Finding>> {
  find_all(parsed.setup, parsed.moves, Finish.new(parsed.setup.block, parsed.setup.finishes), pitch)
}

fn described(reading: Reading) -> Text {
  var parts = List<Text>()
  for index, found in find_in(job_of(reading), 100) {
    for finding in found {
      parts.push("{index + 1} {finding.hazard.name} {finding.depth}")
    }
  }

  parts.join(", ")
}

test "a pocket that's cut right up to every limit is clean" {
  moves = "rapid Z0 / cut Z-2 / cut X27 / cut Y17 / cut X13 / cut Y13 / rapid X20 Y15 / rapid Z5"
  expect findings("{one_pocket} / start X13 Y13 Z5 / {moves}") == ""
}

test "one micron into a floor or a wall is a gouge" {
  start = "{one_pocket} / start X13 Y13 Z0 / cut Z-2"
  expect findings("{start} / cut Z-2.001") == "2 gouge 1"
  expect findings("{start} / cut X27.001") == "2 gouge 2000"
  expect findings("{start} / cut X20 Y12.999") == "2 gouge 2000"
}

test "an island is gouged by the cutter's side, in the middle of a move" {
  island = "{open_floor} / finish 19 14 19.01 14.01 0.5"
  expect findings("{island} / start X-5 Y11.001 Z-2 / cut X45") == "1 gouge 1500"
  expect findings("{island} / start X-5 Y11 Z-2 / cut X45") == ""
}

test "a ramp is judged by its height where it crosses" {
  expect findings("{one_pocket} / start X5 Y15 Z1 / cut X13 Z0 / cut X27 Z-2") == ""
  expect findings("{one_pocket} / start X3 Y15 Z0 / cut X23 Z-2") == "1 gouge 1000"
}

test "a finish deeper than the stock allows breaking through by that much" {
  pecks = "start X20 Y15 Z0 / cut Z-2 / cut Z-4 / cut Z-6 / cut Z-8 / cut Z-10.5"
  expect findings("finish 17 12 23 18 10.5 / {pecks}") == ""
  expect findings("finish 17 12 23 18 10 / {pecks}") == "5 gouge 500"
}

test "depth of cut is measured from the metal that's left" {
  start = "{open_floor} / start X-5 Y15 Z-2 / cut X45"
  expect findings("{start} / cut Z-4 / cut X-5") == ""
  expect findings("{start} / cut Z-4.001 / cut X-5") == "3 heavy_pass 2001"
  expect findings("{start} / cut Y15.1 Z-4 / cut X-5") == "3 heavy_pass 4000"
}

test "a plunge or a ramp is held to the limit too" {
  expect findings("{open_floor} / start X10 Y15 Z5 / cut Z-3") == "1 heavy_pass 3000"
  expect findings("{open_floor} / start X5 Y15 Z0 / cut X35 Z-3") == "1 heavy_pass 3000"
}

test "a rapid may only go where the metal is already gone" {
  start = "{open_floor} / start X-5 Y5 Z-1"
  expect findings("{start} / rapid X45") == "1 rapid_in_metal 1000"
  expect findings("{start} / cut X45 Y20 / rapid X-5 Y5") == ""
  expect findings("{start} / cut X45 / rapid X-5 Z-1.5") == "2 rapid_in_metal 480"
  expect findings("{start} / cut X20 / rapid X45 Z5") == "2 rapid_in_metal 1000"
}

test "a rapid that grazes the outside of the stock is caught" {
  expect findings("{open_floor} / start X-5 Y-2.999 Z-1 / rapid X45") == "1 rapid_in_metal 1000"
  expect findings("{open_floor} / start X-5 Y-3 Z-1 / rapid X45") == ""
}

test "widening a slot by one spacing is caught, though the rim runs along a grid line" {
  (motion, hazard) = each(("cut", "heavy_pass"), ("rapid", "rapid_in_metal"))
  slot = "{open_floor} / start X-5 Y15.051 Z-2 / cut X45 / cut Z-4 / cut X-5"
  expect findings("{slot} / cut Y{each("15.151", "14.951")} / {motion} X45") == "5 {hazard} 4000"
}

test "touching a clamp counts, though both ends of the move are clear" {
  expect findings("start X0 Y25 Z5 / rapid X40") == "1 clamp_strike 3000"
  expect findings("start X0 Y24.999 Z5 / rapid X40") == ""
  expect findings("start X0 Y35 Z8 / cut X40") == "1 clamp_strike 0"
  expect findings("start X0 Y35 Z8.001 / cut X40") == ""
}

test "one move can be wrong in several ways" {
  expect findings("start X-5 Y26 Z-3 / cut X45")
    == "1 clamp_strike 11000, 1 gouge 3000, 1 heavy_pass 3000"
}

test "going straight up is blamed only if the job starts there" {
  expect findings("start X20 Y35 Z20 / rapid Z5 / rapid Z20") == "1 clamp_strike 3000"
  expect findings("start X20 Y35 Z5 / rapid Z20") == "1 clamp_strike 3000"
  expect findings("start X20 Y15 Z-1 / rapid Z20") == "1 rapid_in_metal 1000, 1 gouge 1000"
}

// Generated jobs are in whole millimeters, on a block of 8 by 8.
type Place = Int where -2 <= it <= 9
type Height = Int where -4 <= it <= 3
type Girth = Int where 1 <= it <= 5
data Stop { x: Place, y: Place, z: Height }
data Patch { corner: Stop, width: Girth, length: Girth }
type Patches = List<Patch> where it.size <= 3
type Stops = List<Stop> where 1 <= it.size <= 4

fn Patch.words(self) -> Text {
  "{@corner.x} {@corner.y} {@corner.x + @width} {@corner.y + @length}"
}

// Takes a square of 1 mm, by its front left corner.
fn Patch.has(self, x: Int, y: Int) -> Bool {
  @corner.x <= x < @corner.x + @width and @corner.y <= y < @corner.y + @length
}

// Stamps a cutter at many places along the move, and returns how far it gets under the tops of the
// squares that it overlaps, in microns.
fn stamped_depth(move: Move, radius: F64, top_of: fn(Int, Int) -> Int?) -> F64 {
  var deepest = -F64.infinity()
  for x in -2..14 {
    for y in -2..14 {
      top = top_of(x, y) else continue
      for step in 0..=64 {
        moment = F64(step) / 64.0
        at_x = F64(move.from.x) + moment * F64(move.to.x - move.from.x)
        at_y = F64(move.from.y) + moment * F64(move.to.y - move.from.y)
        dx = at_x - at_x.clamp(F64(x * 1000), F64(x * 1000 + 1000))
        dy = at_y - at_y.clamp(F64(y * 1000), F64(y * 1000 + 1000))
        z = F64(move.from.z) + moment * F64(move.to.z - move.from.z)
        if dx * dx + dy * dy < radius * radius { deepest = max(deepest, F64(top * 1000) - z) }
      }
    }
  }

  deepest
}

// No step is longer than this in microns, across or down.
const longest_step = 250.0

test "gouges and clamp strikes agree with stamping the cutter along each move" (
  diameter: Girth,
  pockets: Patches,
  clamps: Patches,
  stops: Stops,
) {
  var text = "stock 8 8 5 / cutter {diameter} / max-pass 1 / start X0 Y0 Z3 / "
  for pocket in pockets {
    text.add("finish {pocket.words()} {pocket.corner.z.abs()} / ")
  }

  for clamp in clamps { text.add("clamp {clamp.words()} {clamp.corner.z} / ") }
  for stop in stops { text.add("cut X{stop.x} Y{stop.y} Z{stop.z} / ") }
  parsed = job_of(job_file.read(contents("{text}end")))
  for index, found in find_in(parsed, 500) {
    move = parsed.moves[index]
    is_retract = move.from.x == move.to.x and move.from.y == move.to.y and move.from.z <= move.to.z
    if index > 0 and is_retract { continue }
    for hazard in [Hazard.gouge, :clamp_strike] {
      radius = F64(diameter) * 500.0
      [at_least, at_most] = [radius, radius + longest_step].map(reach => {
        stamped_depth(move, reach, (x, y) => top_of(hazard, pockets, clamps, x, y))
      }) else panic("there are two")

      match found.first_where(finding => finding.hazard == hazard) {
        some(finding) => expect at_least <= F64(finding.depth) <= at_most + longest_step
        none => expect at_least < 0.0 or (at_least == 0.0 and hazard is :gouge)
      }
    }
  }
}

// Returns the Z that the cutter has to stay above, over a square of 1 mm.
fn top_of(hazard: Hazard, pockets: Patches, clamps: Patches, x: Int, y: Int) -> Int? {
  if hazard is :clamp_strike {
    return clamps.filter(clamp => clamp.has(x, y)).map(clamp => Int(clamp.corner.z)).max()
  }

  if not (0 <= x < 8 and 0 <= y < 8) { return none }
  pockets.last_where(pocket => pocket.has(x, y)).map(pocket => -pocket.corner.z.abs()) else 0
}

fn findings_of(plan: Plan, pitch: Extent) -> List<List<Finding>> {
  find_in(job_of(job_file.read(plan.text())), pitch)
}

fn depth_of(found: [Finding], hazard: Hazard) -> F64? {
  found.first_where(finding => finding.hazard == hazard).map(finding => F64(finding.depth))
}

fn is_retract(plan: Plan, index: Size) -> Bool {
  leg = plan.legs[index]
  index > 0 and leg.from.x == leg.to.x and leg.from.y == leg.to.y and leg.from.z <= leg.to.z
}

// A thousandth of a micron covers the model's own rounding, even in a job that's 10 m across.
const hair = 0.001

test "in jobs of any size, gouges and clamp strikes are right to a micron" (seed: u64) {
  for step in [4, plans.small_step, 25_400, 600_000] {
    plan = Plan.new(seed, step)
    surface = plan_model.finished_surface(plan)
    radius = F64(plan.diameter) / 2.0
    for index, found in findings_of(plan, step) {
      if is_retract(plan, index) {
        expect found.is_empty()
        continue
      }

      leg = plan.legs[index]
      least_gouge = plan_model.depth_under(leg, surface, radius - hair) - hair
      most_gouge = plan_model.depth_under(leg, surface, radius + hair) + hair
      match depth_of(found, :gouge) {
        some(depth) => expect depth >= 1.0 and least_gouge <= depth < most_gouge + 1.0
        none => expect least_gouge < 0.0
      }

      // Touching a clamp is a strike, and a micron of clearance isn't.
      least_strike = plan_model.depth_under(leg, plan.clamps, radius + hair) - hair
      most_strike = plan_model.depth_under(leg, plan.clamps, radius + 0.5 + hair) + hair
      match depth_of(found, :clamp_strike) {
        some(depth) => expect depth >= 0.0 and least_strike <= depth < most_strike + 1.0
        none => expect least_strike < -2.0 * hair
      }
    }
  }
}

test "running exactly along a wall, a floor or a corner is never a gouge" (seed: u64) {
  plan = Plan.new(seed)
  surface = plan_model.finished_surface(plan)
  for index, found in findings_of(plan, plans.small_step) {
    radius = F64(plan.diameter) / 2.0 - plan_model.noise
    if plan_model.depth_under(plan.legs[index], surface, radius) < plan_model.noise {
      expect depth_of(found, :gouge) is none
    }
  }
}

test "heavy passes and rapids agree with following each point through the job" (seed: u64) {
  plan = Plan.new(seed)

  // At this pitch, the grid's lines often fall exactly under the cutter's rim.
  pitch = each(100, 498)
  bites = plan_model.bites(plan, pitch)
  for index, found in findings_of(plan, pitch) {
    (hazard, other, limit) = if plan.legs[index].is_rapid {
      (Hazard.rapid_in_metal, Hazard.heavy_pass, 0.0)
    } else {
      (Hazard.heavy_pass, Hazard.rapid_in_metal, F64(plan.max_pass))
    }

    expect depth_of(found, other) is none
    match depth_of(found, hazard) {
      some(depth) =>
        expect bites[index] > limit + plan_model.noise and (depth - bites[index]).abs() < 1.0
      none => expect bites[index] < limit + 1.0 - plan_model.noise
    }
  }
}

// Takes more lines of the setup, and then a program's.
fn gcode_findings(setup: Str, lines: Str) -> Text {
  whole = job_file.read_setup(contents("{setup_lines} / {setup} / start X0 Y0 Z20 / end"))
  described(program.read(whole, contents("{lines} / M30")))
}

test "a circle that's cut again leaves no sliver, wherever it starts and however it's split" {
  again = each(
    "G0 X15 Y15 / G1 Z-3.9 / G2 I5",
    "G0 X23 Y19 / G1 Z-3.9 / G3 X16 Y12 I-3 J-4 / X23 Y19 I4 J3",
    "G0 X24.68 Y16.76 / Z-1.95 / G2 Z-3.9 I-4.68 J-1.76 / I-4.68 J-1.76",
  )
  text = "G0 X25 Y15 / G1 Z-1.95 / G3 I-5 / G0 Z1 / {again} / G0 Z1"
  expect gcode_findings(open_floor, each("G21 / {text}", "G20 / {shrunk(text)}")) == ""
}

// Divides each length by 25, so in inches it's a little larger, and often not in whole microns.
fn shrunk(lines: Str) -> Text {
  lines.split_text(" / ")
    .map(
      line => line.words()
        .map(word => {
          if word[0] == 'G' { return "{word}" }
          "{word[..1]}{((word[1..].to_float() else panic("it's a number")) / 25.0).to_fixed(6)}"
        })
        .join(" ")
    )
    .join(" / ")
}

test "a helix may go down by just the limit in each turn, and no more" {
  first = "G21 / G0 X23 Y15 Z0 / G3 I-3 Z-2"
  expect gcode_findings(open_floor, "{first} / X17 I-3 Z-3 / X23 I3 Z-4 / I-3 Z-6 / I-3 / G0 Z5")
    == ""
  expect gcode_findings(open_floor, "{first} / I-3 Z-4.001") == "3 heavy_pass 2001"
}

test "a slanted slot in inches may be gone over again in shorter moves" {
  slot = "G20 / G0 X.1001 Y.1003 Z0 / G1 Z-.07 / X1.3003 Y.7005 / Z-.14"
  expect gcode_findings(open_floor, "{slot} / X.7002 Y.4004 / X.1001 Y.1003 Z-.07 / G0 Z1") == ""
}

test "metal can't be taken unseen in steps that are too small to show" {
  creep = "G21 / G0 X-3 Y15 / Z-4 / G91 / {"X0.0004 / ".repeat(200)}G90"

  // The rim reaches the grid's point at X0 Y14.951 just after the first step.
  expect gcode_findings(open_floor, creep).starts_with("4 rapid_in_metal 4000, ")
}

test "in any program, heavy passes and rapids agree with following each point" (seed: u64) {
  (plan, bends) = (Plan.new(seed), tours.tour(seed, plans.small_step))
  bites = tour_model.bites(plan, bends, 250)
  for index, found in program_findings(plan, bends, seed, 250) {
    (hazard, limit) = if bends[index].is_rapid {
      (Hazard.rapid_in_metal, 0.0)
    } else {
      (Hazard.heavy_pass, F64(plan.max_pass))
    }

    match depth_of(found, hazard) {
      some(depth) => expect bites[index] > limit and (depth - bites[index]).abs() < 1.0
      none => expect bites[index] < limit + 1.0
    }
  }
}

fn program_findings(
  plan: Plan,
  bends: [tours.Bend],
  seed: u64,
  pitch: Extent,
) -> List<List<Finding>> {
  setup = job_file.read_setup(tours.setup_text(plan, bends))
  find_in(job_of(program.read(setup, tours.program_text(bends, seed))), pitch)
}

test "G-code may go 0.005 into a wall or a floor, and never 0.01" {
  start = "G21 / G0 X13 Y13 / G1 Z-1"
  slight = each("Z-2.005", "X27.005 Y12.995", "X15 / Y15 / G2 J-1.0025 / J-1.0025 Z-2.005")
  expect gcode_findings(one_pocket, "{start} / {slight}") == ""
  expect gcode_findings(one_pocket, "{start} / Z-2.01") == "3 gouge 10"
  expect gcode_findings(one_pocket, "{start} / X27.01") == "3 gouge 1000"
  expect gcode_findings(one_pocket, "{start} / X15 / Y15 / G2 J-1.005") == "5 gouge 1000"
}

test "a gouge in G-code has its whole depth, and a wall that's only grazed doesn't add to it" {
  expect gcode_findings(one_pocket, "G21 / G0 X3 Y15 / Z0 / G1 X23 Z-2") == "3 gouge 1000"
  expect gcode_findings(one_pocket, "G21 / G0 X13 Y12.996 / G1 Z-1 / Z-2.5") == "3 gouge 500"
}

test "a whole circle isn't taken for a move straight up" {
  expect gcode_findings(open_floor, "G21 / G0 X20 Y15 / Z1 / G2 J6 {each("", "Z1.000001")}")
    == "3 clamp_strike 7000"
}

test "touching a clamp is a strike though the numbers round away from it" {
  setup = "clamp 3.001 4.001 9 9 8"
  expect gcode_findings(setup, "G21 / G0 X1.2014 Y1.6014 / Z1 / Z20") == "2 clamp_strike 7000"
  expect gcode_findings(setup, "G21 / G0 X1.195 Y1.593 / Z1 / Z20") == ""
}

test "in any program, the allowance and the clearance hold along the true curves" (seed: u64) {
  for step in [20, plans.small_step, 600_000] {
    (plan, bends) = (Plan.new(seed, step), tours.tour(seed, step))
    (surface, radius) = (plan_model.finished_surface(plan), F64(plan.diameter) / 2.0)
    for index, found in program_findings(plan, bends, seed, step) {
      bend = bends[index]
      is_upright = bend.center is none and bend.from.x == bend.to.x and bend.from.y == bend.to.y
      if index > 0 and is_upright and bend.from.z <= bend.to.z {
        expect found.is_empty()
        continue
      }

      path = Model.of(bend)
      least_gouge = path.depth_under(surface, radius - 10.0)
      match depth_of(found, :gouge) {
        some(depth) => {
          expect path.depth_under(surface, radius - 5.0) > 5.0
          expect least_gouge - 0.5 <= depth < path.depth_under(surface, radius + 2.0) + 1.5
        }
        none => expect least_gouge < 10.0
      }

      least_strike = path.depth_under(plan.clamps, radius)
      match depth_of(found, :clamp_strike) {
        some(depth) =>
          expect least_strike - 0.5 <= depth < path.depth_under(plan.clamps, radius + 5.0) + 1.5
        none => expect least_strike < 0.0
      }
    }
  }
}

test "apart from the allowance, straight moves get the same warnings as when typed" (seed: u64) {
  plan = Plan.new(seed)
  bends = plan.legs.map(leg => tours.Bend.of(leg))
  (surface, radius) = (plan_model.finished_surface(plan), F64(plan.diameter) / 2.0)
  in_gcode = program_findings(plan, bends, seed, 100)
  for index, typed in findings_of(plan, 100) {
    // It's within the allowance somewhere if a slightly thinner cutter would go much less deep.
    core = plan_model.depth_under(plan.legs[index], surface, radius - 10.0)
    for hazard in Hazard.all {
      if hazard is :gouge and (core < 10.0 or core < (depth_of(typed, :gouge) else 0.0) - 1.0) {
        continue
      }

      expect depth_of(in_gcode[index], hazard) == depth_of(typed, hazard)
    }
  }
}

test "in any program, going back the way that it came meets no metal" (seed: u64) {
  (plan, out) = (Plan { ..Plan.new(seed), max_pass: 1 }, tours.tour(seed, plans.small_step))
  back = out.reversed().map(bend => tours.Bend {
    is_rapid: bend.center is none,
    from: bend.to,
    to: bend.from,
    center: bend.center,
    is_clockwise: bend.center is not none and not bend.is_clockwise,
  })

  for found in program_findings(plan, out + back, seed, 50)[out.size..] {
    expect depth_of(found, :heavy_pass) is none and depth_of(found, :rapid_in_metal) is none
  }
}

// Each place is a number of steps along one straight line. Every fourth is in whole microns, so
// some of these moves could be typed, and the grid is so fine that many of its points are on their
// rims.
test "a line that's been cut, in any pieces, may be gone over by any rapids along it" (seed: u64) {
  var rng = random.new(seed)
  (x, y, z) = (rng.below(25), rng.below(25), -rng.below(3))
  (dx, dy, dz) = (rng.below(9) - 4, rng.below(9) - 4, rng.below(9) - 4)
  setup =
    "stock 0.024 0.024 0.03 / cutter 0.0{10 + rng.below(17)} / max-pass 1 / start X0 Y0 Z1 / end"
  steps = [0, rng.below(17), 16] + List.filled_by(4, _ => rng.below(17))
  var lines = "G21 G0 X{F64(x) / 1000.0} Y{F64(y) / 1000.0} / G1"
  for index, step in steps {
    if index == 3 { lines.add(" / G0") }
    for (letter, start, stride) in [(" / X", x, dx), ("Y", y, dy), ("Z", z, dz)] {
      lines.add("{letter}{(F64(4 * start + step * stride) / 4000.0).to_fixed(5)}")
    }
  }

  whole = job_file.read_setup(contents(setup))
  findings = find_in(job_of(program.read(whole, contents("{lines} / M2"))), 1)
  expect findings.size == 8 and findings.all(found => depth_of(found, :rapid_in_metal) is none)
}

test "an odd arc is checked like any other" {
  arc = each(
    "G3 I-3 Z-2",  // The rim stays on a point of the grid all the way round.
    "G3 I-3 X23.061 Z-2",
    "G2 I.000001 Z-2",
    "G2 I.000001 X23.061 Z-2",
    "G3 J.005 X23.051001 Z-2",
    "G3 J999999999 X30 Z-2",
  )
  start = "G21 / G0 X23.051 Y15.051 / Z0"
  expect gcode_findings(open_floor, "{start} / {arc} / G0 Z1") == ""
  expect gcode_findings(open_floor, "{start} / {arc}.001 / G0 Z1") == "3 heavy_pass 2001"
}
