// Generated typed jobs of every shape, for the tests of other modules.
//
// Each length is a whole number of steps and then a few microns more or less. So the cutter often
// runs exactly along a wall or a floor, or misses by a micron, as it does in real jobs.
import random
import ../geometry { mm_text }

// This makes the stock 2 to 4 mm across, which keeps its grid small.
pub const small_step = 500

pub data Spot { x: Int, y: Int, z: Int }
pub data Patch { left: Int, front: Int, right: Int, back: Int, top: Int }
pub data Leg { is_rapid: Bool, from: Spot, to: Spot }

// A job in microns. It shares no type with the program, so a model can work from it alone.
pub data Plan {
  size: Spot,
  diameter: Int,
  max_pass: Int,
  clamps: List<Patch>,
  finishes: List<Patch>,
  legs: List<Leg>,
}

type Dice { rng: random.Rng, step: Int }

// Returns a length from about `low` to about `high` steps.
fn Dice.length(edit self, low: Int, high: Int) -> Int {
  nudge = match @rng.below(8) {
    0 => -1
    1 => 1
    2 => @rng.below(@step)
    else => 0
  }

  (low + @rng.below(high - low + 1)) * @step + nudge
}

fn Dice.patch(edit self, top: Int) -> Patch {
  (left, front) = (@length(-3, 7), @length(-3, 7))
  (width, length) = (max(@length(0, 7), 1), max(@length(0, 7), 1))
  Patch { left, front, right: left + width, back: front + length, top }
}

fn Dice.spot(edit self) -> Spot {
  Spot { x: @length(-4, 11), y: @length(-4, 11), z: @length(-5, 4) }
}

// Any of the axes may stay put, so there are plunges, retracts, ramps and moves that go nowhere.
fn Dice.next_spot(edit self, from: Spot) -> Spot {
  to = @spot()
  match @rng.below(9) {
    0 => from
    1 => Spot { ..from, x: to.x }
    2 => Spot { ..from, y: to.y }
    3 | 4 => Spot { ..from, z: to.z }
    5 => Spot { ..to, z: from.z }
    6 => Spot { ..to, y: from.y }
    else => to
  }
}

pub fn Plan.new(seed: u64, step: Int = small_step) -> Plan {
  var dice = Dice { rng: random.new(seed), step }
  var plan = Plan {
    size: Spot { x: dice.length(4, 7), y: dice.length(4, 7), z: dice.length(2, 6) },
    diameter: max(dice.length(2, 5), 2 * step),
    max_pass: dice.length(1, 3),
    clamps: [],
    finishes: [],
    legs: [],
  }

  for _ in 0..dice.rng.below(3) { plan.clamps.push(dice.patch(dice.length(-3, 3))) }

  // Half of the jobs face the whole top, or nearly every cut would be a gouge.
  if dice.rng.below(2) == 0 {
    top = -dice.length(2, 6)
    plan.finishes.push(Patch { left: 0, front: 0, right: plan.size.x, back: plan.size.y, top })
  }

  for _ in 0..dice.rng.below(4) { plan.finishes.push(dice.patch(-dice.length(0, 6).abs())) }

  var from = dice.spot()
  for _ in 0..=dice.rng.below(8) {
    // Going back to an earlier spot takes the cutter where the metal is already gone.
    goes_back = not plan.legs.is_empty() and dice.rng.below(4) == 0
    to = if goes_back {
      plan.legs[dice.rng.below(plan.legs.size)].from
    } else {
      dice.next_spot(from)
    }

    plan.legs.push(Leg { is_rapid: dice.rng.below(3) == 0, from, to })
    from = to
  }

  plan
}

fn words(lengths: [Int]) -> Text { lengths.map(length => mm_text(length)).join(" ") }

fn Patch.words(self, last: Int) -> Text { words([@left, @front, @right, @back, last]) }

// Leaves out the axes that stay put, unless they all do.
fn Leg.text(self) -> Text {
  var text = if @is_rapid { "rapid" } else { "cut" }
  if @to.x != @from.x or @to == @from { text.add(" X{mm_text(@to.x)}") }
  if @to.y != @from.y { text.add(" Y{mm_text(@to.y)}") }
  if @to.z != @from.z { text.add(" Z{mm_text(@to.z)}") }
  text
}

// Returns the job's file. Its last line is `end`, and the moves come just before that.
pub fn Plan.text(self) -> Text {
  start = @legs[0].from
  var lines: List<Text> = [
    "stock {words([@size.x, @size.y, @size.z])}",
    "cutter {mm_text(@diameter)}",
    "max-pass {mm_text(@max_pass)}",
    "start X{mm_text(start.x)} Y{mm_text(start.y)} Z{mm_text(start.z)}",
  ]
  for clamp in @clamps { lines.push("clamp {clamp.words(clamp.top)}") }
  for finish in @finishes { lines.push("finish {finish.words(-finish.top)}") }
  for leg in @legs { lines.push(leg.text()) }
  lines.push("end")
  lines.join("\n")
}
