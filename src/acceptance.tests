import random
import ./testing/jobs { run_of }
import ./testing/plan_model
import ./testing/plans { Leg, Patch, Plan, Spot }

// Passes that cross the stock and one another, so that how much each takes depends on the others.
fn passes(edit rng: random.Rng) -> List<Leg> {
  List.filled_by(2 + rng.below(4), _ => {
    from = Spot { x: -1500, y: 250 * rng.below(9), z: -250 * rng.below(8) }
    Leg {
      is_rapid: false,
      from,
      to: Spot { x: 500 * rng.below(7), y: 250 * rng.below(9), z: from.z - 100 * rng.below(2) },
    }
  })
}

// The tool goes over the top from each pass to the next, and nothing is a gouge.
fn plan_of(cuts: [Leg]) -> Plan {
  var legs = List<Leg>(), at = Spot { x: 0, y: 0, z: 1000 }
  for cut in cuts {
    for to in [Spot { ..cut.from, z: 1000 }, cut.from, cut.to, Spot { ..cut.to, z: 1000 }] {
      legs.push(Leg { is_rapid: false, from: at, to })
      at = to
    }
  }

  finishes: List<Patch> = [Patch { left: 0, front: 0, right: 2000, back: 2000, top: -2000 }]
  size = Spot { x: 2000, y: 2000, z: 1500 }
  Plan { size, diameter: 1000, max_pass: 200, clamps: [], finishes, legs }
}

// Deletes a pass, swaps two, adds one, or moves one's end a little.
fn revise(edit cuts: List<Leg>, edit rng: random.Rng) {
  at = rng.below(cuts.size)
  match rng.below(5) {
    0 => if cuts.size > 1 { cuts.remove(at) }
    1 => cuts.swap(at, rng.below(cuts.size))
    2 => cuts.insert(at, passes(edit rng)[0])
    3 => cuts[at].to.z += rng.below(7) - 3
    else => cuts[at].to.y += 50 * rng.below(5) - 100
  }
}

// Returns the most that any point of the grid loses to `move`, beyond what it lost to `was`.
fn most_added(plan: Plan, move: Size, earlier: Plan, was: Size) -> F64 {
  var most = 0.0
  for x in plan_model.lines(plan.size.x, 100) {
    for y in plan_model.lines(plan.size.y, 100) {
      most =
        max(most, plan_model.bites_at(plan, x, y)[move] - plan_model.bites_at(earlier, x, y)[was])
    }
  }

  most
}

fn heavy_moves(report: Report) -> List<Size> {
  run = run_of(report)
  List
    .filled_by(run.findings.size, move => Size(move))
    .filter(move => is_allowed(run.findings[move]))
}

test "after any edits, a pass stays accepted just when it takes no more from any spot" (seed: u64) {
  var rng = random.new(seed), cuts = passes(edit rng)
  earlier = plan_of(cuts)
  for _ in 0..=rng.below(3) { revise(edit cuts, edit rng) }
  plan = plan_of(cuts)
  (before, after) = (Report.check(earlier.text()), Report.check(plan.text()))
  accepted = heavy_moves(before)
  kept = carried_over(Set.of(accepted), before, after)
  for move in heavy_moves(after) {
    was = accepted.first_where(each => earlier.legs[each] == plan.legs[move]) else {
      expect not kept.has(move)
      continue
    }

    // Under a micron more may or may not show, as the heights are rounded.
    added = most_added(plan, move, earlier, was)
    expect if kept.has(move) { added < 1.0 - plan_model.noise } else { added > plan_model.noise }
  }
}
