import ./testing/jobs { check_program, check_tour, run_of }
import ./testing/plan_model
import ./testing/plans { Patch, Plan }
import ./testing/tour_model { Model }
import ./testing/tours

// Returns the Z of any gouge at each of `ys`, across a wall at Y10 that has a pocket 2 deep behind
// it.
fn gouged_at(moves: Str, ys: [Length]) -> List<Int?> {
  setup = "stock 20 20 10 / cutter 6 / max-pass 3 / finish 0 10 20 20 2 / start X0 Y0 Z5 / end"
  run = run_of(check_program(setup, "G21 / {moves} / M2"))
  gouged_to(run, playhead.ending(run), [10_000], ys)
}

const across_wall: List<Length> = List.filled_by(14, i => Length(9988 + i))

test "a gouge of 0.01 mm into a wall is drawn at its whole width" {
  expect gouged_at("G0 X5 Y12.99 / G1 Z-2 / X15", across_wall)
    == across_wall.map(y => if 9990 < y <= 10_000 { some(-2000) } else { none })
}

test "a move that gouges a floor doesn't have the wall that it grazes drawn as a gouge" {
  expect gouged_at("G0 X5 Y12.995 / G1 Z-2.5 / X15", across_wall)
    == across_wall.map(y => if y > 10_000 { some(-2500) } else { none })
}

test "a ramp is drawn as a gouge only where it's beyond the allowance" {
  expect gouged_at("G0 X3 Y15 / G1 Z-2 / X20 Z-2.008", [15_000]) == [none]
  expect gouged_at("G0 X3 Y15 / G1 Z-2 / X20 Z-2.017", [15_000]) == [-2010]
}

test "a cut right through a floor that's thinner than the allowance is drawn as a gouge" {
  setup = "stock 20 20 2.001 / cutter 6 / max-pass 3 / finish 0 0 20 20 2 / start X9 Y9 Z5 / end"
  run = run_of(check_program(setup, "G21 G1 Z-3 M2"))
  expect gouged_to(run, playhead.ending(run), [9000], [9000]) == [-3000]
}

// Returns the parts of the surface that are within `reach` of a point, along each axis.
fn around(surface: [Patch], x: Int, y: Int, reach: Int) -> List<Patch> {
  surface
    .map(patch => Patch {
      left: max(patch.left, x - reach),
      front: max(patch.front, y - reach),
      right: min(patch.right, x + reach),
      back: min(patch.back, y + reach),
      top: patch.top,
    })
    .filter(patch => patch.left <= patch.right and patch.front <= patch.back)
}

test "in any program, a point is drawn as gouged if it plainly is, and not if it's only grazed" (
  seed: u64,
) {
  (plan, bends) = (Plan.new(seed, 20), tours.tour(seed, 20))
  run = run_of(check_tour(plan, bends, seed))
  (surface, radius) = (plan_model.finished_surface(plan), F64(plan.diameter) / 2.0)
  paths = bends.map(bend => Model.of(bend))
  lines: List<Length> = List.filled_by(11, i => Length(1 + 7 * i))
  for index, z in gouged_to(run, playhead.ending(run), lines, lines) {
    (x, y) = (lines[index % lines.size], lines[index / lines.size])
    under = around(surface, x, y, 0)
    if z is not none {
      expect paths.any(path => path.depth_under(around(surface, x, y, 6), radius - 4.99) > 5.0)
    } else if under.all(patch => patch.top > -plan.size.z) {
      expect paths.all(path => under.any(patch => path.depth_under([patch], radius - 10.0) < 10.0))
    }
  }
}
