// Where the pictures show a gouge. This decides no warning, since hazards.stet has done that.
//
// Metal that's gone from under the finished surface isn't enough to tell, since it may be within
// the allowance. So only the moves that have the warning count, and of their cuts only what's
// beyond the allowance.
import ./allowance { Allowance }
import ./finish { Finish }
import ./geometry { Extent, Length, Point, max_length }
import ./plain_sweep { Diameter }
import ./playhead { Playhead }
import ./report { Run }
import ./stock { Stock }
import ./sweep { Sweep }

// Returns the Z that each point is gouged down to, if it is, with a row for each of `ys`.
pub fn gouged_to(run: Run, at: Playhead, xs: [Length], ys: [Length]) -> List<Int?> {
  require at.move < run.job.moves.size

  // No gouge is drawn until a move has that warning.
  claim if every found in run.findings[..at.move + 1] {
    every finding in found { finding.hazard is not :gouge }
  } {
    every z in result { z is none }
  }

  cuts = gouging_cuts(run, at)
  if cuts.is_empty() { return List.filled(xs.size * ys.size, none) }

  setup = run.job.setup
  allowed = allowance.for_move(setup.language)
  by_cutter = cut_by(cuts, setup.diameter, xs, ys)
  by_core = if allowed == 0 {
    copy by_cutter
  } else {
    cut_by(cuts, allowance.core_diameter(setup.diameter, allowed), xs, ys)
  }

  List.filled_by(xs.size * ys.size, index => {
    point = Point { x: xs[index % xs.size], y: ys[index / xs.size] }
    gouged_z(run, point, by_cutter.heights[index], by_core.heights[index], allowed)
  })
}

fn has_gouge(run: Run, move: Int) -> Bool {
  run.findings.get(move) is some(found) and found.any(finding => finding.hazard is :gouge)
}

fn gouging_cuts(run: Run, at: Playhead) -> List<Sweep> {
  claim result.is_empty() or any move in 0..=at.move { has_gouge(run, move) }

  var cuts = List<Sweep>()
  for move in 0..at.move {
    if has_gouge(run, move) { cuts.push(run.sweep(move)) }
  }

  if at != playhead.beginning and has_gouge(run, at.move) { cuts.push(at.sweep_so_far(run)) }
  cuts
}

// This stock has no bottom, so that a gouge right through a thin floor keeps its depth.
fn cut_by(cuts: [Sweep], diameter: Diameter, xs: [Length], ys: [Length]) -> Stock {
  var metal = Stock.new(xs, ys, -max_length)
  for sweep in cuts { _ = metal.cut(sweep.with_diameter(diameter)) }
  metal
}

// The heights are those left by the whole cutter, and by its core, which is the allowance in from
// its rim. The rim may graze a wall, so it counts only away from one. Between them, the two show
// the whole width of a gouge that goes twice the allowance into a wall.
fn gouged_z(run: Run, point: Point, by_cutter: Int, by_core: Int, allowed: Allowance) -> Int? {
  if by_cutter == 0 { return none }
  finished = try run.finish.z_at(point)
  if finished <= -run.job.setup.block.thickness { return none }
  is_by_rim = by_cutter < by_core and is_clear_of_walls(run.finish, point, finished, allowed)
  lowest = if is_by_rim { by_cutter } else { by_core }
  if lowest < finished - allowed { lowest } else { none }
}

// Says whether the finished surface stays as high as `top` for more than the allowance all round.
fn is_clear_of_walls(finish: Finish, point: Point, top: Int, allowed: Allowance) -> Bool {
  [(-1, -1), (-1, 1), (1, -1), (1, 1)].all(((right, back)) => {
    x = Extent.of(point.x + right * allowed) else return false
    y = Extent.of(point.y + back * allowed) else return false
    finish.z_at(Point { x, y }) is some(z) and z >= top
  })
}
