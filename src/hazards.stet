// The four things that can be wrong with a move.
part hazard_rules

import ./course { Course }
import ./finish { Finish, are_tiles_of, finished_z, has_top }
import ./geometry { Area, Extent, Length, Point, max_length }
import ./job { Move, Setup }
import ./resolution { is_on_grid }
import ./statement { Block, Motion, Plateau }
import ./stock { Stock }
import ./swath { Swath }
import ./sweep { Sweep }

pub type Hazard = clamp_strike | rapid_in_metal | gouge | heavy_pass

// A hazard at its worst in one move. `depth` is how far the cutter is under the top of the clamp,
// the metal or the finished surface, and `moment` is the fraction of the move at which that's so.
pub data Finding { hazard: Hazard, depth: Int, spot: Point, moment: F64 }

// Runs the moves in order, and returns the findings of each, the most dangerous first.
pub fn find_all(setup: Setup, moves: [Move], finish: Finish, pitch: Extent) -> List<List<Finding>> {
  proved require are_tiles_of(finish.tiles, setup.block, setup.finishes)
  proved require every i in 1..moves.size { moves[i].from == moves[i - 1].to }

  claim result.size == moves.size
  claim every index, found in result { are_right(found, setup, moves, index, pitch) }

  var metal = resolution.uncut_stock(setup.block, pitch), findings = List<List<Finding>>()
  for index, move in moves {
    // The grid holds just the metal that the moves so far have left.
    invariant is_grid_of(metal, setup.block, pitch)
      and metal.is_left_by(paths(setup, moves)[..index])

    is_retract = index > 0 and stays_within_start(move)
    if is_retract and move.curve is none and moves[index - 1].curve is none {
      proof rising_takes_nothing(metal, setup, moves, index, pitch)
      findings.push([])
    } else {
      spec before = metal
      found = find_in_move(edit metal, setup, finish, move, is_retract)
      proof cut_is_judged(before, metal, found, setup, move, paths(setup, moves)[..index], pitch)
      findings.push(found)
    }
  }

  findings
}

fn find_in_move(
  edit metal: Stock,
  setup: Setup,
  finish: Finish,
  move: Move,
  is_retract: Bool,
) -> List<Finding> {
  proved require are_tiles_of(finish.tiles, setup.block, setup.finishes)

  claim if is_retract {
    has_no_contact(result)
  } else {
    has_right_contacts(result, setup.chord(move), setup)
  }

  claim metal.is_cut_from(old metal, setup.path(move))
  claim shows_cut(result, old metal, metal, setup, move)

  bite = bite_finding(edit metal, setup.path(move), move.motion, setup.max_pass)
  if is_retract { return [bite].filter_map(each => each) }

  path = setup.chord(move)
  prove every depth: Int {
    gets_under(path, finish.tiles, max(depth, 1)) == gouges(path, setup, depth)
  } by {
    tiles_stand_for_surface(path, setup, finish.tiles, depth)
  }

  found = [clamp_strike(path, setup.clamps), gouge(path, finish), bite].filter_map(each => each)
  found.sorted_by(finding => Int(finding.hazard))
}

// Going straight up reaches nothing that the move before it hadn't, so that one takes the blame.
fn stays_within_start(move: Move) -> Bool {
  Course { from, to, turn } = move.course()
  turn is none and from.x == to.x and from.y == to.y and to.z >= from.z
}

// Just touching a clamp counts, at its side or its top.
fn clamp_strike(path: Sweep, clamps: [Plateau]) -> Finding? {
  deepest_under(Sweep { ..path, diameter: path.diameter + 1 }, clamps, :clamp_strike, min_depth: 0)
}

fn gouge(path: Sweep, finish: Finish) -> Finding? {
  deepest_under(path, finish.tiles, :gouge, min_depth: 1)
}

// Finds where the cutter goes farthest under the top of any of `plateaus`.
fn deepest_under(path: Sweep, plateaus: [Plateau], hazard: Hazard, min_depth: Int) -> Finding? {
  claim if result is some(worst) {
    worst.hazard == hazard and worst.depth >= min_depth and gets_under(path, plateaus, worst.depth)
  }

  claim not gets_under(
    path,
    plateaus,
    if result is some(worst) { worst.depth + 1 } else { min_depth },
  )

  var worst: Finding? = none, depth_to_beat = min_depth - 1
  for plateau in plateaus {
    invariant depth_to_beat == (worst?.depth else min_depth - 1)

    if plateau.top - min(path.from.z, path.to.z) <= depth_to_beat { continue }
    span = path.span_across(plateau.area) else continue
    depth = plateau.top - path.lowest_across(plateau.area, span)
    if depth <= depth_to_beat { continue }

    moment = path.lowest_moment(span)
    spot = plateau.area.nearest_point(path.position_at(moment).point())
    worst = Finding { hazard, depth, spot, moment }
    depth_to_beat = depth
  }

  worst
}

// Makes the cut. A rapid removes metal too, as it would on the machine.
fn bite_finding(edit metal: Stock, path: Swath, motion: Motion, max_pass: Extent) -> Finding? {
  bite = try metal.cut(path)
  hazard = try bite_hazard(motion, bite.depth > max_pass)
  Finding { hazard, depth: bite.depth, spot: bite.spot, moment: path.moment_over(bite.spot) }
}

table bite_hazard(motion: Motion, is_over_limit: Bool) -> Hazard? {
  :rapid | _     => :rapid_in_metal
  :cut   | true  => :heavy_pass
  :cut   | false => none
}
