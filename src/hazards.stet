// The four things that can be wrong with a move.
part hazard_proof, hazard_rules

import ./allowance { Allowance }
import ./chords { chord_of, chords_of }
import ./course { Course }
import ./finish { Finish, are_tiles_of, finished_z, has_top }
import ./geometry { Area, Extent, Length, Point, Position, max_length }
import ./job { Move, Setup }
import ./plain_sweep { Diameter, PlainSweep }
import ./resolution { is_on_grid }
import ./statement { Block, Motion, Plateau }
import ./stock { Stock }
import ./sweep { Sweep }

pub type Hazard = clamp_strike | rapid_in_metal | gouge | heavy_pass

// A hazard at its worst in one move. `depth` is how far the cutter is under the top of the clamp,
// the metal or the finished surface, and `moment` is the fraction of the move at which that's so.
pub data Finding { hazard: Hazard, depth: Int, spot: Point, moment: F64 }

// Runs the moves in order, and returns the findings of each, the most dangerous first.
pub fn find_all(setup: Setup, moves: [Move], finish: Finish, pitch: Extent) -> List<List<Finding>> {
  proved require are_tiles_of(finish.tiles, setup.block, setup.finishes)
  proved require every i in 1..moves.size { moves[i].from == moves[i - 1].to }

  claim result.size == moves.size
  claim every index, found in result { are_right(found, setup, moves, index, pitch) }

  var metal = resolution.uncut_stock(setup.block, pitch), findings = List<List<Finding>>()
  for index in 0..moves.size {
    // The grid holds just the metal that the moves so far have left.
    invariant has_whole_grid(metal, setup.block, pitch)
      and metal.is_left_by(sweeps(setup, moves)[..index])
    invariant findings.size == index
    invariant every i in 0..index { are_right(findings[i], setup, moves, i, pitch) }

    found = find_at(edit metal, setup, moves, index, finish, pitch)
    spec earlier = findings
    spec latest = found
    findings.push(found)
    proof one_more_is_right(findings, earlier, latest, setup, moves, pitch)
  }

  findings
}

fn find_at(
  edit metal: Stock,
  setup: Setup,
  moves: [Move],
  index: Size,
  finish: Finish,
  pitch: Extent,
) -> List<Finding> {
  proved require are_tiles_of(finish.tiles, setup.block, setup.finishes)
  proved require index < moves.size and (index == 0 or moves[index].from == moves[index - 1].to)
  proved require has_whole_grid(metal, setup.block, pitch)
    and metal.is_left_by(sweeps(setup, moves)[..index])

  claim are_right(result, setup, moves, index, pitch)
  claim has_whole_grid(metal, setup.block, pitch)
    and metal.is_left_by(sweeps(setup, moves)[..index + 1])

  move = moves[index]
  is_retract = index > 0 and stays_within_start(move)

  // Beside a move that isn't plain, it's only tested that a retract meets no metal, so that cut is
  // still made.
  if is_retract and move.exact_course is none and moves[index - 1].exact_course is none {
    proof rising_takes_nothing(metal, setup, moves, index, pitch)
    return []
  }

  spec before = metal
  found = find_in_move(edit metal, setup, finish, move, is_retract)
  proof cut_is_judged(before, metal, found, setup, move, sweeps(setup, moves)[..index], pitch)
  found
}

fn find_in_move(
  edit metal: Stock,
  setup: Setup,
  finish: Finish,
  move: Move,
  is_retract: Bool,
) -> List<Finding> {
  proved require are_tiles_of(finish.tiles, setup.block, setup.finishes)

  claim if is_retract {
    has_no_contact(result)
  } else {
    has_right_contacts(result, chords_of(move, setup), move.exact_course is not none, setup)
  }

  claim metal.is_cut_from(old metal, Sweep.of(move, setup))
  claim shows_cut(result, old metal, metal, setup, move)

  bite = bite_finding(edit metal, Sweep.of(move, setup), move.motion, setup.max_pass)
  if is_retract { return [bite].filter_map(each => each) }

  chords = chords_of(move, setup)
  found = [
    clamp_strike(chords, setup, move.exact_course is not none),
    gouge(chords, setup, finish),
    bite,
  ].filter_map(each => each)
  found.sorted_by(finding => Int(finding.hazard))
}

// Going straight up reaches nothing that the move before it hadn't, so that one takes the blame.
fn stays_within_start(move: Move) -> Bool {
  if move.from.point() != move.to.point() or move.to.z < move.from.z { return false }
  Course { from, to, turn } = move.exact_course else return true
  turn is none and from.x == to.x and from.y == to.y and to.z >= from.z
}

// Just touching a clamp counts, at its side or its top. If the chords may stray from the move, it
// may touch where they don't.
fn clamp_strike(chords: [PlainSweep], setup: Setup, may_stray: Bool) -> Finding? {
  proved require chords.size > 0 and every chord in chords { chord.diameter == setup.diameter }

  claim result is none or result?.hazard == :clamp_strike
  claim every depth: Int {
    reaches(result, depth) == any chord in chords { strikes(chord, setup, may_stray, depth) }
  }

  diameter = setup.diameter + if may_stray { plain_sweep.max_widening } else { 1 }
  clamps = within_reach(chords, diameter, setup.clamps)
  var found = List<Finding?>()
  for index, chord in chords {
    invariant found.size == index and are_all(found, :clamp_strike)
    invariant every i in 0..index {
      every depth: Int {
        reaches(found[i], depth) == strikes(chords[i], setup, may_stray, depth)
      }
    }

    found.push(deepest_under(PlainSweep { ..chord, diameter }, clamps, :clamp_strike, min_depth: 0))
  }

  worst_along(found)
}

fn gouge(chords: [PlainSweep], setup: Setup, finish: Finish) -> Finding? {
  proved require are_tiles_of(finish.tiles, setup.block, setup.finishes)
  proved require chords.size > 0 and every chord in chords { chord.diameter == setup.diameter }

  claim result is none or result?.hazard == :gouge
  claim every depth: Int {
    if any chord in chords { surely_gouges(chord, setup, depth) } { reaches(result, depth) }
  }

  claim every depth: Int {
    if reaches(result, depth) {
      any chord in chords {
        gouges(chord, setup, depth) and surely_gouges(chord, setup, 1)
      }
    }
  }

  tiles = within_reach(chords, setup.diameter, finish.tiles)
  var found = List<Finding?>()
  for chord in chords {
    worst = gouge_in_chord(chord, tiles, allowance.for_chord(setup.language))
    proof gouge_is_judged(worst, chord, setup, tiles, finish.tiles)
    found.push(worst)
  }

  worst_along(found)
}

// The allowance decides which tiles are gouged, and takes nothing off the depth.
fn gouge_in_chord(chord: PlainSweep, tiles: [Plateau], allowed: Allowance) -> Finding? {
  claim result is none or result?.hazard == :gouge
  claim is_gouge_in(result, chord, tiles, allowed)

  core = core_of(chord, allowed)
  gouged =
    within_reach([chord], chord.diameter, tiles).filter(tile => goes_under(core, tile, allowed + 1))
  prove every depth: Int {
    if gets_under(core, tiles, max(depth, allowed + 1)) { gets_under(chord, gouged, max(depth, 1)) }
  } by {
    prove gets_under(core, gouged, max(depth, allowed + 1))
    prove every tile in gouged {
      if core.overlaps_below(tile.area, tile.top - max(depth, allowed + 1) + 1) {
        chord.overlaps_below(tile.area, tile.top - max(depth, 1) + 1)
      }
    } by {
      plain_sweep.wider_overlaps(core, chord, tile.area, tile.top - max(depth, allowed + 1) + 1)
    }
  }

  deepest_under(chord, gouged, :gouge, min_depth: 1)
}

fn core_of(chord: PlainSweep, allowed: Allowance) -> PlainSweep {
  PlainSweep { ..chord, diameter: allowance.core_diameter(chord.diameter, allowed) }
}

fn goes_under(sweep: PlainSweep, plateau: Plateau, depth: Int) -> Bool {
  claim result == sweep.overlaps_below(plateau.area, plateau.top - depth + 1)

  span = sweep.span_across(plateau.area) else return false
  plateau.top - sweep.lowest_across(plateau.area, span) >= depth
}

// Leaves out the plateaus that are clear of all the chords, which is quicker than trying each.
fn within_reach(chords: [PlainSweep], diameter: Diameter, plateaus: [Plateau]) -> List<Plateau> {
  proved require chords.size > 0

  claim every chord in chords { are_alike_for(chord, diameter, result, plateaus) }

  var low = chords[0].from, high = chords[0].from
  for chord in chords {
    low = low.least(chord.from).least(chord.to)
    high = high.most(chord.from).most(chord.to)
  }

  near = plateaus.filter(plateau => is_near(plateau, low, high, diameter))
  prove every chord in chords { are_alike_for(chord, diameter, near, plateaus) } by {
    only_near_ones_count(chord, diameter, low, high, near, plateaus)
  }

  near
}

// The cutter's center stays in the box from `low` to `high`.
fn is_near(plateau: Plateau, low: Position, high: Position, diameter: Diameter) -> Bool {
  area = plateau.area
  plateau.top >= low.z
    and 2 * max(area.left - high.x, low.x - area.right) < diameter
    and 2 * max(area.front - high.y, low.y - area.back) < diameter
}

// Takes what was found in each chord of a move. On a level arc many are equally deep, and the
// middle one of those shows it best.
fn worst_along(found: [Finding?]) -> Finding? {
  claim if result is some(worst) {
    any each in found { each?.hazard == worst.hazard }
  }

  claim every depth: Int {
    reaches(result, depth) == any each in found { reaches(each, depth) }
  }

  var deepest = List<(Size, Finding)>()
  for index, each in found {
    invariant every entry in deepest {
      entry.0 < index
        and identical(found[entry.0], some(entry.1))
        and entry.1.depth == deepest[0].1.depth
    }

    finding = each else continue
    if deepest.first() is some((_, known)) {
      if finding.depth < known.depth { continue }
      if finding.depth > known.depth { deepest.clear() }
    }

    deepest.push((index, finding))
  }

  (index, worst) = try deepest.get(deepest.size / 2)
  Finding { ..worst, moment: (F64(index) + worst.moment) / F64(found.size) }
}

// Finds where the cutter goes farthest under the top of any of `plateaus`.
fn deepest_under(
  sweep: PlainSweep,
  plateaus: [Plateau],
  hazard: Hazard,
  min_depth: Int,
) -> Finding? {
  claim if result is some(worst) {
    worst.hazard == hazard and worst.depth >= min_depth and gets_under(sweep, plateaus, worst.depth)
  }

  claim not gets_under(
    sweep,
    plateaus,
    if result is some(worst) { worst.depth + 1 } else { min_depth },
  )

  claim every depth: Int {
    reaches(result, depth) == gets_under(sweep, plateaus, max(depth, min_depth))
  }

  var worst: Finding? = none, depth_to_beat = min_depth - 1
  for plateau in plateaus {
    invariant depth_to_beat == (worst?.depth else min_depth - 1)

    if plateau.top - min(sweep.from.z, sweep.to.z) <= depth_to_beat { continue }
    span = sweep.span_across(plateau.area) else continue
    depth = plateau.top - sweep.lowest_across(plateau.area, span)
    if depth <= depth_to_beat { continue }

    moment = sweep.lowest_moment(span)
    spot = plateau.area.nearest_point(sweep.position_at(moment).point())
    worst = Finding { hazard, depth, spot, moment }
    depth_to_beat = depth
  }

  worst
}

// Makes the cut. A rapid removes metal too, as it would on the machine.
fn bite_finding(edit metal: Stock, sweep: Sweep, motion: Motion, max_pass: Extent) -> Finding? {
  bite = try metal.cut(sweep)
  hazard = try bite_hazard(motion, bite.depth > max_pass)
  Finding { hazard, depth: bite.depth, spot: bite.spot, moment: sweep.moment_over(bite.spot) }
}

table bite_hazard(motion: Motion, is_over_limit: Bool) -> Hazard? {
  :rapid | _     => :rapid_in_metal
  :cut   | true  => :heavy_pass
  :cut   | false => none
}
