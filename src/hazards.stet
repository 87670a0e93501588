// The four things that can be wrong with a move.
part hazard_rules

import ./course { Course }
import ./finish { Finish, are_tiles_of, finished_z, has_top }
import ./geometry { Area, Extent, Length, Point, Position, max_length }
import ./job { Language, Move, Setup }
import ./resolution { is_on_grid }
import ./statement { Block, Motion, Plateau }
import ./stock { Stock }
import ./swath { Swath }
import ./sweep { Sweep }

pub type Hazard = clamp_strike | rapid_in_metal | gouge | heavy_pass

// A hazard at its worst in one move. `depth` is how far the cutter is under the top of the clamp,
// the metal or the finished surface, and `moment` is the fraction of the move at which that's so.
pub data Finding { hazard: Hazard, depth: Int, spot: Point, moment: F64 }

// Runs the moves in order, and returns the findings of each, the most dangerous first.
pub fn find_all(setup: Setup, moves: [Move], finish: Finish, pitch: Extent) -> List<List<Finding>> {
  proved require are_tiles_of(finish.tiles, setup.block, setup.finishes)
  proved require every i in 1..moves.size { moves[i].from == moves[i - 1].to }

  claim result.size == moves.size
  claim every index, found in result { are_right(found, setup, moves, index, pitch) }

  var metal = resolution.uncut_stock(setup.block, pitch), findings = List<List<Finding>>()
  for index, move in moves {
    // The grid holds just the metal that the moves so far have left.
    invariant is_grid_of(metal, setup.block, pitch)
      and metal.is_left_by(paths(setup, moves)[..index])

    is_retract = index > 0 and stays_within_start(move)
    if is_retract and move.curve is none and moves[index - 1].curve is none {
      proof rising_takes_nothing(metal, setup, moves, index, pitch)
      findings.push([])
    } else {
      spec before = metal
      found = find_in_move(edit metal, setup, finish, move, is_retract)
      proof cut_is_judged(before, metal, found, setup, move, paths(setup, moves)[..index], pitch)
      findings.push(found)
    }
  }

  findings
}

fn find_in_move(
  edit metal: Stock,
  setup: Setup,
  finish: Finish,
  move: Move,
  is_retract: Bool,
) -> List<Finding> {
  proved require are_tiles_of(finish.tiles, setup.block, setup.finishes)

  claim if is_retract {
    has_no_contact(result)
  } else {
    has_right_contacts(result, setup.chords(move), move.curve is not none, setup)
  }

  claim metal.is_cut_from(old metal, setup.path(move))
  claim shows_cut(result, old metal, metal, setup, move)

  bite = bite_finding(edit metal, setup.path(move), move.motion, setup.max_pass)
  if is_retract { return [bite].filter_map(each => each) }

  chords = setup.chords(move)
  found =
    [clamp_strike(chords, setup, move), gouge(chords, setup, finish), bite].filter_map(each => each)
  found.sorted_by(finding => Int(finding.hazard))
}

// Going straight up reaches nothing that the move before it hadn't, so that one takes the blame.
fn stays_within_start(move: Move) -> Bool {
  Course { from, to, turn } = move.course()
  turn is none and from.x == to.x and from.y == to.y and to.z >= from.z
}

// Just touching a clamp counts, at its side or its top. A curve may touch where its chords don't.
fn clamp_strike(chords: [Sweep], setup: Setup, move: Move) -> Finding? {
  diameter = setup.diameter + 1 + if move.curve is none { 0 } else { 2 * course.max_stray }
  clamps = within_reach(chords, diameter, setup.clamps)
  worst_along(chords.map(chord => {
    deepest_under(Sweep { ..chord, diameter }, clamps, :clamp_strike, min_depth: 0)
  }))
}

// How far the cutter may go into a wall or a floor, in microns. For G-code that has to be at least
// 5 and under 10, even where a chord strays.
table allowance(language: Language) -> Int {
  :typed => 0
  :gcode => 5 + course.max_stray
}

fn gouge(chords: [Sweep], setup: Setup, finish: Finish) -> Finding? {
  proved require are_tiles_of(finish.tiles, setup.block, setup.finishes)

  prove every chord in chords {
    every depth: Int {
      gets_under(chord, finish.tiles, max(depth, 1)) == gouges(chord, setup, depth)
    }
  } by {
    tiles_stand_for_surface(chord, setup, finish.tiles, depth)
  }

  tiles = within_reach(chords, setup.diameter, finish.tiles)
  worst_along(chords.map(chord => gouge_in_chord(chord, tiles, allowance(setup.language))))
}

// The allowance decides which tiles are gouged, and takes nothing off the depth.
fn gouge_in_chord(chord: Sweep, tiles: [Plateau], allowed: Int) -> Finding? {
  core = Sweep { ..chord, diameter: max(chord.diameter - 2 * allowed, 1) }
  gouged =
    tiles.filter(tile => deepest_under(core, [tile], :gouge, min_depth: allowed + 1) is not none)
  deepest_under(chord, gouged, :gouge, min_depth: 1)
}

// Leaves out the plateaus that are clear of a whole move, so they aren't tried with each chord.
fn within_reach(chords: [Sweep], diameter: Int, plateaus: [Plateau]) -> List<Plateau> {
  var low = chords[0].from, high = chords[0].from
  for chord in chords {
    low = Position {
      x: min(low.x, chord.to.x),
      y: min(low.y, chord.to.y),
      z: min(low.z, chord.to.z),
    }

    high = Position { ..high, x: max(high.x, chord.to.x), y: max(high.y, chord.to.y) }
  }

  plateaus.filter(plateau => {
    area = plateau.area
    plateau.top >= low.z
      and 2 * max(area.left - high.x, low.x - area.right) < diameter
      and 2 * max(area.front - high.y, low.y - area.back) < diameter
  })
}

// Takes what was found in each chord of a move. On a level arc many are equally deep, and the
// middle one of those shows it best.
fn worst_along(found: [Finding?]) -> Finding? {
  var deepest = List<(Size, Finding)>()
  for index, each in found {
    finding = each else continue
    if deepest.first() is some((_, known)) {
      if finding.depth < known.depth { continue }
      if finding.depth > known.depth { deepest.clear() }
    }

    deepest.push((index, finding))
  }

  (index, worst) = try deepest.get(deepest.size / 2)
  Finding { ..worst, moment: (F64(index) + worst.moment) / F64(found.size) }
}

// Finds where the cutter goes farthest under the top of any of `plateaus`.
fn deepest_under(path: Sweep, plateaus: [Plateau], hazard: Hazard, min_depth: Int) -> Finding? {
  claim if result is some(worst) {
    worst.hazard == hazard and worst.depth >= min_depth and gets_under(path, plateaus, worst.depth)
  }

  claim not gets_under(
    path,
    plateaus,
    if result is some(worst) { worst.depth + 1 } else { min_depth },
  )

  var worst: Finding? = none, depth_to_beat = min_depth - 1
  for plateau in plateaus {
    invariant depth_to_beat == (worst?.depth else min_depth - 1)

    if plateau.top - min(path.from.z, path.to.z) <= depth_to_beat { continue }
    span = path.span_across(plateau.area) else continue
    depth = plateau.top - path.lowest_across(plateau.area, span)
    if depth <= depth_to_beat { continue }

    moment = path.lowest_moment(span)
    spot = plateau.area.nearest_point(path.position_at(moment).point())
    worst = Finding { hazard, depth, spot, moment }
    depth_to_beat = depth
  }

  worst
}

// Makes the cut. A rapid removes metal too, as it would on the machine.
fn bite_finding(edit metal: Stock, path: Swath, motion: Motion, max_pass: Extent) -> Finding? {
  bite = try metal.cut(path)
  hazard = try bite_hazard(motion, bite.depth > max_pass)
  Finding { hazard, depth: bite.depth, spot: bite.spot, moment: path.moment_over(bite.spot) }
}

table bite_hazard(motion: Motion, is_over_limit: Bool) -> Hazard? {
  :rapid | _     => :rapid_in_metal
  :cut   | true  => :heavy_pass
  :cut   | false => none
}
