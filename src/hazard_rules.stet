// What each hazard is, in terms of the job alone. The claims in hazards.stet use these.
part of hazards

// There's a finding of this hazard that's at least this deep.
pub spec fn reports(found: [Finding], hazard: Hazard, depth: Int) -> Bool {
  any finding in found { finding.hazard == hazard and finding.depth >= depth }
}

// At some moment, part of the cutter is under the finished surface. `depth` is how far, rounded up
// to a micron, so any amount at all counts as 1.
pub spec fn gouges(sweep: PlainSweep, setup: Setup, depth: Int) -> Bool {
  any speck: Area {
    speck.is_speck()
      and setup.block.area().holds(speck)
      and sweep.overlaps_below(speck, finished_z(setup.finishes, speck) - max(depth, 1) + 1)
  }
}

// At some moment, the cutter is less than half a micron from a clamp's side, and less than a micron
// above its top. A chord that may stray needs 2 microns more at the side. `depth` is how far it is
// under the top, rounded up.
pub spec fn strikes(sweep: PlainSweep, setup: Setup, may_stray: Bool, depth: Int) -> Bool {
  sweep.diameter <= max_length and any clamp in setup.clamps {
    PlainSweep { ..sweep, diameter: sweep.diameter + if may_stray { 5 } else { 1 } }.overlaps_below(
      clamp.area,
      clamp.top - max(depth, 0) + 1,
    )
  }
}

// It's a gouge by more than a chord's allowance. In G-code that's 7 microns: the 5 that a move is
// allowed, and the 2 that a chord may stray. So a cutter that's 7 thinner on each side, or 14
// across, has to get more than 7 under the surface, which is 8 when rounded up. These are written
// out, so that a slip in allowance.stet can't change what's claimed.
pub spec fn surely_gouges(sweep: PlainSweep, setup: Setup, depth: Int) -> Bool {
  if setup.language is :typed { return gouges(sweep, setup, depth) }
  gouges(PlainSweep { ..sweep, diameter: max(sweep.diameter - 14, 1) }, setup, max(depth, 8))
}

// Each gouge and clamp strike is reported at its true depth, and no other is. With an allowance, a
// gouge's depth is at least that of the part beyond the allowance, and at most that of the whole.
pub spec fn has_right_contacts(
  found: [Finding],
  chords: [PlainSweep],
  may_stray: Bool,
  setup: Setup,
) -> Bool {
  every depth: Int {
    (if any chord in chords { surely_gouges(chord, setup, depth) } {
      reports(found, :gouge, depth)
    })
      and (if reports(found, :gouge, depth) {
        (any chord in chords { gouges(chord, setup, depth) })
          and any chord in chords { surely_gouges(chord, setup, 1) }
      })
      and reports(found, :clamp_strike, depth)
        == any chord in chords { strikes(chord, setup, may_stray, depth) }
  }
}

pub spec fn has_no_contact(found: [Finding]) -> Bool {
  every finding in found { finding.hazard is not :gouge | :clamp_strike }
}

// At some point of the grid, this move takes at least `depth` of the metal that's still there.
pub spec fn bites(sweep: Sweep, earlier: [Sweep], block: Block, pitch: Extent, depth: Int) -> Bool {
  any point: Point {
    is_on_grid(point, block, pitch) and stock.takes(sweep, earlier, -block.thickness, point, depth)
  }
}

// Each heavy pass and rapid in metal is reported at its true depth, and no other is.
pub spec fn has_right_bites(
  found: [Finding],
  move: Move,
  earlier: [Sweep],
  setup: Setup,
  pitch: Extent,
) -> Bool {
  sweep = Sweep.of(move, setup)
  every depth: Int {
    reports(found, :rapid_in_metal, depth)
        == (move.motion is :rapid and bites(sweep, earlier, setup.block, pitch, max(depth, 1)))
      and reports(found, :heavy_pass, depth)
        == (move.motion is :cut
          and bites(sweep, earlier, setup.block, pitch, max(depth, setup.max_pass + 1)))
  }
}

pub spec fn sweeps(setup: Setup, moves: [Move]) -> [Sweep] {
  moves.map(move => Sweep.of(move, setup))
}

// The findings of the move at this index are right.
pub spec fn are_right(
  found: [Finding],
  setup: Setup,
  moves: [Move],
  index: Int,
  pitch: Extent,
) -> Bool {
  if not 0 <= index < moves.size { return false }
  move = moves[index]
  has_right_bites(found, move, sweeps(setup, moves)[..index], setup, pitch)
    and if index > 0 and stays_within_start(move) {
      has_no_contact(found)
        and (found.is_empty()
          or move.exact_course is not none
          or moves[index - 1].exact_course is not none)
    } else {
      has_right_contacts(found, chords_of(move, setup), move.exact_course is not none, setup)
    }
}

// The rest are the terms for the steps of the check.

// The stock has every point of the job's grid, and no other.
spec fn has_whole_grid(metal: Stock, block: Block, pitch: Extent) -> Bool {
  metal.bottom == -block.thickness
    and every point: Point { metal.has_point(point) == is_on_grid(point, block, pitch) }
}

spec fn gets_under(sweep: PlainSweep, plateaus: [Plateau], depth: Int) -> Bool {
  any plateau in plateaus { sweep.overlaps_below(plateau.area, plateau.top - depth + 1) }
}

spec fn reaches(found: Finding?, depth: Int) -> Bool {
  found is some(worst) and worst.depth >= depth
}

spec fn are_all(found: [Finding?], hazard: Hazard) -> Bool {
  every each in found { each is none or each?.hazard == hazard }
}

spec fn is_within(chord: PlainSweep, low: Position, high: Position) -> Bool {
  low.x <= min(chord.from.x, chord.to.x)
    and max(chord.from.x, chord.to.x) <= high.x
    and low.y <= min(chord.from.y, chord.to.y)
    and max(chord.from.y, chord.to.y) <= high.y
    and low.z <= min(chord.from.z, chord.to.z)
}

// On this chord, a cutter of up to this diameter gets as far under `part` as under `all`.
spec fn are_alike_for(chord: PlainSweep, diameter: Int, part: [Plateau], all: [Plateau]) -> Bool {
  every sweep: PlainSweep {
    every depth: Int {
      if sweep.from == chord.from
          and sweep.to == chord.to
          and sweep.diameter <= diameter
          and depth >= 0 {
        gets_under(sweep, part, depth) == gets_under(sweep, all, depth)
      }
    }
  }
}

// What `has_right_contacts` says of gouges, for one chord.
spec fn is_gouge_of(found: Finding?, chord: PlainSweep, setup: Setup) -> Bool {
  every depth: Int {
    (if surely_gouges(chord, setup, depth) { reaches(found, depth) })
      and if reaches(found, depth) {
        gouges(chord, setup, depth) and surely_gouges(chord, setup, 1)
      }
  }
}

// The same, in terms of tiles.
spec fn is_gouge_in(
  found: Finding?,
  chord: PlainSweep,
  tiles: [Plateau],
  allowed: Allowance,
) -> Bool {
  core = core_of(chord, allowed)
  every depth: Int {
    (if gets_under(core, tiles, max(depth, allowed + 1)) { reaches(found, depth) })
      and if reaches(found, depth) {
        gets_under(chord, tiles, max(depth, 1)) and gets_under(core, tiles, allowed + 1)
      }
  }
}

spec fn lowers(before: Stock, after: Stock, depth: Int) -> Bool {
  any i in 0..after.heights.size { stock.bite_at(before, after, i) >= depth }
}

// The findings agree with how the grid's heights changed.
spec fn shows_cut(found: [Finding], before: Stock, after: Stock, setup: Setup, move: Move) -> Bool {
  every depth: Int {
    reports(found, :rapid_in_metal, depth)
        == (move.motion is :rapid and lowers(before, after, max(depth, 1)))
      and reports(found, :heavy_pass, depth)
        == (move.motion is :cut and lowers(before, after, max(depth, setup.max_pass + 1)))
  }
}
