// The lemmas that prove the claims in hazards.stet.
part of hazards

proof fn one_more_is_right(
  all: [List<Finding>],
  earlier: [List<Finding>],
  latest: List<Finding>,
  setup: Setup,
  moves: [Move],
  pitch: Extent,
) {
  require all.size == earlier.size + 1, identical(all[earlier.size], latest)
  require every i, found in earlier {
    identical(all[i], found) and are_right(found, setup, moves, i, pitch)
  }

  require are_right(latest, setup, moves, earlier.size, pitch)

  claim every i, found in all { are_right(found, setup, moves, i, pitch) }
}

// Going straight up meets no metal, so the check needn't make that cut.
proof fn rising_takes_nothing(
  metal: Stock,
  setup: Setup,
  moves: [Move],
  index: Size,
  pitch: Extent,
) {
  require 0 < index < moves.size,
    stays_within_start(moves[index]),
    moves[index].from == moves[index - 1].to
  require moves[index].exact_course is none, moves[index - 1].exact_course is none
  require metal.is_left_by(sweeps(setup, moves)[..index])

  claim metal.is_left_by(sweeps(setup, moves)[..index + 1])
  claim are_right([], setup, moves, index, pitch)

  (before, rise) = (chord_of(moves[index - 1], setup), chord_of(moves[index], setup))
  all = sweeps(setup, moves)
  prove all[index - 1] == :plain(before) and all[index] == :plain(rise)
  prove rise.rises_from(before)
  prove every point: Point {
    every level: Int {
      if all[index].cuts_below(point, level) { all[index - 1].cuts_below(point, level) }
    }
  }
}

// Getting under the tiles is the same as getting under the surface that they stand for.
proof fn tiles_stand_for_surface(sweep: PlainSweep, setup: Setup, tiles: [Plateau], depth: Int) {
  require are_tiles_of(tiles, setup.block, setup.finishes)

  claim gets_under(sweep, tiles, max(depth, 1)) == gouges(sweep, setup, depth)

  prove every tile in tiles {
    if sweep.overlaps_below(tile.area, tile.top - max(depth, 1) + 1) { gouges(sweep, setup, depth) }
  } by {
    plain_sweep.overlap_is_at_a_speck(sweep, tile.area, tile.top - max(depth, 1) + 1)
    prove every speck: Area {
      if speck.is_speck() and tile.area.holds(speck) {
        setup.block.area().holds(speck) and tile.top == finished_z(setup.finishes, speck)
      }
    } by {
      prove has_top(tiles, speck, tile.top)
    }
  }

  prove every speck: Area {
    if speck.is_speck()
        and setup.block.area().holds(speck)
        and sweep.overlaps_below(speck, finished_z(setup.finishes, speck) - max(depth, 1) + 1) {
      gets_under(sweep, tiles, max(depth, 1))
    }
  } by {
    prove has_top(tiles, speck, finished_z(setup.finishes, speck))
    prove every tile in tiles {
      if tile.area.holds(speck) {
        sweep.overlaps_below(tile.area, finished_z(setup.finishes, speck) - max(depth, 1) + 1)
      }
    } by {
      plain_sweep.overlap_grows(
        sweep,
        speck,
        tile.area,
        finished_z(setup.finishes, speck) - max(depth, 1) + 1,
      )
    }
  }
}

proof fn only_near_ones_count(
  chord: PlainSweep,
  diameter: Diameter,
  low: Position,
  high: Position,
  near: [Plateau],
  all: [Plateau],
) {
  require is_within(chord, low, high)
  require every plateau in near { all.has(plateau) }
  require every plateau in all {
    near.has(plateau) or not is_near(plateau, low, high, diameter)
  }

  claim are_alike_for(chord, diameter, near, all)

  prove every sweep: PlainSweep {
    every depth: Int {
      every plateau in all {
        if sweep.from == chord.from
            and sweep.to == chord.to
            and sweep.diameter <= diameter
            and depth >= 0
            and sweep.overlaps_below(plateau.area, plateau.top - depth + 1) {
          near.has(plateau)
        }
      }
    }
  } by {
    plain_sweep.overlap_is_nearby(sweep, plateau.area, plateau.top - depth + 1)
  }
}

proof fn gouge_is_judged(
  found: Finding?,
  chord: PlainSweep,
  setup: Setup,
  near: [Plateau],
  tiles: [Plateau],
) {
  require are_tiles_of(tiles, setup.block, setup.finishes)
  require are_alike_for(chord, chord.diameter, near, tiles)
  require is_gouge_in(found, chord, near, allowance.for_chord(setup.language))

  claim is_gouge_of(found, chord, setup)

  prove every depth: Int {
    gets_under(chord, near, max(depth, 1)) == gouges(chord, setup, depth)
  } by {
    tiles_stand_for_surface(chord, setup, tiles, depth)
  }
}

proof fn cut_is_judged(
  before: Stock,
  after: Stock,
  found: [Finding],
  setup: Setup,
  move: Move,
  earlier: [Sweep],
  pitch: Extent,
) {
  require has_whole_grid(before, setup.block, pitch), before.is_left_by(earlier)
  require after.is_cut_from(before, Sweep.of(move, setup)),
    shows_cut(found, before, after, setup, move)

  claim has_whole_grid(after, setup.block, pitch)
    and after.is_left_by(earlier + [Sweep.of(move, setup)])
  claim has_right_bites(found, move, earlier, setup, pitch)

  sweep = Sweep.of(move, setup)
  prove every depth: Int {
    if depth > 0 {
      lowers(before, after, depth) == bites(sweep, earlier, setup.block, pitch, depth)
    }
  } by {
    stock.heights_show_bite(before, after, earlier, sweep, depth)
  }
}
