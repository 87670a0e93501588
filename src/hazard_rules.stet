// What each hazard is, in terms of the job alone. The claims in hazards.stet use these.
part of hazards

// There's a finding of this hazard that's at least this deep.
pub spec fn reports(found: [Finding], hazard: Hazard, depth: Int) -> Bool {
  any finding in found { finding.hazard == hazard and finding.depth >= depth }
}

// At some moment, part of the cutter is under the finished surface. `depth` is how far, rounded up
// to a micron, so any amount at all counts as 1.
pub spec fn gouges(path: Sweep, setup: Setup, depth: Int) -> Bool {
  any speck: Area {
    speck.is_speck()
      and setup.block.area().holds(speck)
      and path.overlaps_below(speck, finished_z(setup.finishes, speck) - max(depth, 1) + 1)
  }
}

// At some moment, the cutter is less than half a micron from a clamp's side, and less than a micron
// above its top. `depth` is how far it is under the top, rounded up.
pub spec fn strikes(path: Sweep, setup: Setup, depth: Int) -> Bool {
  path.diameter <= max_length and any clamp in setup.clamps {
    Sweep { ..path, diameter: path.diameter + 1 }.overlaps_below(
      clamp.area,
      clamp.top - max(depth, 0) + 1,
    )
  }
}

// Each gouge and clamp strike is reported at its true depth, and no other is.
pub spec fn has_right_contacts(found: [Finding], path: Sweep, setup: Setup) -> Bool {
  every depth: Int {
    reports(found, :gouge, depth) == gouges(path, setup, depth)
      and reports(found, :clamp_strike, depth) == strikes(path, setup, depth)
  }
}

spec fn gets_under(path: Sweep, plateaus: [Plateau], depth: Int) -> Bool {
  any plateau in plateaus { path.overlaps_below(plateau.area, plateau.top - depth + 1) }
}

// Getting under the tiles is the same as getting under the surface that they stand for.
proof fn tiles_stand_for_surface(path: Sweep, setup: Setup, tiles: [Plateau], depth: Int) {
  require are_tiles_of(tiles, setup.block, setup.finishes)

  claim gets_under(path, tiles, max(depth, 1)) == gouges(path, setup, depth)

  prove every tile in tiles {
    if path.overlaps_below(tile.area, tile.top - max(depth, 1) + 1) { gouges(path, setup, depth) }
  } by {
    sweep.overlap_is_at_a_speck(path, tile.area, tile.top - max(depth, 1) + 1)
    prove every speck: Area {
      if speck.is_speck() and tile.area.holds(speck) {
        setup.block.area().holds(speck) and tile.top == finished_z(setup.finishes, speck)
      }
    } by {
      prove has_top(tiles, speck, tile.top)
    }
  }

  prove every speck: Area {
    if speck.is_speck()
        and setup.block.area().holds(speck)
        and path.overlaps_below(speck, finished_z(setup.finishes, speck) - max(depth, 1) + 1) {
      gets_under(path, tiles, max(depth, 1))
    }
  } by {
    prove has_top(tiles, speck, finished_z(setup.finishes, speck))
    prove every tile in tiles {
      if tile.area.holds(speck) {
        path.overlaps_below(tile.area, finished_z(setup.finishes, speck) - max(depth, 1) + 1)
      }
    } by {
      sweep.overlap_grows(
        path,
        speck,
        tile.area,
        finished_z(setup.finishes, speck) - max(depth, 1) + 1,
      )
    }
  }
}
