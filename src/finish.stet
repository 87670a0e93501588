// The surface that the part should have when the job is done.
import ./geometry { Area, Length, Point }
import ./statement { Block, Plateau }

// The tiles cover the stock, and don't overlap.
pub type Finish { pub readonly tiles: List<Plateau> }

// The last finish line over a speck counts. Where there's none, it's the stock's top.
pub spec fn finished_z(finishes: [Plateau], speck: Area) -> Length {
  last = finishes.last() else return 0
  if last.area.holds(speck) { last.top } else { finished_z(finishes[..finishes.size - 1], speck) }
}

// The tiles cover all of the stock and nothing else, at the heights that the finish lines give.
pub spec fn are_tiles_of(tiles: [Plateau], block: Block, finishes: [Plateau]) -> Bool {
  every speck: Area {
    every top: Length {
      if speck.is_speck() {
        has_top(tiles, speck, top)
          == (block.area().holds(speck) and top == finished_z(finishes, speck))
      }
    }
  }
}

pub spec fn has_top(tiles: [Plateau], speck: Area, top: Int) -> Bool {
  any tile in tiles { tile.area.holds(speck) and tile.top == top }
}

// Starts from the stock's top, and lays each of `finishes` over those before it.
pub fn Finish.new(block: Block, finishes: [Plateau]) -> Finish {
  claim are_tiles_of(result.tiles, block, finishes)

  var tiles: List<Plateau> = [Plateau { area: block.area(), top: 0 }]
  for finish in finishes {
    area = finish.area.overlap(block.area()) else continue
    tiles = laid_over(tiles, Plateau { area, top: finish.top })
  }

  Finish { tiles }
}

fn laid_over(tiles: [Plateau], new: Plateau) -> List<Plateau> {
  claim every speck: Area {
    every top: Length {
      if speck.is_speck() {
        has_top(result, speck, top)
          == if new.area.holds(speck) { top == new.top } else { has_top(tiles, speck, top) }
      }
    }
  }

  var kept = tiles.flat_map(tile => {
    tile.area.without(new.area).map(part => Plateau { area: part, top: tile.top })
  })

  kept.push(new)
  kept
}

// Returns the finished Z at a point, or none off the stock. On a wall it's that of the side that
// the point leans to, as the metal's height is.
pub fn Finish.z_at(self, point: Point) -> Length? {
  (lean_x, lean_y) = point.lean()
  beside = Point { x: point.x + lean_x, y: point.y + lean_y }
  @tiles.first_where(tile => tile.area.touches(point) and tile.area.touches(beside))?.top
}
