// The surface that the part should have when the job is done.
import ./geometry { Area, Length, Point }
import ./statement { Block, Plateau }

// The tiles cover the stock, and don't overlap.
pub type Finish { pub readonly tiles: List<Plateau> }

// Starts from the stock's top, and lays each of `finishes` over those before it.
pub fn Finish.new(block: Block, finishes: [Plateau]) -> Finish {
  var tiles: List<Plateau> = [Plateau { area: block.area(), top: 0 }]
  for finish in finishes {
    area = finish.area.overlap(block.area()) else continue
    tiles = tiles.flat_map(tile => {
      tile.area.without(area).map(part => Plateau { area: part, top: tile.top })
    })

    tiles.push(Plateau { area, top: finish.top })
  }

  Finish { tiles }
}

// Returns the finished Z at a point, or none off the stock. On a wall it's the lower side's, since
// the cutter's rim may run along there.
pub fn Finish.z_at(self, point: Point) -> Length? {
  @tiles.filter_map(tile => if tile.area.touches(point) { tile.top } else { none }).min()
}
