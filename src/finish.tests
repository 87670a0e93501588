const block = Block { width: 20, length: 20, thickness: 10 }

fn square(from: Length, to: Length, top: Length) -> Plateau {
  Plateau { area: Area { left: from, front: from, right: to, back: to }, top }
}

fn island_z(at: Length) -> Length? {
  Finish.new(block, [square(2, 18, -5), square(8, 12, -1)]).z_at(Point { x: at, y: 10 })
}

test island_z {
  -1 => none
  1  => 0
  2  => 0
  3  => -5
  8  => -5
  9  => -1
  12 => -1
}

type Corner = Int where -2 <= it <= 11
type Side = Int where 1 <= it <= 8
type Depth = Int where 0 <= it <= 10
data Pocket { x: Corner, y: Corner, width: Side, length: Side, depth: Depth }

// Edges are at even numbers and the points that are tried at odd ones, so none is on a wall.
test "each point is in one tile, as deep as the last finish line over it" (pockets: List<Pocket>) {
  finishes = pockets.map(pocket => {
    (left, front) = (2 * pocket.x, 2 * pocket.y)
    area = Area { left, front, right: left + 2 * pocket.width, back: front + 2 * pocket.length }
    Plateau { area, top: -pocket.depth }
  })

  tiles = Finish.new(block, finishes).tiles
  for x in -1..=21 by 2 {
    for y in -1..=21 by 2 {
      point = Point { x, y }
      tops = tiles.filter(tile => tile.area.touches(point)).map(tile => tile.top)
      if 0 < x < 20 and 0 < y < 20 {
        expect tops == [finishes.last_where(finish => finish.area.touches(point))?.top else 0]
      } else {
        expect tops.is_empty()
      }
    }
  }
}
