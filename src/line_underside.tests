import ./geometry { Position }
import ./plain_sweep { PlainSweep }
import ./sweep { Sweep }

type Small = Int where -12 <= it <= 12
type Girth = Int where 1 <= it <= 26
data Stop { x: Small, y: Small, z: Small }

fn Stop.scaled(self, scale: Int) -> Position {
  Position { x: @x * scale, y: @y * scale, z: @z * scale }
}

// With so few numbers, many points are exactly on the rim, and many heights are whole microns.
test "a line's underside has just the heights that a typed move does, at any size" (
  from: Stop,
  to: Stop,
  diameter: Girth,
) {
  scale = each(1, 380_003)
  typed = PlainSweep { from: from.scaled(scale), to: to.scaled(scale), diameter: diameter * scale }
  line = LineUnderside.new(Place.of(typed.from), Place.of(typed.to), typed.diameter)
  plain = Sweep.plain(typed).underside()
  for x in -25..=25 {
    for y in -25..=25 {
      point = Point { x: x * scale, y: y * scale }
      expect line.lowest_over(point) == plain.z_at(point)
    }
  }
}

test "a ramp that's two angstroms long and ten meters high is exact too" {
  (top, foot) = (Place { x: -1, y: 0, z: 0 }, Place { x: 1, y: 0, z: -10_000_000 * micron })
  line = LineUnderside.new(top, foot, 6000)
  expect line.lowest_over(Point { x: -3000, y: 0 }) == -5_000_000
  expect line.lowest_over(Point { x: 3000, y: 0 }) == -10_000_000
  expect line.lowest_over(Point { x: 0, y: 3001 }) is none
}
