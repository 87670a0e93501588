// Lengths, points and rectangles. Every length is a whole number of microns, so that a cutter that
// runs exactly along a wall can be told from one that crosses it.
//
// X runs to the right and Y away from the operator, from the stock's front left corner. Z runs up
// from the stock's top.

pub const mm = 1000

// Ten meters is beyond any mill's travel, and keeps the products in plain_sweep.stet in range.
pub const max_length = 10_000 * mm

pub type Length = Int where -max_length <= it <= max_length
pub type TwiceLength = Int where -2 * max_length <= it <= 2 * max_length
pub type Extent = Int where 0 < it <= max_length

pub data Point { x: Length, y: Length }

// A point that's exactly on a wall or on the cutter's rim belongs to the side that it leans to,
// along X if that settles it, and otherwise along Y. On the stock's edge, it leans into the stock.
pub fn Point.lean(self) -> (Int, Int) {
  (if @x <= 0 { 1 } else { -1 }, if @y <= 0 { 1 } else { -1 })
}

// Where the center of the cutter's flat end is.
pub data Position { x: Length, y: Length, z: Length }

pub fn Position.point(self) -> Point { Point { x: @x, y: @y } }

pub fn Position.least(self, other: Position) -> Position {
  Position { x: min(@x, other.x), y: min(@y, other.y), z: min(@z, other.z) }
}

pub fn Position.most(self, other: Position) -> Position {
  Position { x: max(@x, other.x), y: max(@y, other.y), z: max(@z, other.z) }
}

// A rectangle in the top view.
pub data Area { left: Length, front: Length, right: Length, back: Length }
  where left < right and front < back

// The edges count.
pub fn Area.touches(self, point: Point) -> Bool {
  @left <= point.x <= @right and @front <= point.y <= @back
}

// The edges don't count.
pub fn Area.surrounds(self, point: Point) -> Bool {
  @left < point.x < @right and @front < point.y < @back
}

// The smallest area that there is. Claims about a surface are about each of these.
pub spec fn Area.is_speck(self) -> Bool { @right == @left + 1 and @back == @front + 1 }

pub spec fn Area.holds(self, other: Area) -> Bool {
  @left <= other.left and other.right <= @right and @front <= other.front and other.back <= @back
}

pub fn Area.corners(self) -> [Point; 4] {
  [
    Point { x: @left, y: @front },
    Point { x: @right, y: @front },
    Point { x: @left, y: @back },
    Point { x: @right, y: @back },
  ]
}

pub fn Area.nearest_point(self, point: Point) -> Point {
  Point { x: point.x.clamp(@left, @right), y: point.y.clamp(@front, @back) }
}

// Returns the smallest rectangle that holds both.
pub fn Area.around(self, other: Area) -> Area {
  (left, right) = (min(@left, other.left), max(@right, other.right))
  Area { left, front: min(@front, other.front), right, back: max(@back, other.back) }
}

pub fn Area.overlap(self, other: Area) -> Area? {
  (left, right) = (max(@left, other.left), min(@right, other.right))
  (front, back) = (max(@front, other.front), min(@back, other.back))
  if left < right and front < back { Area { left, front, right, back } } else { none }
}

// Returns the rectangles that are left when `hole` is cut out of this one.
pub fn Area.without(self, hole: Area) -> List<Area> {
  claim every speck: Area {
    if speck.is_speck() {
      result.any(part => part.holds(speck)) == (@holds(speck) and not hole.holds(speck))
    }
  }

  cut = @overlap(hole) else return [self]
  var parts = List<Area>()
  if @front < cut.front { parts.push(Area { ..self, back: cut.front }) }
  if cut.back < @back { parts.push(Area { ..self, front: cut.back }) }
  if @left < cut.left { parts.push(Area { ..cut, left: @left, right: cut.left }) }
  if cut.right < @right { parts.push(Area { ..cut, left: cut.right, right: @right }) }
  parts
}

type Millimeters = Decimal(3)

// Reads a plain decimal number of millimeters. It's never rounded, and can't have an exponent,
// since in a move X1E2 is likelier to be two words run together than 100.
pub fn read_mm(text: Str) -> Length? {
  if text.has('e') or text.has('E') { return none }
  Length.of((try Millimeters.read(text)).units)
}

pub fn mm_text(microns: Int) -> Text { Millimeters.units(microns).text().without_trailing_zeros() }

test read_mm {
  "12"        => 12_000
  "-.5"       => -500
  "3.1750"    => 3175
  "10000"     => max_length
  "10000.001" => none
  "0.0005"    => none
  "1e2"       => none
  "1,5"       => none
  ""          => none
}

test mm_text {
  0       => "0"
  100_000 => "100"
  -1250   => "-1.25"
}

test "a length reads back as it's printed" (length: Length) {
  expect read_mm(mm_text(length)) == length
}
