import random
import ./course { Turn, Vector, micron }
import ./geometry { Position, mm }
import ./testing/plans
import ./testing/tour_model { Model }
import ./testing/tours

// A whole turn of radius 10 around X30 Y20, which goes counterclockwise from X40 and down by 2.
const helix = Course {
  from: Place.of(Position { x: 40 * mm, y: 20 * mm, z: 0 }),
  to: Place.of(Position { x: 40 * mm, y: 20 * mm, z: -2 * mm }),
  turn: Turn { i: -10 * mm * micron, j: 0, is_clockwise: false },
}

fn helix_height(x: Int, y: Int) -> Int? {
  CourseSweep { course: helix, diameter: 6 * mm }.underside().lowest_over(Point { x, y })
}

test helix_height {
  40_000, 22_000 => -2000
  30_000, 30_000 => -596
  30_000, 10_000 => -1596
  30_000, 20_000 => none
  30_000, 33_001 => none
  30_000, 33_000 => -501
  30_000, 7000   => none
}

test "an arc that's half made has cut half as far" {
  underside = CourseSweep { course: helix, diameter: 6 * mm, progress: complete / 2 }.underside()
  expect underside.lowest == -1000
    and underside.lowest_over(Point { x: 20_000, y: 17_001 }) == -1000
  expect underside.lowest_over(Point { x: 20_000, y: 16_999 }) is none
}

type Small = Int where -12 <= it <= 12
type Girth = Int where 1 <= it <= 26
data Stop { x: Small, y: Small }

// In so small a world, many points are exactly on the rim.
test "a straight course covers just the points that a typed move does" (
  from: Stop,
  to: Stop,
  diameter: Girth,
) {
  typed = PlainSweep {
    from: Position { x: from.x, y: from.y, z: 0 },
    to: Position { x: to.x, y: to.y, z: 0 },
    diameter,
  }

  course = Course { from: Place.of(typed.from), to: Place.of(typed.to) }
  underside = CourseSweep { course, diameter }.underside()
  for x in -25..=25 {
    for y in -25..=25 {
      expect (underside.lowest_over(Point { x, y }) is not none) == typed.covers(Point { x, y })
    }
  }
}

test "any course's heights agree with the model, and its ranges hold all that it covers" (
  seed: u64,
) {
  for step in [4, 500, 600_000] {
    for index, bend in tours.tour(seed, step) {
      diameter = (1 + index) * step
      sweep = CourseSweep { course: bend.course(), diameter }
      underside = sweep.underside()
      (model, radius) = (Model.of(bend), F64(diameter) / 2.0)

      // These points are around the rim at a few moments, so many are grazed.
      for turn in 0..40 {
        (x, y, _) = model.at(F64(turn % 8) / 7.0)
        point = Point {
          x: (x + radius * F64(turn).cos()).round().to_int_clamped(-10_000 * mm, 10_000 * mm),
          y: (y + radius * F64(turn).sin()).round().to_int_clamped(-10_000 * mm, 10_000 * mm),
        }

        spot = plans.Patch { left: point.x, front: point.y, right: point.x, back: point.y, top: 0 }
        least = model.lowest_near(spot, radius + 0.001).floor()
        most = model.lowest_near(spot, radius - 0.001)
        found = underside.lowest_over(point)
        expect least - 1.0 <= (found.map(z => F64(z)) else F64.infinity()) <= most + 0.001
        if found is some(z) {
          (xs, ys) = (underside.x_range_at(point.y), underside.y_range)
          expect xs.0 <= point.x <= xs.1 and ys.0 <= point.y <= ys.1 and z >= underside.lowest
          expect is_looked_at(underside, point.x, point.y)
          (at_x, at_y, at_z) = model.at(sweep.moment_over(point))
          expect (at_x - F64(point.x)).hypot(at_y - F64(point.y)) < radius + 1.0
          expect F64(z) - 0.001 < at_z < F64(z) + 1.001
        }
      }
    }
  }
}

// Each end has the point at X20 Y15 within a millionth of a micron of the rim, or right on it.
test "an arc covers just what a plunge does around each of its ends" {
  (dx, dy, is_covered) = each(
    (18_027_700, 23_979_200, true),
    (-11_331_100, -27_777_800, false),
    (18_000_000, 24_000_000, false),
    (-18_000_000, -24_000_000, true),
  )
  (point, near) =
    (Point { x: 20_000, y: 15_000 }, Place { x: 200_000_000 + dx, y: 150_000_000 + dy, z: 0 })
  expect (LineUnderside.new(near, near, 6 * mm).lowest_over(point) is not none) == is_covered

  // This quarter turn leads straight away from the point.
  far = Place { x: near.x + dx - dy, y: near.y + dy + dx, z: each(-10 * micron, 0, 10 * micron) }
  course = each(
    Course { from: near, to: far, turn: Turn { i: -dy, j: dx, is_clockwise: false } },
    Course { from: far, to: near, turn: Turn { i: -dx, j: -dy, is_clockwise: true } },
  )
  expect (CourseSweep { course, diameter: 6 * mm }.underside().lowest_over(point) is not none)
    == is_covered
}

fn search_over(underside: CourseUnderside, point: Point) -> Int? {
  :arc(arc) = underside.shape else panic("the test's course is an arc")
  arc.search_over(point)
}

test "an arc's formula gives just the heights that the search does, however far it's been made" (
  seed: u64,
  progress: Progress,
) {
  var rng = random.new(seed)
  for step in [4, 500, 600_000] {
    for bend in tours.tour(seed, step).filter(each => each.center is not none) {
      diameter = 1 + rng.below(8 * step) / (1 + rng.below(20))
      sweep = CourseSweep { course: bend.course(), diameter }
      for underside in [sweep.underside(), CourseSweep { ..sweep, progress }.underside()] {
        for _ in 0..50 {
          near = sweep.course.tracer().position_at(rng.float())
          x = Length.of(near.x + rng.below(diameter + 5) - diameter / 2 - 2) else continue
          y = Length.of(near.y + rng.below(diameter + 5) - diameter / 2 - 2) else continue
          expect underside.lowest_over(Point { x, y }) == search_over(underside, Point { x, y })
          expect search_over(underside, Point { x, y }) is none or is_looked_at(underside, x, y)
        }
      }
    }
  }
}

fn is_looked_at(underside: CourseUnderside, x: Length, y: Length) -> Bool {
  (left, right) = underside.x_range_at(y)
  left <= x <= right and not (underside.gap_at(y) is some((first, last)) and first <= x <= last)
}

test "a nearly flat arc's formula gives the search's heights too, whichever way it faces" {
  (i, j) = each((0, 999_999_999), (-600_000_000, 800_000_000), (80_000, 60_000), (-999_999_999, 0))
  from = Place { x: 123_450, y: -67_890, z: 0 }
  length = F64(i).hypot(F64(j))
  way = Vector { x: F64(j) / length, y: F64(-i) / length }.times(F64(10 * mm * micron), 0.0)
  to = Place { x: from.x + round_down(way.x), y: from.y + round_down(way.y), z: -777 * micron }
  course = Course {
    from,
    to,
    turn: Turn { i: i * mm * micron, j: j * mm * micron, is_clockwise: false },
  }

  expect course.flaw() is none
  underside = CourseSweep { course, diameter: 6 * mm }.underside()
  for x in -14_000..14_000 by 301 {
    for y in -14_000..14_000 by 301 {
      found = search_over(underside, Point { x, y })
      expect underside.lowest_over(Point { x, y }) == found
        and (found is none or is_looked_at(underside, x, y))
    }
  }
}
