import ./geometry { mm }
import ./testing/tour_model { Model }
import ./testing/tours { Bend }

fn place(x: F64, y: F64, z: F64 = 0.0) -> Place {
  Place { x: angstroms(x), y: angstroms(y), z: angstroms(z) }
}

fn angstroms(millimeters: F64) -> Int { (millimeters * F64(mm * micron)).round().to_int_clamped() }

fn arc(from: Place, to: Place, i: F64, j: F64, is_clockwise: Bool) -> Course {
  Course { from, to, turn: Turn { i: angstroms(i), j: angstroms(j), is_clockwise } }
}

test nearest_micron {
  4999        => 0
  5000        => 1
  -15_875_000 => -1588
  115_874_800 => 11_587
}

test "an arc goes the way that it's told, seen from above" {
  (from, to) = (place(17.0, 25.0), place(20.0, 28.0, -1.0))
  short = arc(from, to, 3.0, 0.0, is_clockwise: true).tracer()
  long = arc(from, to, 3.0, 0.0, is_clockwise: false).tracer()
  expect short.position_at(0.5) == Position { x: 17_879, y: 27_121, z: -500 }
  expect long.position_at(1.0 / 3.0) == Position { x: 20_000, y: 22_000, z: -333 }
  expect long.length().round() == 14_172.0
}

test "an arc that ends where it began is a full circle, and one that ends just past there isn't" {
  is_clockwise = each(false, true)
  (from, past) = (place(40.0, 20.0), if is_clockwise { 19.999_999 } else { 20.000_001 })
  expect arc(from, from, -10.0, 0.0, is_clockwise).tracer().position_at(0.5).x == 20_000
  expect arc(from, place(40.0, past), -10.0, 0.0, is_clockwise).tracer().position_at(0.5).x
    == 40_000
}

test "the radius changes evenly" {
  spiral = arc(place(10.0, 0.0), place(10.008, 0.0), -10.0, 0.0, is_clockwise: false).tracer()
  expect spiral.position_at(0.25).y == 10_002 and spiral.position_at(0.5).x == -10_004
}

// The arc is clockwise and at Y0.
fn flaw_along_x(from: F64, to: F64, i: F64, j: F64) -> Flaw? {
  arc(place(from, 0.0), place(to, 0.0), i, j, is_clockwise: true).flaw()
}

test flaw_along_x {
  10.0, 20.0, 5.005, 0.0              => none
  10.0, 20.0, 4.995, 0.0              => none
  10.0, 20.0, 5.005_001, 0.0          => :uneven_radius
  10.0, 20.0, 4.994_999, 0.0          => :uneven_radius
  10.0, 10.005, 0.0, 0.0              => :no_radius
  10.0, 10.005, 0.005, 0.0            => :no_radius
  -10_000.0, -10_000.0, 10_000.0, 0.0 => none
  9000.0, 9000.0, 500.000_001, 0.0    => :out_of_range
  -9000.0, -9000.0, -500.000_001, 0.0 => :out_of_range
  0.0, 0.0, 0.0, -5000.000_001        => :out_of_range
  0.0, 10.0, 5.0, -900_000_000.0      => none
  0.0, 10.0, 5.0, 900_000_000.0       => :out_of_range
}

test "any course is followed as the model follows it, and its chords keep near it" (seed: u64) {
  for step in [4, 500, 600_000] {
    for bend in tours.tour(seed, step) {
      course = bend.course()
      expect course.flaw() is none
      follows(course.tracer(), bend)
    }
  }
}

fn follows(tracer: Tracer, bend: Bend) {
  (model, count) = (Model.of(bend), F64(tracer.chord_count()))
  (low, high) = tracer.bounds()
  for step in 0..=211 {
    moment = F64(step) / 211.0
    (x, y, z) = model.at(moment)
    expect tracer.point_at(moment).minus(Vector { x, y }).length() < 0.000_001
    expect low.x - 5.0 < x < high.x + 5.0 and low.y - 5.0 < y < high.y + 5.0

    chord = (moment * count).floor()
    (a, b) = (tracer.position_at(chord / count), tracer.position_at((chord + 1.0) / count))
    part = moment * count - chord
    off_x = F64(a.x) + part * F64(b.x - a.x) - x
    off_y = F64(a.y) + part * F64(b.y - a.y) - y
    expect off_x.hypot(off_y) < 1.71 and (F64(a.z) + part * F64(b.z - a.z) - z).abs() < 0.501
  }
}
