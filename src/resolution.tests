import ./geometry { mm }

fn pitch_for(width_mm: Int, length_mm: Int, diameter: Extent) -> Extent? {
  choose_pitch(Block { width: width_mm * mm, length: length_mm * mm, thickness: mm }, diameter)
}

test pitch_for {
  100, 60, 6000          => 100
  30, 30, 300            => 20
  600, 400, 6000         => 200
  2440, 1220, 3000       => 500
  2440, 1220, 800        => none
  10_000, 10_000, 10_000 => 5000
}

test "no gap between lines is wider than the pitch" {
  (size, pitch) = (each(1, 51, 52, 1000, 12_345), each(pitches))
  lines = grid_lines(size, pitch)
  expect lines.first() == 0 and lines.last() == size and lines.size <= size / pitch + 3
  for i in 1..lines.size { expect 0 < lines[i] - lines[i - 1] <= pitch }
}
