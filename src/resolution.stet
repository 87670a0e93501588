// Chooses the grid on which the check keeps track of the metal that's left.
import ./geometry { Extent, Length, Point }
import ./statement { Block }
import ./stock { Stock }
import ./sweep { Sweep }

// The grid's heights take 64 MB at this size.
const max_points = 16_000_000

const usual_pitch = 100
const pitches: [Extent] = [1, 2, 5, 10, 20, 50, usual_pitch, 200, 500, 1000, 2000, 5000]

// Returns the distance between the grid's lines. It's finer than usual for a small cutter, and
// coarser for large stock. It's none if the cutter could slip between the lines of the finest grid
// that fits.
pub fn choose_pitch(block: Block, diameter: Extent) -> Extent? {
  claim if result is some(pitch) { 2 * pitch <= diameter }

  wanted = pitches.last_where(pitch => pitch <= min(usual_pitch, diameter / 10)) else pitches[0]
  chosen = try pitches.first_where(pitch => pitch >= wanted and fits(block, pitch))
  if 2 * chosen <= diameter { chosen } else { none }
}

fn fits(block: Block, pitch: Extent) -> Bool {
  (block.width / pitch + 3) * (block.length / pitch + 3) <= max_points
}

pub spec fn is_on_grid(point: Point, block: Block, pitch: Extent) -> Bool {
  is_line(point.x, block.width, pitch) and is_line(point.y, block.length, pitch)
}

pub spec fn is_line(place: Int, size: Extent, pitch: Extent) -> Bool {
  place == 0 or place == size or (0 < place < size and (place - 1) % pitch == pitch / 2)
}

// No stretch of the stock that's as wide as the pitch falls between the grid's lines.
pub proof fn no_gap_is_wider_than_pitch(size: Extent, pitch: Extent, from: Length) {
  require 0 <= from <= size

  claim any place in from..from + pitch { is_line(place, size, pitch) }

  if from > 0 {
    next = from + (pitch / 2 - (from - 1)).floor_mod(pitch)
    prove is_line(min(next, size), size, pitch)
  }
}

pub fn uncut_stock(block: Block, pitch: Extent) -> Stock {
  claim every point: Point { result.has_point(point) == is_on_grid(point, block, pitch) }
  claim result.bottom == -block.thickness and result.is_left_by([])

  Stock.new(grid_lines(block.width, pitch), grid_lines(block.length, pitch), -block.thickness)
}

// Returns just the part of the grid that these sweeps could reach, which is quicker to cut.
pub fn uncut_stock_near(sweeps: [Sweep], block: Block, pitch: Extent) -> Stock {
  claim every point: Point {
    if result.has_point(point) { is_on_grid(point, block, pitch) }
  }

  claim every sweep in sweeps {
    every point: Point {
      every level: Int {
        if is_on_grid(point, block, pitch) and sweep.cuts_below(point, level) {
          result.has_point(point)
        }
      }
    }
  }

  claim result.bottom == -block.thickness and result.is_left_by([])

  xs = lines_in(sweeps.map(sweep => sweep.underside().x_range()), block.width, pitch)
  ys = lines_in(sweeps.map(sweep => sweep.underside().y_range()), block.length, pitch)
  Stock.new(xs, ys, -block.thickness)
}

fn lines_in(ranges: [(Int, Int)], size: Extent, pitch: Extent) -> List<Length> {
  claim every place: Length {
    result.has(place)
      == (is_line(place, size, pitch) and any range in ranges { range.0 <= place <= range.1 })
  }

  grid_lines(size, pitch).filter(line => ranges.any(range => range.0 <= line <= range.1))
}

// There's a line on each edge, so that a graze along the outside is seen however light it is. The
// others keep off round numbers, where a cutter's rim tends to run.
fn grid_lines(size: Extent, pitch: Extent) -> List<Length> {
  claim every place: Length { result.has(place) == is_line(place, size, pitch) }

  var lines: List<Length> = [0], next = pitch / 2 + 1
  while next < size {
    invariant next > 0 and (next - 1) % pitch == pitch / 2

    lines.push(next)
    next += pitch
  }

  lines.push(size)
  lines
}
