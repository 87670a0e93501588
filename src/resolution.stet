// Chooses the grid on which the check keeps track of the metal that's left.
import ./geometry { Extent, Length }
import ./statement { Block }
import ./stock { Stock }

// The grid's heights take 64 MB at this size.
const max_points = 16_000_000

const usual_pitch = 100
const pitches: [Extent] = [1, 2, 5, 10, 20, 50, usual_pitch, 200, 500, 1000, 2000, 5000]

// Returns the distance between the grid's lines. It's finer than usual for a small cutter, and
// coarser for large stock. It's none if the cutter could slip between the lines of the finest grid
// that fits.
pub fn choose_pitch(block: Block, diameter: Extent) -> Extent? {
  claim if result is some(pitch) { 2 * pitch <= diameter }

  wanted = pitches.last_where(pitch => pitch <= min(usual_pitch, diameter / 10)) else pitches[0]
  chosen = try pitches.first_where(pitch => pitch >= wanted and fits(block, pitch))
  if 2 * chosen <= diameter { chosen } else { none }
}

fn fits(block: Block, pitch: Extent) -> Bool {
  (block.width / pitch + 3) * (block.length / pitch + 3) <= max_points
}

pub fn uncut_stock(block: Block, pitch: Extent) -> Stock {
  Stock.new(grid_lines(block.width, pitch), grid_lines(block.length, pitch), -block.thickness)
}

// There's a line on each edge, so that a graze along the outside is seen however light it is. The
// others keep off round numbers, where a cutter's rim tends to run, as a point on the rim isn't
// counted in a bite.
fn grid_lines(size: Extent, pitch: Extent) -> List<Length> {
  var lines: List<Length> = [0], next = pitch / 2 + 1
  while next < size {
    lines.push(next)
    next += pitch
  }

  lines.push(size)
  lines
}
