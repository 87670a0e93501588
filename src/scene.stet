// The space that the pictures show, and where their pixels fall in it.
import ./geometry { Length, max_length }
import ./report { Run }

// The axis that runs from left to right in the section.
pub type Axis = x | y

// A stretch of one axis, in microns.
pub data Range { low: F64, high: F64 }

pub fn Range.size(self) -> F64 { @high - @low }
pub fn Range.middle(self) -> F64 { (@low + @high) / 2.0 }

fn padded(low: Int, high: Int, margin: Int) -> Range {
  Range { low: F64(low - margin), high: F64(high + margin) }
}

// `deepest` is the lowest Z in the stock that's cut or meant to be, and is always under its top.
pub data Scene { x: Range, y: Range, z: Range, deepest: Int }

// Takes in the stock and the clamps. It leaves out far moves, which would make those tiny.
pub fn Scene.of(run: Run) -> Scene {
  setup = run.job.setup
  var bounds = setup.block.area(), highest: Int = 0, deepest: Int = -setup.max_pass
  for clamp in setup.clamps {
    bounds = bounds.around(clamp.area)
    highest = max(highest, clamp.top)
  }

  for tile in run.finish.tiles { deepest = min(deepest, tile.top) }
  for move in run.job.moves { deepest = min(deepest, move.to.z) }
  deepest = max(deepest, -setup.block.thickness)
  margin = max(bounds.right - bounds.left, bounds.back - bounds.front).ceil_div(20)
  Scene {
    x: padded(bounds.left, bounds.right, margin),
    y: padded(bounds.front, bounds.back, margin),
    z: padded(deepest, max(highest, -deepest / 4), (highest - deepest).ceil_div(8)),
    deepest,
  }
}

// `count` pixels side by side along one axis, from low to high.
pub data Ruler { center: F64, pixel: F64, count: Size }

pub fn Ruler.over(range: Range, count: Size) -> Ruler {
  Ruler { center: range.middle(), pixel: range.size() / F64(count), count }
}

pub fn Ruler.range(self) -> Range {
  half = @pixel * F64(@count) / 2.0
  Range { low: @center - half, high: @center + half }
}

// Returns the middle of each pixel.
pub fn Ruler.samples(self) -> List<Length> {
  low = @range().low
  List.filled_by(@count, i => {
    Length((low + (F64(i) + 0.5) * @pixel).round().to_int_clamped(-max_length, max_length))
  })
}

// Returns the pixel that holds this place, which may be off either end.
pub fn Ruler.pixel_at(self, place: Int) -> Int {
  ((F64(place) - @range().low) / @pixel).floor().to_int_clamped(-1, @count)
}
