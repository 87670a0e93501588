// An upright slice through the tool. Its height has a scale of its own, and each cell holds eight
// pixels, one above the other, so that a light cut can be seen.
import extra/tui { Frame, Style }
import ./geometry { Extent, Length, Point, Position, mm, mm_text }
import ./palette { Ink }
import ./playhead { Playhead }
import ./relief { Relief, Surface }
import ./report { Run }
import ./scene { Axis, Ruler, Scene }
import ./wording

const blocks = ['▁', '▂', '▃', '▄', '▅', '▆', '▇']
const pixels_per_cell = 8
const label_width = 7

pub fn title(axis: Axis, tool: Position) -> Text {
  match axis {
    :x => "Section along X at Y{mm_text(tool.y)}"
    :y => "Section along Y at X{mm_text(tool.x)}"
  }
}

pub fn draw(edit frame: Frame, run: Run, at: Playhead, scene: Scene, axis: Axis) {
  if frame.columns <= label_width or frame.rows == 0 { return }
  across = Ruler.over(if axis is :x { scene.x } else { scene.y }, frame.columns - label_width)
  up = Ruler.over(scene.z, frame.rows * pixels_per_cell)
  levels = up.samples()
  for index, column in columns(run, at, axis, across.samples()) {
    for row in 0..frame.rows {
      lowest = (frame.rows - 1 - row) * pixels_per_cell
      (glyph, style) = cell(levels[lowest..lowest + pixels_per_cell].map(z => column.ink_at(z)))
      frame.put(label_width + index, row, "{glyph}", style)
    }
  }

  mark_tool(edit frame, at.tool(run), run.job.setup.diameter, axis, across, up)
  label_heights(edit frame, up)
}

// What stands over one point of the slice.
data Column { metal: Metal?, clamp: (Int, Ink)?, tool_tip: Int? }

data Metal { bottom: Int, finished: Int, surface: Surface, fresh_cut: Ink }

fn columns(run: Run, at: Playhead, axis: Axis, places: [Length]) -> List<Column> {
  setup = run.job.setup
  tool = at.tool(run)
  findings = at.findings(run)
  (x, y) = (off_the_edge(tool.x, setup.block.width), off_the_edge(tool.y, setup.block.length))
  (xs, ys) = match axis {
    :x => (places, [y][..])
    :y => ([x][..], places)
  }

  relief = Relief.new(run, at, xs, ys)
  List.filled_by(places.size, index => {
    place = places[index]
    point = if axis is :x { Point { x: place, y } } else { Point { x, y: place } }
    offset = (point.x - x).abs() + (point.y - y).abs()
    finished_z = if setup.block.area().surrounds(point) { run.finish.z_at(point) } else { none }
    clamps = setup.clamps.filter(clamp => clamp.area.surrounds(point))
    Column {
      metal: finished_z.map(finished => Metal {
        bottom: -setup.block.thickness,
        finished,
        surface: if axis is :x { relief.surface_at(index, 0) } else { relief.surface_at(0, index) },
        fresh_cut: palette.removed(findings),
      }),
      clamp: clamps
        .max_by(clamp => clamp.top)
        .map(clamp => { (clamp.top, palette.clamp_ink(clamp.area, findings)) }),
      tool_tip: if 2 * offset <= setup.diameter { tool.z } else { none },
    }
  })
}

// A slice along the stock's very edge shows the metal just inside it.
fn off_the_edge(place: Length, size: Extent) -> Length {
  if place == 0 { 1 } else if place == size { size - 1 } else { place }
}

fn Column.ink_at(self, z: Length) -> Ink {
  in_metal = if @metal is some(metal) { metal.ink_at(z) } else { none }
  if in_metal == palette.gouge { return palette.gouge }
  in_clamp = if @clamp is some((top, ink)) and z < top { ink } else { none }
  if @tool_tip is some(tip) and z >= tip { return in_clamp else palette.tool }
  if in_metal is some(ink) and ink.is_solid() { return ink }
  in_clamp else in_metal else palette.air
}

fn Metal.ink_at(self, z: Length) -> Ink? {
  if z < @bottom { return none }
  if z < @surface.now {
    return if z < @finished { palette.part } else { palette.waste }
  }

  if @surface.gouged_to is some(lowest) and lowest <= z < @finished { return palette.gouge }
  if z < @surface.before { @fresh_cut } else { none }
}

// A cell has only two colors. The pixel under the split gives one, and the other is a gouge if one
// starts there, or else the highest pixel.
fn cell(pixels: [Ink]) -> (Char, Style) {
  height = split(pixels) else return pixels[0].fill()
  upper = if pixels[height] == palette.gouge { palette.gouge } else { pixels[pixels.size - 1] }
  pixels[height - 1].over(upper, blocks[height - 1])
}

// Returns how many pixels are under the edge that matters most: a gouge's, then the top of whatever
// the cutter could hit, and then any other.
fn split(pixels: [Ink]) -> Size? {
  first_change = try pixels.find_where(ink => ink != pixels[0])
  if pixels.find(palette.gouge) is some(start) {
    return if start > 0 { start } else { first_change }
  }

  match pixels.find_last_where(ink => ink.is_solid()) {
    some(top) if top + 1 < pixels.size => top + 1
    else => first_change
  }
}

// Points to a tool that's above the picture, or too thin to fill a column.
fn mark_tool(
  edit frame: Frame,
  tool: Position,
  diameter: Int,
  axis: Axis,
  across: Ruler,
  up: Ruler,
) {
  column = across.pixel_at(if axis is :x { tool.x } else { tool.y })
  tip = up.pixel_at(tool.z)
  if not 0 <= column < across.count { return }
  style = wording.badge(palette.tool.rgb.color())
  if tip >= up.count { return frame.put(label_width + column, 0, "▲", style) }
  if F64(diameter) >= across.pixel { return }
  for row in 0..=row_of(tip, up) { frame.put(label_width + column, row, "│", style) }
}

fn row_of(pixel: Int, up: Ruler) -> Int { (up.count - 1 - pixel).floor_div(pixels_per_cell) }

// Labels the picture's top and bottom edges, and the row that holds the stock's top.
fn label_heights(edit frame: Frame, up: Ruler) {
  label(edit frame, row_of(up.pixel_at(0), up), "Z0")
  label(edit frame, 0, rounded(up.range().high))
  label(edit frame, frame.rows - 1, rounded(up.range().low))
}

fn label(edit frame: Frame, row: Int, text: Str) {
  frame.put(0, row, text.pad_start(label_width - 1), Style { dim: true })
}

fn rounded(microns: F64) -> Text {
  millimeters = microns / F64(mm)
  millimeters.to_fixed(if millimeters.abs() < 99.0 { 2 } else { 0 })
}
