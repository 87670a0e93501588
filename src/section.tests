import ./progress { complete }
import ./report { Report }
import ./testing/jobs { check_job, run_of }
import ./testing/plans { Plan }

// With its margin, this fills 22 columns, each 2 mm wide. A row is 2 mm too.
const setup_lines =
  "stock 40 40 20 / cutter 8 / max-pass 8 / clamp 0 16 4 24 8 / finish 8 0 40 40 4"

// Draws the end of a job.
fn picture(lines: Str, axis: Axis) -> Text {
  run = run_of(check_job("{setup_lines} / {lines} / end"))
  var frame = Frame.new((label_width + 22, 10))
  draw(edit frame, run, playhead.ending(run), Scene.of(run), axis)
  frame.text()
}

test "the slice shows the tool, the clamp, the part, the waste and a gouge" {
  expect picture("start X14 Y20 Z5 / cut Z-8 / cut Z-2 / cut X28", :x) == """
     10.00              @@@@
            ##          @@@@
            ##          @@@@
            ##          @@@@
        Z0  ##          @@@@
            ████▒    ...@@@@▒▒▒▒
            ████▒    ▒▒▒▒▒▒▒▒▒▒▒
            █████xxxx███████████
            █████xxxx███████████
    -10.00  ████████████████████
    """
}

test "the slice can run along Y, and points to a tool that's above it" {
  expect picture("start X20 Y10 Z-8 / cut Z50", :y) == """
     10.00       ▲



        Z0
            ▒▒▒....▒▒▒▒▒▒▒▒▒▒▒▒▒
            ▒▒▒....▒▒▒▒▒▒▒▒▒▒▒▒▒
            ███xxxx█████████████
            ███xxxx█████████████
    -10.00  ████████████████████
    """
}

test "a shallow pocket isn't drawn until it's cut" {
  // The stock's top is three pixels above the pocket's floor, in the same cell.
  slice = picture("clamp 0 0 4 4 9 / finish 8 0 40 40 0.7 / start X20 Y10 Z50 / cut Z40", :x)
  expect slice.contains("Z0  ▆▆▆▆▆▆▆▆▆▆▆▆▆▆▆▆▆▆▆▆")
}

test "a gouge that's one pixel deep isn't lost in its cell" {
  (part, gouge, air) = (palette.part, palette.gouge, palette.air)
  expect cell([part, part, gouge, air, air, air, air, air]) == part.over(gouge, '▂')
}

test "a slice along the stock's edge shows the metal just inside it" {
  slice = picture("start X-9 Y-4 Z-8 / cut X49 / cut Z50 / cut Y0", :x)
  expect slice.contains("████▒▒▒▒▒▒▒▒▒▒▒▒▒▒▒▒") and not slice.contains("x")
}

test "a clamp shows through the tool that strikes it" {
  expect picture("start X6 Y20 Z4 / cut X5.9", :x).contains("!!@@@")
}

test "a clamp inside the stock shows where the move that strikes it has cut" {
  expect picture("clamp 20 16 24 24 -2 / start X50 Y20 Z-4 / cut X12", :x).contains("..!!..")
}

// Reads one column of a picture back as the colors of its pixels, from the bottom up.
fn colors_in(frame: Frame, column: Size) -> List<tui.Color> {
  frame.runs().reversed().flat_map(row => {
    cells = row.flat_map(run => run.text.char_list().map(glyph => (glyph, run.style)))
    (glyph, style) = cells.get(label_width + column) else (' ', Style {})
    height = blocks.find(glyph).map(index => index + 1) else pixels_per_cell
    List.filled_by(pixels_per_cell, pixel => if pixel < height {
      style.color
    } else {
      style.background
    })
  })
}

test "in any job, the metal and the clamps are drawn as high as they stand" (
  seed: u64,
  move: u8,
  rows: u8,
) {
  run = run_of(Report.check(Plan.new(seed).text()))
  at = Playhead { move: move % run.job.moves.size, progress: complete }
  (setup, scene, tool) = (run.job.setup, Scene.of(run), at.tool(run))
  var frame = Frame.new((label_width + 24, 2 + rows % 8))
  draw(edit frame, run, at, scene, :x)

  levels = Ruler.over(scene.z, frame.rows * pixels_per_cell).samples()
  solid_colors = [
    palette.part.rgb,
    palette.waste.rgb,
    palette.clamp.rgb,
    palette.hazard_color(:clamp_strike),
  ].map(rgb => rgb.color())
  across = Ruler.over(scene.x, 24)
  y = off_the_edge(tool.y, setup.block.length)
  heights = Relief.new(run, at, across.samples(), [y]).now.heights
  for column, x in across.samples() {
    point = Point { x, y }
    is_on_stock = setup.block.area().surrounds(point)
    clamp_top =
      setup.clamps.filter(clamp => clamp.area.surrounds(point)).map(clamp => clamp.top).max()

    // A gouge is drawn over a clamp, and the tool's rim and its arrow are drawn over anything.
    if clamp_top is not none
        and heights[column] < (run.finish.z_at(point) else -geometry.max_length) {
      continue
    }

    if (2 * (x - tool.x).abs() - setup.diameter).abs() <= 2 { continue }
    if column == across.pixel_at(tool.x) and F64(tool.z) >= scene.z.high { continue }

    stands = levels.find_last_where(z => {
      (is_on_stock and -setup.block.thickness <= z < heights[column])
        or (clamp_top is some(top) and z < top)
    })

    expect colors_in(frame, column).find_last_where(color => solid_colors.has(color)) == stands
  }
}
