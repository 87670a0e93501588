// The stock from above, shaded by height. Each cell holds two square pixels, one above the other.
import extra/tui { Frame, Style }
import ./geometry { Point, Position, max_length, mm_text }
import ./hazards { Finding }
import ./palette { Ink }
import ./playhead { Playhead }
import ./relief { Relief, Surface }
import ./report { Run }
import ./scene { Ruler, Scene }
import ./wording

// The frame's last row is the legend.
pub fn draw(edit frame: Frame, run: Run, at: Playhead, scene: Scene) {
  if frame.columns == 0 or frame.rows < 2 { return }
  rows = frame.rows - 1
  pixel = max(scene.x.size() / F64(frame.columns), scene.y.size() / F64(2 * rows))
  across = Ruler { center: scene.x.middle(), pixel, count: frame.columns }
  up = Ruler { center: scene.y.middle(), pixel, count: 2 * rows }
  inks = paint(run, at, scene, across, up)
  for row in 0..rows {
    for column in 0..frame.columns {
      lower = 2 * (rows - 1 - row) * frame.columns + column
      (glyph, style) = cell(inks[lower + frame.columns], inks[lower])
      frame.put(column, row, "{glyph}", style)
    }
  }

  mark_tool(edit frame, at.tool(run), run.job.setup.diameter, across, up)
  for finding in reverse at.findings(run) { mark_finding(edit frame, finding, across, up) }
  draw_legend(edit frame, rows, scene, pixel)
}

// The brighter half is the one that's drawn, so that edges look right without color too.
fn cell(upper: Ink, lower: Ink) -> (Char, Style) {
  if upper == lower { return upper.fill() }
  if upper.rgb.green > lower.rgb.green { upper.over(lower, '▀') } else { lower.over(upper, '▄') }
}

// Returns the pixels, a row at a time from the front.
fn paint(run: Run, at: Playhead, scene: Scene, across: Ruler, up: Ruler) -> List<Ink> {
  (xs, ys) = (across.samples(), up.samples())
  relief = Relief.new(run, at, xs, ys)
  findings = at.findings(run)
  tool = at.tool(run)
  radius = F64(run.job.setup.diameter) / 2.0
  center_line =
    run.sweep(at.move).with_diameter(across.pixel.to_int_clamped(1, max_length)).underside()
  var inks = List<Ink>()
  for row, y in ys {
    for column, x in xs {
      point = Point { x, y }
      surface = relief.surface_at(column, row)
      ground = clamp_ink(run, findings, point, surface.now)
        else metal_ink(run, scene, findings, point, surface)
      inside_tool = radius - F64(x - tool.x).hypot(F64(y - tool.y))
      inks.push(
        if 0.0 <= inside_tool < across.pixel {
          palette.tool
        } else if center_line.reaches(point) {
          Ink { rgb: ground.rgb.mix(palette.tool.rgb, 35), glyph: '·' }
        } else {
          ground
        }
      )
    }
  }

  inks
}

// A clamp that's lower than the stock, such as a vise's jaw, is hidden where the stock is over it.
fn clamp_ink(run: Run, findings: [Finding], point: Point, height: Int) -> Ink? {
  block = run.job.setup.block
  is_on_metal = block.area().surrounds(point) and height > -block.thickness
  clamp = try run.job.setup.clamps.first_where(each => {
    each.area.surrounds(point) and (each.top >= height or not is_on_metal)
  })

  palette.clamp_ink(clamp.area, findings)
}

fn metal_ink(run: Run, scene: Scene, findings: [Finding], point: Point, surface: Surface) -> Ink {
  block = run.job.setup.block
  if not block.area().surrounds(point) { return palette.air }
  if surface.gouged_to is not none { return palette.gouge }

  ink = if surface.now == -block.thickness { palette.air } else { shade(surface.now, scene) }
  if surface.now == surface.before {
    ink
  } else {
    Ink { ..ink, rgb: ink.rgb.mix(palette.fresh_cut(findings), 55) }
  }
}

fn shade(height: Int, scene: Scene) -> Ink {
  palette.metal((-100 * height).ceil_div(-scene.deepest).clamp(0, 100))
}

// Marks a tool that's too small to have an outline, or points to one that's out of the picture.
fn mark_tool(edit frame: Frame, tool: Position, diameter: Int, across: Ruler, up: Ruler) {
  (x, y) = (across.pixel_at(tool.x), up.pixel_at(tool.y))
  is_tiny = F64(diameter) < 2.0 * across.pixel
  mark = match (x, y) {
    _ if x < 0 => "◀"
    _ if x >= across.count => "▶"
    _ if y < 0 => "▼"
    _ if y >= up.count => "▲"
    _ if is_tiny => "+"
    else => return
  }

  row = (up.count - 1 - y.clamp(0, up.count - 1)) / 2
  frame.put(x.clamp(0, across.count - 1), row, mark, wording.badge(palette.tool.rgb.color()))
}

fn mark_finding(edit frame: Frame, finding: Finding, across: Ruler, up: Ruler) {
  (x, y) = (across.pixel_at(finding.spot.x), up.pixel_at(finding.spot.y))
  if 0 <= y < up.count {
    sign = wording.sign(finding.hazard)
    frame.put(x, (up.count - 1 - y) / 2, sign.letter, wording.hazard_badge(finding.hazard))
  }
}

fn draw_legend(edit frame: Frame, row: Size, scene: Scene, pixel: F64) {
  var runs: List<tui.Run> = [tui.Run { text: "Z0 " }]
  for depth in 0..=100 by 20 { runs.push(swatch(palette.metal(depth))) }
  runs.push(tui.Run { text: " {mm_text(scene.deepest)} " })
  for (ink, name) in [(palette.gouge, "gouge"), (palette.clamp, "clamp")] {
    runs.extend([tui.Run { text: " " }, swatch(ink), tui.Run { text: " {name}" }])
  }

  width = mm_text(pixel.round().to_int_clamped())
  runs.push(tui.Run { text: "  {width} mm/column", style: Style { dim: true } })
  frame.put_row(0, row, runs)
}

fn swatch(ink: Ink) -> tui.Run {
  (glyph, style) = ink.fill()
  tui.Run { text: "{glyph}", style }
}
