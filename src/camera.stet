// Which part of the scene the pictures show. Zoomed out, that's all of it. Zoomed in, the camera
// follows the tool, and the user can pan away from there.
import ./geometry { Position }
import ./playhead { Playhead }
import ./report { Run }
import ./scene { Range, Scene }

const max_zoom = 8

// Each level doubles the magnification.
type Zoom = Int where 0 <= it <= max_zoom

// The pans are in steps, each of which is a tenth of the scene at the highest zoom.
pub data Camera { zoom: Zoom = 0, pan_x: Int = 0, pan_y: Int = 0 }

const steps_in_scene = 10 << max_zoom

pub fn Camera.magnification(self) -> Int { 1 << @zoom }

pub fn Camera.zoomed_in(self) -> Camera { Camera { ..self, zoom: min(@zoom + 1, max_zoom) } }

pub fn Camera.zoomed_out(self) -> Camera {
  if @zoom <= 1 { Camera {} } else { Camera { ..self, zoom: @zoom - 1 } }
}

pub fn Camera.centered(self) -> Camera { Camera { zoom: @zoom } }

// Moves by tenths of what's in view, but never farther than across the whole scene.
pub fn Camera.panned(self, right: Int, up: Int) -> Camera {
  if @zoom == 0 { return self }
  stride = 1 << (max_zoom - @zoom)
  Camera {
    zoom: @zoom,
    pan_x: (@pan_x + right * stride).clamp(-steps_in_scene, steps_in_scene),
    pan_y: (@pan_y + up * stride).clamp(-steps_in_scene, steps_in_scene),
  }
}

// Returns the part of the scene that's in view.
pub fn Camera.frame(self, run: Run, at: Playhead) -> Scene {
  whole = Scene.of(run)
  if @zoom == 0 { return whole }
  focus = focus(run, at)
  step = max(whole.x.size(), whole.y.size()) / F64(steps_in_scene)
  Scene {
    x: @narrowed(whole.x, F64(focus.x) + F64(@pan_x) * step),
    y: @narrowed(whole.y, F64(focus.y) + F64(@pan_y) * step),
    z: @narrowed(whole.z, height_in_view(whole.z, focus)),
    deepest: whole.deepest,
  }
}

fn Camera.narrowed(self, whole: Range, center: F64) -> Range {
  half = whole.size() / F64(2 * @magnification())
  Range { low: center - half, high: center + half }
}

// While the tool is above the scene, the stock's top is more use to see than the air.
fn height_in_view(whole: Range, focus: Position) -> F64 {
  if F64(focus.z) > whole.high { 0.0 } else { max(F64(focus.z), whole.low) }
}

// After a jump to a problem, this is the problem's spot, which may be out at the cutter's rim.
fn focus(run: Run, at: Playhead) -> Position {
  tool = at.tool(run)
  if at.findings(run).first() is some(worst) and playhead.at_finding(at.move, worst) == at {
    return Position { x: worst.spot.x, y: worst.spot.y, z: tool.z }
  }

  tool
}
