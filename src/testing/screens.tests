// Runs the view with no terminal, for the tests of what the screen shows.
import extra/term_ui as ui
import extra/tui { Frame }
import ../app { App }
import ../report { Report, Run }
import ../view { bindings, frame_time, lull }
import ../viewer { Viewer }
import ../wording

pub const up = "\x1b[A"
pub const down = "\x1b[B"
pub const right = "\x1b[C"
pub const left = "\x1b[D"
pub const end = "\x1b[F"

pub data Screen { viewer: Viewer, session: ui.Session }

pub fn Screen.new(take report: Report, size: (Int, Int) = (80, 24)) -> Screen {
  Screen { viewer: Viewer.new(App.new("test.job", report)), session: ui.Session.new(size) }
}

// Presses these keys, and draws nothing yet.
pub fn Screen.press(edit self, keys: Str) { @session.send_keys(keys) }

// Each choice stands for one of the keys that give a command.
pub type Choices = List<u8> where it.size <= 24

pub fn Screen.press_choice(edit self, choice: u8) {
  @session.send_event(:key(bindings[choice % bindings.size].0, :plain))
}

// Draws the screen while the commands of the last keys may still be waiting.
pub fn Screen.frame_at_once(edit self) -> Frame {
  @session.render((edit provider) => with ui.View = edit provider { view.show(edit @viewer) })
}

// Presses these keys, and draws the screen once it has caught up with them.
pub fn Screen.frame(edit self, keys: Str = "") -> Frame {
  @press(keys)
  frame = @frame_at_once()
  if @viewer.waiting.is_empty() { return frame }
  @session.advance(lull)
  @frame_at_once()
}

pub fn Screen.text(edit self, keys: Str = "") -> Text { @frame(keys).text() }

// Presses these keys, and then lets this many frames go by.
pub fn Screen.play(edit self, keys: Str, frames: Size) -> Text {
  @press(keys)
  for _ in 0..frames {
    _ = @frame()
    @session.advance(frame_time)
  }

  @text()
}

// Does what r does, where the edited files give this report.
pub fn Screen.reload(edit self, take report: Report) {
  @viewer.withdraw_verdict()
  @viewer.reload(report)
}

// Opens a job, and returns the screen that these keys lead to.
pub fn frame_after(take report: Report, keys: Str, size: (Int, Int) = (80, 24)) -> Frame {
  var screen = Screen.new(report, size)
  screen.frame(keys)
}

pub fn text_after(take report: Report, keys: Str) -> Text { frame_after(report, keys).text() }

// Whether the screen is at this move, and shows all of its warnings.
pub fn shows_move(text: Str, run: Run, move: Size) -> Bool {
  text.contains("Move {move + 1} of ") and run.findings[move].all(finding => {
    name = wording.sign(finding.hazard).name
    text.contains("{name}  {wording.finding_text(finding, run.job.setup)}")
  })
}

// The lines that give the verdict, the resolution, the current move and its warning.
pub fn verdict_lines(text: Str) -> List<Text> {
  text.lines()
    .filter_map(line => if line.contains("│") or line.contains("─") { none } else { "{line}" })
}
