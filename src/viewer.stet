// Keeps the screen up with the keys. The view runs twice for every press, and the pictures can take
// far longer to draw than a held key takes to repeat. So commands wait here until the presses that
// have come in are used up, and whatever is slow to work out is kept until they're carried out.
import extra/tui { Frame }
import ./app { App, Command }
import ./report { Report, Verdict }
import ./wording

// The app changes only through this type, so what's kept is never out of date.
pub type Viewer {
  pub readonly app: App,
  pub readonly waiting: List<Command> = [],
  pub readonly command_count: Int = 0,
  pub readonly summary: Summary,
  pub top_view: Picture = Picture {},
  pub section: Picture = Picture {},
  pub shows_help: Bool = false,
}
  claim @summary.verdict == @app.report.verdict(@app.accepted)

pub fn Viewer.new(take app: App) -> Viewer {
  summary = Summary.of(app)
  Viewer { app, summary }
}

pub fn Viewer.add(edit self, command: Command) {
  @waiting.push(command)
  @command_count += 1
}

// Carries out the commands that are waiting, in order.
pub fn Viewer.catch_up(edit self) { @switch_to(@caught_up()) }

fn Viewer.caught_up(self) -> App {
  claim result.is_rechecking == @app.is_rechecking

  var app = @app
  for command in @waiting { app.apply(command) }
  app
}

fn Viewer.switch_to(edit self, take app: App) {
  self = Viewer { ..Viewer.new(app), command_count: @command_count, shows_help: @shows_help }
}

pub fn Viewer.withdraw_verdict(edit self) { @app.withdraw_verdict() }

pub fn Viewer.reload(edit self, take report: Report) {
  proved require @app.is_rechecking

  // A k that's still waiting was meant for the pass that was on the screen.
  var app = @caught_up()
  app.reload(report)
  @switch_to(app)
}

// Each of these takes a look at every move. `most_findings` is the most that any one move has.
pub data Summary { verdict: Verdict, verdict_text: Text, most_findings: Size }

fn Summary.of(app: App) -> Summary {
  Summary {
    verdict: app.report.verdict(app.accepted),
    verdict_text: wording.verdict_text(app.report, app.accepted),
    most_findings: app.report.run?.findings.max_by(found => found.size)?.size else 0,
  }
}

pub type Picture { kept: Frozen<Frame>? = none }

// Calls `paint` only if there's no picture of this size yet.
pub fn Picture.draw(edit self, edit frame: Frame, paint: fn(edit Frame)) {
  if @kept is some(kept) and kept.columns == frame.columns and kept.rows == frame.rows {
    return frame.put_frame(0, 0, kept)
  }

  paint(edit frame)
  @kept = Frozen.of(frame)
}
