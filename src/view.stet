// What the screen shows, and what each key does.
import extra/term_ui as ui
import extra/tui { Key, Style }
import ./acceptance { Accepted }
import ./app { App, Command }
import ./geometry { mm_text }
import ./help
import ./move_list
import ./playhead { Playhead }
import ./reading { Halt }
import ./report { Run, Verdict }
import ./section
import ./top_view
import ./viewer { Picture, Summary, Viewer }
import ./wording

internal const bindings: [(Key, Command)] = [
  (:right, :forward),
  (:down, :forward),
  (:left, :back),
  (:up, :back),
  (:home, :to_start),
  (:end, :to_end),
  (:char('n'), :next_problem),
  (:char('p'), :previous_problem),
  (:char('k'), :accept_or_take_back),
  (:char(' '), :play_or_pause),
  (:char(']'), :faster),
  (:char('['), :slower),
  (:char('+'), :look(:zoom_in)),
  (:char('='), :look(:zoom_in)),
  (:char('-'), :look(:zoom_out)),
  (:char('0'), :look(:fit)),
  (:char('a'), :look(:pan_left)),
  (:char('d'), :look(:pan_right)),
  (:char('w'), :look(:pan_up)),
  (:char('s'), :look(:pan_down)),
  (:char('x'), :look(:turn_section)),
]

internal const frame_time = 40ms

// Presses that are closer together than this, as when they've piled up, are carried out together.
internal const lull = 2ms

// This runs again after every key or timer, so it changes the app only inside a handler.
pub fn show(edit viewer: Viewer) {
  for (key, command) in bindings {
    // The view runs once more before anything is painted, so this pass needn't draw.
    if ui.is_pressed(key) { return viewer.add(command) }
  }

  // Each press gives this timer a new name, which starts it again.
  if not viewer.waiting.is_empty() and ui.after("lull {viewer.command_count}", lull) {
    viewer.catch_up()
  }

  if viewer.app.is_playing and ui.every("play", frame_time) {
    viewer.catch_up()
    if viewer.app.is_playing { viewer.add(:time_passed(frame_time)) }
    viewer.catch_up()
  }

  if ui.is_pressed(:char('?')) { viewer.shows_help = true }
  if ui.is_pressed(:char('q')) { ui.quit() }

  app = viewer.app
  headline(app, viewer.summary)
  if app.report.halt is some(halt) { halt_notice(halt) }
  if app.report.run is some(run) {
    setup_line(run)
    panels(app, run, edit viewer.top_view, edit viewer.section)
    move_details(run, app.accepted, app.at, viewer.summary.most_findings)
  } else {
    ui.spacer()
  }

  ui.label(help.main_keys, style: Style { dim: true })
  if viewer.shows_help { help.show(edit viewer.shows_help) }
}

table verdict_color(verdict: Verdict) -> tui.Color {
  :clean        => :green
  :all_accepted => :green
  :problems(_)  => :yellow
  :halted       => :red
}

// The verdict comes first, so that it's the last thing to be lost on a small screen.
fn headline(app: App, summary: Summary) {
  (text, color) = if app.is_rechecking {
    ("CHECKING…", tui.Color.white)
  } else {
    (summary.verdict_text, verdict_color(summary.verdict))
  }

  ui.styled_text(
    [
      tui.Run { text: " {text} ", style: wording.badge(color) },
      tui.Run { text: " {app.title}", style: Style { bold: true } },
    ],
    wraps: false,
  )
}

fn halt_notice(halt: Halt) {
  style = Style { color: :red, bold: true }
  match (halt.line, halt.file) {
    (some(line), none) =>
      ui.label("Nothing is checked from line {line.number} on: {line.text}", style: style)

    // These wrap, since it may be only the end of a long path that tells the two files apart.
    (some(line), some(file)) => {
      text = tui.truncate(line.text, 80)
      ui.text("Nothing is checked from line {line.number} of {file} on: {text}", style: style)
    }
    (none, some(file)) => ui.text("The check halted in {file}", style: style)
    (none, none) => {}
  }

  ui.label("Why: {halt.reason}", style: style)
}

fn setup_line(run: Run) {
  setup = run.job.setup
  sizes = [setup.block.width, setup.block.length, setup.block.thickness].map(size => mm_text(size))
  facts = [
    "Resolution {mm_text(run.pitch)} mm XY, 0.001 mm Z",
    "Cutter Ø{mm_text(setup.diameter)}",
    "Max pass {mm_text(setup.max_pass)}",
    "Stock {sizes.join("×")}",
  ]
  ui.label(facts.join(" · "))
  if setup.language is :gcode {
    ui.label("Allowance: up to 0.005 mm into a wall or floor is no gouge, 0.01 mm always is")
  }
}

// A move needs about 34 columns, but the top view always gets at least half.
fn side_width(columns: Size) -> Size { min(max(34, columns / 3), columns / 2) }

fn panels(app: App, run: Run, edit from_above: Picture, edit slice: Picture) {
  ui.with_size((columns, _) => ui.row(height: :fill, () => {
    ui.panel("Top view ×{app.camera.magnification()}", width: :fill, () => {
      ui.canvas((edit frame) => from_above.draw(edit frame, (edit blank) => {
        top_view.draw(edit blank, run, app.at, app.camera.frame(run, app.at))
      }))
    })

    ui.column(width: :fixed(side_width(columns)), () => {
      ui.panel(moves_title(app), height: :fill, () => {
        ui.canvas(
          (edit frame) => move_list.draw(edit frame, run, app.accepted, app.report.halt, app.at)
        )
      })

      ui.panel(section.title(app.section_axis, app.at.tool(run)), height: :fill, () => {
        ui.canvas((edit frame) => slice.draw(edit frame, (edit blank) => {
          section.draw(edit blank, run, app.at, app.camera.frame(run, app.at), app.section_axis)
        }))
      })
    })
  }))
}

fn moves_title(app: App) -> Text {
  "Moves: {if app.is_playing { "playing" } else { "paused" }}, speed ×{app.speed}"
}

fn move_details(run: Run, accepted: Accepted, at: Playhead, most_findings: Size) {
  tool = "tool at {wording.position_text(at.tool(run))}"

  // There's room for the job's longest list of findings, so the panels keep their size.
  ui.column(height: :fixed(1 + most_findings), () => {
    if at == playhead.beginning { return ui.label("Before the first move: {tool}") }
    move = run.job.moves[at.move]
    ui.label("Move {at.move + 1} of {run.job.moves.size}, line {move.line}: {tool}")
    for finding in run.findings[at.move] {
      (sign, color) = wording.mark(finding.hazard, accepted.has(at.move))
      ui.styled_text(
        [
          tui.Run { text: " {sign.name} ", style: wording.badge(color) },
          tui.Run { text: " {wording.finding_text(finding, run.job.setup)}" },
        ],
        wraps: false,
      )
    }
  })
}
