// dryrun [FILE [PROGRAM]]
//
// Checks a milling job, and shows it on the terminal until the user quits.
import cli
import file_details
import io
import screen_io { ScreenIo }
import terminal
import extra/term_ui as ui
import ./app { App }
import ./reading { Halt }
import ./report { File, Report }
import ./view
import ./viewer { Viewer }

// Steps through the milling job in FILE, and warns of gouges, heavy passes, rapids in metal and
// clamp strikes. With a PROGRAM, the moves are that G-code, and FILE is a setup with no moves. With
// no FILE, it loads a sample that has planted mistakes.
data Options { file: cli.File?, program: cli.File? }

Options is cli.Cli { file as "FILE", program as "PROGRAM" }

// How long the program has to finish after a signal such as SIGTERM.
const time_to_stop = 5s

// Takes over the terminal, runs the view until it ends, and then puts the terminal back.
fn run_on_screen(edit viewer: Viewer, options: Options) -> ui.Ending {
  (ending, received) = terminal.full_screen(time_to_stop, screen => with ScreenIo = screen.io() {
    ui.run(
      edit viewer,
      ui.Options { uses_mouse: false },
      (edit draft, edit provider) => with ui.View = edit provider {
        if options.file is some(file) { offer_reload(edit draft, file, options.program) }
        view.show(edit draft)
      },
    )
  })

  // If a signal stopped the program, it exits by that signal once main has returned.
  if received is some(signal) { Signals.exit_with_signal(signal) }
  ending
}

fn open(options: Options) -> App {
  file =
    options.file else return App.new("Sample with planted mistakes", Report.check(report.sample))
  title = if options.program is some(program) {
    "{program.text()} with {file.text()}"
  } else {
    file.text()
  }

  App.new(title, check(file, options.program, named => io.read(named.path())))
}

// With a `program`, `file` is its setup.
fn check<E>(file: cli.File, program: cli.File?, read: fn(cli.File) -> List<u8> fails E) -> Report {
  named = program else return Report.check(read(file))
  setup = File { name: file.text(), contents: read(file) }
  Report.check_program(setup, File { name: named.text(), contents: read(named) })
}

// The screen stands still during a check, so that waits until the old verdict has been drawn over.
fn offer_reload(edit viewer: Viewer, file: cli.File, program: cli.File?) {
  if ui.is_pressed(:char('r')) { viewer.withdraw_verdict() }
  if viewer.app.is_rechecking and ui.every("reload", 20ms) {
    viewer.reload(check_again(file, program))
  }
}

// If a file can't be read, the old verdict goes too, since it may no longer be true. A pipe isn't
// read again, since that could wait for ever with the screen frozen.
fn check_again(file: cli.File, program: cli.File?) -> Report {
  check(file, program, named => file_details.open_regular_file(named.path()).read_all()) catch e {
    Report.halted(Halt { reason: "can't read {e.unquoted()}" })
  }
}

fn main() -> u8 {
  options = cli.read<Options>("dryrun") catch e { return cli.report(e) }
  app = open(options) catch e { return io.report(1, "dryrun: {e}") }
  var viewer = Viewer.new(app)
  ending = run_on_screen(edit viewer, options) catch e {
    return io.report(1, "dryrun: can't use the terminal: {e}")
  }

  match ending {
    :quit => 0
    :interrupted => 130  // as a shell reports Ctrl-C
  }
}
