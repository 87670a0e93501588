// Runs the built program, PROGRAM, on a terminal of its own, for the scripts beside this file.
import exec
import io
import net
import settings
import tasks
import extra/tui

// `file` is test.job, in the script's folder. `program` is test.nc, with test.job as its setup.
pub type Source = sample | file | program

// Each step types its keys, and then waits until the screen shows its text. After the last, q has
// to end the program cleanly. `edited` replaces test.job before a step that types r.
pub fn drive(source: Source, steps: [(Str, Str)], edited: Str? = none) {
  program = settings.program("PROGRAM") else panic("PROGRAM isn't set")
  options = exec.Start {
    input: :terminal,
    output: :terminal,
    rows: 40,
    columns: 120,
    input_permit: exec.any_input(),
  }

  started = match source {
    :sample => exec.start(program, options)
    :file => exec.start("{program} test.job", options)
    :program => exec.start("{program} test.job test.nc", options)
  }

  :started(child) = started else panic("it didn't start")
  terminal = Exec.stream(child, :input) else panic("it has no terminal")
  var screen = tui.Pane.new(120, 40, 0)
  for (keys, text) in steps {
    if keys == "r" and edited is some(job) { io.save("test.job", job) }
    terminal.add(keys.bytes)
    wait_for(terminal, edit screen, text)
  }

  terminal.add("q".bytes)

  // Read to the end, since it can't end while the terminal's buffer is full.
  while tasks.limit_waits(10s, () => terminal.next()) is not none {}
  if not exec.wait_for_end(child) is :exited(0) { panic("it didn't end cleanly") }
}

// Plays the program's output on `screen`, which is a terminal emulator, until that shows `text`.
fn wait_for(terminal: net.Conn, edit screen: tui.Pane, text: Str) {
  while not screen.frame(0).text().contains(text) {
    output = tasks.limit_waits(60s, () => terminal.next()) catch _ { none }
    _ = screen.push(output else panic("it didn't show {text}, but {screen.frame(0).text()}"))
  }
}
