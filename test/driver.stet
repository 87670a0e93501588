// Runs the built program, PROGRAM, on a terminal of its own, for the scripts beside this file.
import exec
import io
import settings
import tasks
import extra/tui

// `file` is test.job, in the script's folder. `program` is test.nc, with test.job as its setup.
pub type Source = sample | file | program

// The program while it runs. `screen` is a terminal emulator that plays its output.
pub type Running { child: exec.Child, screen: tui.Pane }

// Each step types its keys, and then waits until the screen shows its text. After the last, q has
// to end the program cleanly. `edited` replaces test.job before a step that types r.
pub fn drive(source: Source, steps: [(Str, Str)], edited: Str? = none) {
  var running = start(source, columns: 120, rows: 40)
  for (keys, text) in steps {
    if keys == "r" and edited is some(job) { io.save("test.job", job) }
    running.type_keys(keys)
    running.wait_for(text)
  }

  running.end_with("q", code: 0)
}

pub fn start(source: Source, columns: u8, rows: u8) -> Running {
  program = settings.program("PROGRAM") else panic("PROGRAM isn't set")
  options = exec.Start {
    input: :terminal,
    output: :terminal,
    rows,
    columns,
    input_permit: exec.any_input(),
  }

  started = match source {
    :sample => exec.start(program, options)
    :file => exec.start("{program} test.job", options)
    :program => exec.start("{program} test.job test.nc", options)
  }

  :started(child) = take started else panic("it didn't start")
  Running { child, screen: tui.Pane.new(columns, rows, 0) }
}

pub fn Running.type_keys(self, keys: Str) {
  terminal = Exec.stream(@child, :input) else panic("it has no terminal")
  terminal.add(keys.bytes)
}

// Types a key 30 times a second, as a terminal does while it's held.
pub fn Running.hold(edit self, key: Str, presses: Size) {
  for _ in 0..presses {
    @type_keys(key)
    next = Clock.monotonic() + 33ms
    while Clock.monotonic() < next { _ = @play_output(next - Clock.monotonic()) }
  }
}

pub fn Running.wait_for(edit self, text: Str) {
  while not @screen.frame(0).text().contains(text) {
    if not @play_output(60s) {
      panic("it didn't show {text}, but {@screen.frame(0).text()}")
    }
  }
}

// Returns false if none came in time.
fn Running.play_output(edit self, limit: Duration) -> Bool {
  terminal = Exec.stream(@child, :input) else panic("it has no terminal")
  output = tasks.limit_waits(limit, () => terminal.next()) catch _ { none }
  _ = @screen.push(output else return false)
  true
}

pub fn Running.end_with(take self, key: Str, code: Int) {
  @type_keys(key)

  // Read to the end, since it can't end while the terminal's buffer is full.
  terminal = Exec.stream(@child, :input) else panic("it has no terminal")
  while tasks.limit_waits(10s, () => terminal.next()) is not none {}
  if not (exec.wait_for_end(@child) is :exited(given) and given == code) {
    panic("it didn't end cleanly")
  }
}
