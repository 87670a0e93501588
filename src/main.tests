// These tests run the real main on a fake terminal. Time is simulated, so waiting takes no time.
import sim
import sockets { FakeSignals }
import system { FakeDisk, FakeEnv, FakeLog, FakeStdin, FakeStdout }
import tasks
import unix { FakeTerminal }
import extra/tui
import ./testing/jobs { clean_job, contents, island_setup, round_the_island, shaved_wall }

with Env = FakeEnv.new(),
  Fs, Disk, FileInfo = FakeDisk.new(),
  Log = FakeLog.new(),
  Signals = FakeSignals.new(),
  Stdin = FakeStdin { input: [], stays_open: true },
  Stdout, Console = FakeStdout.new(),
  Terminal = FakeTerminal.new()

test "with no file it shows the sample, and q quits, and the terminal is put back" {
  // If the q were lost, the program would rightly keep running.
  run_as_written()
  Stdin.after(1s, "n")
  Stdin.after(2s, "q")
  expect main() == 0 and Terminal.mode is :normal
  expect Stdout.out.contains("CLAMP STRIKE")
}

test "q quits from under the help" {
  run_as_written()
  Stdin.after(1s, "?")
  Stdin.after(2s, "q")
  expect main() == 0 and Stdout.out.contains("Esc closes it")
}

test "Ctrl-C isn't a success" {
  run_as_written()
  Stdin.after(1s, "\x03")
  expect main() == 130
}

test "the terminal is put back after SIGTERM" {
  run_as_written()  // If the signal were lost, the program would rightly keep running.
  Signals.after(1s, :term)
  _ = main()
  expect Terminal.mode is :normal and Signals.exit_signal == :term
}

test "it says so if there's no terminal" {
  Terminal.attached = false
  expect main() == 1 and Log.lines.any(line => line.contains("can't use the terminal"))
}

test "it checks the file that's named" {
  run_as_written()
  Env.arguments = ["part.job"]
  Fs.files["part.job"] = contents(clean_job)
  Stdin.after(1s, "q")
  expect main() == 0 and Stdout.out.contains("CLEAN")
}

test "it says so if the file is missing" {
  Env.arguments = ["part.job"]
  Stdin.after(1s, "q")
  expect main() == 1 and Log.lines == [`dryrun: "part.job": no such file or folder`]
}

test "r checks the file as it is now" {
  run_as_written()
  Env.arguments = ["part.job"]
  Fs.files["part.job"] = contents(clean_job)
  Stdin.after(2s, "r")
  Stdin.after(4s, "r")
  Stdin.after(5s, "q")
  (code, _) = tasks.all(
    () => main(),
    () => {
      _ = tasks.sleep(1s)
      io.save("part.job", contents(clean_job.replace("rapid X10", "cut Z-1")))
      _ = tasks.sleep(2s)
      io.remove("part.job")
    },
  )
  expect code == 0 and Stdout.out.contains("1 PROBLEM in 1 move")
  expect Stdout.out.contains("CHECK HALTED") and Stdout.out.contains("no such file")
}

// What a terminal would show now.
fn screen() -> Text {
  var pane = tui.Pane.new(80, 24, 0)
  _ = pane.push(Stdout.out)
  pane.frame(0).text()
}

// A check takes no simulated time, so the file is changed just after r, to show that it's read
// later.
test "r takes the old verdict off the screen before it reads the file" {
  run_as_written()
  sim.set_max_delay(0ms)
  Env.arguments = ["part.job"]
  Fs.files["part.job"] = contents(clean_job)
  Stdin.after(2s, "r")
  Stdin.after(4s, "q")
  (code, _) = tasks.all(
    () => main(),
    () => {
      _ = tasks.sleep(1s)
      expect screen().contains("CLEAN")
      _ = tasks.sleep(1001ms)
      expect not screen().contains("CLEAN")
      io.save("part.job", contents(clean_job.replace("rapid X10", "cut Z-1")))
      _ = tasks.sleep(1s)
      expect screen().contains("1 PROBLEM in 1 move")
    },
  )
  expect code == 0
}

test "r keeps what was accepted, and nothing is saved" {
  run_as_written()
  sim.set_max_delay(0ms)
  Env.arguments = ["part.job"]
  Fs.files["part.job"] = contents(shaved_wall)
  edited = contents(shaved_wall.replace("Z-4.5", "Z-3").replace("cut Z-2", "rapid Z1 / cut Z-2"))
  Stdin.after(1s, "nknk")
  Stdin.after(3s, "r")
  Stdin.after(5s, "q")
  (code, _) = tasks.all(
    () => main(),
    () => {
      _ = tasks.sleep(2s)
      expect screen().starts_with(" 1 PROBLEM in 8 moves, 2 accepted ")
      io.save("part.job", edited)
      _ = tasks.sleep(2s)
      expect screen().starts_with(" NO PROBLEMS LEFT in 9 moves, 2 accepted ")
    },
  )
  expect code == 0 and Fs.files.size == 1 and Fs.files["part.job"] == edited
}

test "with two files it checks the program, and r reads both again" {
  run_as_written()
  sim.set_max_delay(0ms)
  Env.arguments = ["part.job", "part.nc"]
  Fs.files["part.job"] = contents(island_setup)
  Fs.files["part.nc"] = contents(round_the_island)
  for second in [2, 4, 6] { Stdin.after(1s * second, "r") }
  Stdin.after(8s, "q")
  (code, _) = tasks.all(
    () => main(),
    () => {
      _ = tasks.sleep(1s)
      expect screen().starts_with(" CLEAN: 13 moves checked  part.nc with part.job")
      io.save("part.nc", round_the_island.replace("G2 X20.", "G3 X20."))
      _ = tasks.sleep(2s)
      expect screen().starts_with(" 1 PROBLEM in 13 moves")
      io.save("part.job", contents(island_setup.replace("25 0", "25 2")))
      _ = tasks.sleep(2s)
      expect screen().starts_with(" CLEAN: 13 moves")
      gone = each("part.job", "part.nc")
      io.remove("./{gone}")
      _ = tasks.sleep(2s)
      expect screen().starts_with(" CHECK HALTED") and screen().contains("can't read ./{gone}")
    },
  )
  expect code == 0
}

test "it says so if the setup or the program is missing" {
  (present, missing) = each(("part.job", "part.nc"), ("part.nc", "part.job"))
  Env.arguments = ["part.job", "part.nc"]
  Fs.files[present] = contents("drill")
  Stdin.after(1s, "q")
  expect main() == 1 and Log.lines == ["dryrun: \"{missing}\": no such file or folder"]
}
