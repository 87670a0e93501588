import ./app { App, Command }
import ./report { Report }
import ./testing/jobs { check_job, run_of }
import ./testing/plans { Plan }

fn heights(run: Run, at: Playhead) -> List<i32> {
  lines: List<Length> = List.filled_by(20, i => Length(i * 5000 + 500))
  Relief.new(run, at, lines, lines).now.heights
}

test "stepping back through the sample meets the stock that was there on the way forward" {
  run = run_of(Report.check(report.sample))
  var at = playhead.beginning, seen = List<List<i32>>()
  while at != playhead.ending(run) {
    seen.push(heights(run, at))
    at = at.forward(run)
  }

  expect heights(run, at).min() == -6000 and seen[0].all(height => height == 0)
  for earlier in reverse seen {
    at = at.back()
    expect heights(run, at) == earlier
  }
}

test "a move that's half made has cut half as far" {
  text = "stock 40 10 10 / cutter 2 / max-pass 2 / start X0 Y5 Z-1 / cut X40 / end"
  run = run_of(check_job(text))
  halfway = Playhead { move: 0, progress: complete / 2 }
  relief = Relief.new(run, halfway, [0, 20_999, 21_001], [5000])
  expect relief.before.heights == [0, 0, 0] and relief.now.heights == [-1000, -1000, 0]
}

type Commands = List<Command> where it.size <= 12

fn stock_shown(state: App, run: Run) -> (List<i32>, List<i32>) {
  lines: List<Length> = List.filled_by(16, i => Length(i * 250))
  relief = Relief.new(run, state.at, lines, lines)
  (relief.before.heights, relief.now.heights)
}

test "after any commands in any job, stepping back meets the stock from the way forward" (
  seed: u64,
  commands: Commands,
) {
  report = Report.check(Plan.new(seed).text())
  run = run_of(report)
  var state = App.new("test.job", report)
  var seen: List<(List<i32>, List<i32>)> = [stock_shown(state, run)]
  expect seen[0].1.all(height => height == 0)
  for move in 0..run.job.moves.size {
    state.apply(:forward)
    seen.push(stock_shown(state, run))

    // Each move finds the stock as the last one left it.
    expect seen[move + 1].0 == seen[move].1
  }

  for command in commands { state.apply(command) }
  for earlier in reverse seen[..state.at.move + 1] {
    state.apply(:back)
    expect stock_shown(state, run) == earlier
  }

  expect state.at == playhead.beginning
}
