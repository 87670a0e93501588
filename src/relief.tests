import ./report { Report }

fn heights(run: Run, at: Playhead) -> List<i32> {
  lines: List<Length> = List.filled_by(20, i => Length(i * 5000 + 500))
  Relief.new(run, at, lines, lines).now.heights
}

test "stepping back through the sample meets the stock that was there on the way forward" {
  run = Report.check(report.sample).run else panic("the sample has moves")
  var at = playhead.beginning, seen = List<List<i32>>()
  while at != playhead.ending(run) {
    seen.push(heights(run, at))
    at = at.forward(run)
  }

  expect heights(run, at).min() == -6000 and seen[0].all(height => height == 0)
  for earlier in reverse seen {
    at = at.back()
    expect heights(run, at) == earlier
  }
}

test "a move that's half made has cut half as far" {
  text = "stock 40 10 10\ncutter 2\nmax-pass 2\nstart X0 Y5 Z-1\ncut X40\nend"
  run = Report.check(text).run else panic("the test's job has moves")
  halfway = Playhead { move: 0, progress: playhead.complete / 2 }
  relief = Relief.new(run, halfway, [0, 20_999, 21_001], [5000])
  expect relief.before.heights == [0, 0, 0] and relief.now.heights == [-1000, -1000, 0]
}
