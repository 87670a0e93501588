// What the screen shows as the user steps, plays and jumps to problems.
import extra/tui { Frame }
import ./report { Report, sample }
import ./testing/jobs { check_job, run_of, two_moves }
import ./testing/plans { Plan }
import ./testing/screens { Screen, down, end, frame_after, left, right, shows_move, text_after, up }

const starts_in_a_clamp = "stock 60 40 10 / cutter 6 / max-pass 2 / clamp -5 -5 5 5 8 / start X0 Y0 Z5 / rapid Z20 / rapid X30 / end"

test "the arrows step forward and back" {
  expect text_after(check_job(two_moves), right + right)
    .contains("Move 2 of 2, line 6: tool at X10 Y8 Z5")
  expect text_after(check_job(two_moves), end + left).contains("▶5     rapid X10 Y0 Z5")
  expect text_after(Report.check(sample), down + down + up).contains("Move 1 of 47")
}

test "a step forward and a step back leave every cell as it was" {
  before = "+" + right.repeat(each(0, 13, 37))
  expect frame_after(Report.check(sample), before + right + left).runs()
    == frame_after(Report.check(sample), before).runs()
}

test "in any job and at any zoom, stepping back draws every cell as it was" (
  seed: u64,
  zoom: u8,
  turns_section: Bool,
) {
  plan = Plan.new(seed)
  var screen = Screen.new(Report.check(plan.text()), (60, 18))
  screen.press("+".repeat(zoom % 4) + if turns_section { "x" } else { "" })
  var seen = List<Frame>()
  for _ in plan.legs {
    seen.push(screen.frame())
    screen.press(right)
  }

  for earlier in reverse seen { expect screen.frame(left).runs() == earlier.runs() }
}

test "space plays and pauses, and playing stops at the end" {
  var screen = Screen.new(check_job(two_moves))
  expect screen.play(" ", 1).contains("line 5: tool at X6 Y0 Z5")
  expect screen.play(" ", 5).contains("line 5: tool at X6 Y0 Z5")
  ended = screen.play(" ", 10)
  expect ended.contains("line 6: tool at X10 Y8 Z5") and ended.contains("paused")

  // It starts again, and at twice the speed it's into the second move after one frame.
  again = screen.play("]][ ", 1)
  expect again.contains("playing, speed ×2") and again.contains("line 6: tool at X10 Y0.667 Z5")
  expect screen.play(left, 5).contains("line 5: tool at X10 Y0 Z5")
}

test "n goes to each problem, and says what's wrong" {
  (keys, entry, warning) = each(
    ("n", "▶22 C ", "CLAMP STRIKE  5 mm below the top of a clamp"),
    ("nn", "▶32 G ", "GOUGE  2 mm below the finished surface"),
    ("nnn", "▶54 R ", "RAPID IN METAL  goes through metal 1.5 mm deep"),
    ("pp", "▶57 H ", "HEAVY PASS  4.5 mm deep, over the limit of 2"),
  )
  text = text_after(Report.check(sample), keys)
  expect text.starts_with(" 5 PROBLEMS in 47 moves")
  expect text.contains(entry) and text.contains(warning)
}

test "n and p show a problem that's at the very start of the job" {
  text = text_after(check_job(starts_in_a_clamp), each("n", "p", "nn", end + "n", end + "p"))
  expect text.starts_with(" 1 PROBLEM in 2 moves")
  expect text.contains("Move 1 of 2, line 6: tool at X0 Y0 Z5")
  expect text.contains("CLAMP STRIKE  3 mm below the top of a clamp")
}

test "in any job, n and p go round every problem and show its warnings" (
  seed: u64,
  is_halted: Bool,
  goes_back: Bool,
) {
  report =
    Report.check(Plan.new(seed).text().replace("end", if is_halted { "drill" } else { "end" }))
  run = run_of(report)
  last = run.job.moves.size - 1
  var round =
    List.filled_by(last + 1, move => move).filter(move => not run.findings[move].is_empty())

  // A halt is a stop of its own, unless the last move's problem is at that move's very end.
  is_shared = run.findings[last].first() is some(worst) and worst.moment >= 0.999_999_5
  if is_halted and not is_shared { round.push(last) }
  if goes_back { round.reverse() }

  var screen = Screen.new(report)
  for move in round + round.first_items(1) {
    text = screen.text(if goes_back { "p" } else { "n" })
    expect shows_move(text, run, move)
    expect text.contains("Nothing is checked from line") == is_halted
  }
}

test "the speed goes from ×1 to ×1024, and no farther" {
  var screen = Screen.new(Report.check(sample))
  expect screen.text("]".repeat(11)).contains("speed ×1024 ")
  expect screen.text("[".repeat(11)).contains("speed ×1 ")
}
