import ./plans { Plan }

const clean_job = "stock 40 30 10\ncutter 6\nmax-pass 2\nstart X0 Y0 Z5\nrapid X10\nend"

test "the sample's findings are its planted mistakes" {
  report = Report.check(sample)
  run = report.run else panic("the sample has moves")
  var found = List<(Size, hazards.Hazard, Int)>()
  for index, move in run.job.moves {
    for finding in run.findings[index] { found.push((move.line, finding.hazard, finding.depth)) }
  }

  expect report.verdict() == :problems(5)
  expect found == [
    (22, :clamp_strike, 5000),
    (32, :gouge, 2000),
    (54, :rapid_in_metal, 1500),
    (57, :heavy_pass, 4500),
    (67, :gouge, 600),
  ]
  for (line, _, _) in found { expect sample.lines()[line - 1].contains("MISTAKE") }
}

test "a job with nothing wrong is clean" { expect Report.check(clean_job).verdict() == :clean }

test "a line that isn't understood halts the check, wherever it is" {
  var lines = clean_job.lines()
  lines.insert(each(0..=6), "drill X1")
  expect Report.check(lines.join("\n")).verdict() == :halted
}

test "a move can't hide in a comment, behind a line break that only an editor knows" {
  hidden = "rapid X10 # clear{each("\u{85}", "\u{2028}", "\u{2029}")}cut Z-50"
  expect Report.check(clean_job.replace("rapid X10", hidden)).verdict() == :halted
}

test "the moves before a halt are still checked" {
  report = Report.check(clean_job.replace("end", "cut Z-1\ndrill X1\nend"))
  expect report.verdict() == :halted and report.run?.problem_count() == 1
}

test "an empty file isn't clean" { expect Report.check("").verdict() == :halted }

test "a cutter that's too small for any grid halts the check" {
  report = Report.check(clean_job.replace("cutter 6", "cutter 0.01"))
  expect report.verdict() == :halted
  expect report.halt?.reason == "the cutter is too small to simulate on stock of this size"
}

// The claims hold of any report that has a run, so this makes sure that a valid job gets one.
test "any valid job is checked to its end, and the verdict counts its moves that have a warning" (
  seed: u64,
) {
  plan = Plan.new(seed)
  report = Report.check(plan.text())
  run = report.run else panic("the test's job has moves")
  count = run.findings.count(found => found.size > 0)
  expect run.findings.size == plan.legs.size and run.pitch == 100
  expect report.verdict() == if count == 0 { :clean } else { :problems(count) }
}
