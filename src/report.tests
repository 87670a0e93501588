import ./geometry { Position }
import ./testing/jobs {
  check_job, check_program, clean_job, island_setup, open_setup, round_the_island, run_of,
}
import ./testing/plans { Plan }

test "the sample's findings are its planted mistakes" {
  report = Report.check(sample)
  run = run_of(report)
  var found = List<(Size, hazards.Hazard, Int)>()
  for index, move in run.job.moves {
    for finding in run.findings[index] { found.push((move.line, finding.hazard, finding.depth)) }
  }

  expect report.verdict() == :problems(5)
  expect found == [
    (22, :clamp_strike, 5000),
    (32, :gouge, 2000),
    (54, :rapid_in_metal, 1500),
    (57, :heavy_pass, 4500),
    (67, :gouge, 600),
  ]
  for (line, _, _) in found { expect sample.lines()[line - 1].contains("MISTAKE") }
}

test "a job with nothing wrong is clean" { expect check_job(clean_job).verdict() == :clean }

test "a line that isn't understood halts the check, wherever it is" {
  var lines = clean_job.split_text(" / ").list()
  lines.insert(each(0..=6), "drill X1")
  expect check_job(lines.join(" / ")).verdict() == :halted
}

test "a move can't hide in a comment, behind a line break that only an editor knows" {
  hidden = "rapid X10 # clear{each("\u{85}", "\u{2028}", "\u{2029}")}cut Z-50"
  expect check_job(clean_job.replace("rapid X10", hidden)).verdict() == :halted
}

test "the moves before a halt are still checked" {
  report = check_job(clean_job.replace("end", "cut Z-1 / drill X1 / end"))
  expect report.verdict() == :halted and report.run?.problem_count() == 1
}

test "an empty file isn't clean" { expect check_job("").verdict() == :halted }

test "a cutter that's too small for any grid halts the check" {
  report = check_job(clean_job.replace("cutter 6", "cutter 0.01"))
  expect report.verdict() == :halted
  expect report.halt?.reason == "the cutter is too small to simulate on stock of this size"
}

// The claims hold of any report that has a run, so this makes sure that a valid job gets one.
test "any valid job is checked to its end, and the verdict counts its moves that have a warning" (
  seed: u64,
) {
  plan = Plan.new(seed)
  report = Report.check(plan.text())
  run = run_of(report)
  count = run.findings.count(found => found.size > 0)
  expect run.findings.size == plan.legs.size and run.pitch == 100
  expect report.verdict() == if count == 0 { :clean } else { :problems(count) }
}

// Returns the number of moves, where they end, and each finding's move, line, hazard and depth.
fn summary(report: Report) -> (Size, Position, List<(Size, Size, Hazard, Int)>) {
  expect report.halt is none
  run = run_of(report)
  moves = run.job.moves
  var found = List<(Size, Size, Hazard, Int)>()
  for index, move in moves {
    for each in run.findings[index] { found.push((index + 1, move.line, each.hazard, each.depth)) }
  }

  (moves.size, moves[moves.size - 1].to, found)
}

test "a program that rolls round an island is clean, unless an arc turns the wrong way" {
  end = Position { x: 17_000, y: 15_000, z: 20_000 }
  expect summary(check_program(island_setup, round_the_island)) == (13, end, [])
  expect summary(check_program(island_setup, round_the_island.replace("G2 X20.", "G3 X20.")))
    == (13, end, [(6, 13, :gouge, 2000)])
}

test "a slot in inches is clean within the allowance, and gouged beyond it" {
  setup = "stock 60 40 10 / cutter 3.175 / max-pass 2 / finish 10 10 50 13.175 1.587 / start X0 Y0 Z20 / end"
  slot = "G20 / G0 X.5 Y.4562 / G1 Z-.0625 / X1.5 / G0 Z1 / M2"
  expect summary(check_program(setup, slot))
    == (4, Position { x: 38_100, y: 11_587, z: 25_400 }, [])
  expect summary(check_program(setup, slot.replace("4562", "4567"))).2
    == [(2, 3, :gouge, 1588), (3, 4, :gouge, 1588)]
}

test "a thousand small steps in inches add up exactly" {
  steps = "G20 G91 G0 / {"X0.0001 / ".repeat(1000)}M30"
  expect summary(check_program(island_setup, steps))
    == (1000, Position { x: 2540, y: 0, z: 20_000 }, [])
}

fn helix_findings(clamp_front: Str, z: Str) -> List<(Size, Size, Hazard, Int)> {
  setup = open_setup.replace("start", "clamp 27 {clamp_front} 33 45 5 / start")
  summary(check_program(setup, "G21 / G0 X40 Y20 / Z0 / G3 I-10 Z{z} / M30")).2
}

test "a helix is one move, which strikes a clamp that it just touches" {
  expect helix_findings("33", "-2") is [(3, 4, :clamp_strike, depth)] and 5500 <= depth <= 5510
  expect helix_findings("33.01", "-2") == []
  expect helix_findings("33.01", "-2.5") == [(3, 4, :heavy_pass, 2500)]
}

test "one circle may be cut twice, from opposite sides and in opposite directions" {
  twice = "G21 / G0 X37 Y20 / G1 Z-2 / G3 I-7 / G0 Z1 / X23 / G1 Z-4 / G2 I7 / M30"
  expect summary(check_program(open_setup, twice))
    == (7, Position { x: 23_000, y: 20_000, z: -4000 }, [])
}

// Returns the halt's file and line, and the number of moves before it.
fn halt_in(setup: Str, program: Str) -> (Text?, Size?, Size) {
  report = check_program(setup, program)
  expect report.verdict() == :halted
  (report.halt?.file, report.halt?.line?.number, report.run?.job.moves.size else 0)
}

test "a program halts at a line that can't be checked" {
  line = each(
    "G41 D1 X20",
    "G81 Z-1 R1",
    "G55",
    "G18",
    "T2 M6",
    "G0 G1 X20",
    "X20 X30",
    "X20 (note",
    "/X20",
    "X20 I5",
    "G2 X20 R5",
    "G2 X20 I5.1",
    "G28 Z0",
    "G4 X2",
    "G20 X400",
  )
  expect halt_in(island_setup, "G21 / G0 X10 Y5 / G1 Z5 / {line} / M30") == ("part.nc", 4, 2)
}

test "a halt names its own file, and that file's line" {
  expect halt_in(island_setup, "G21 / G0 X10") == ("part.nc", none, 1)
  expect halt_in(island_setup, "G21 / G0 X10 / M30 / X20") == ("part.nc", 4, 1)
  expect halt_in(island_setup, "G0 X10 / M30") == ("part.nc", 1, 0)
  expect halt_in(island_setup.replace("end", "rapid Z5 / end"), each(round_the_island, "G55"))
    == ("part.job", 7, 0)
  expect halt_in(island_setup.replace("end", ""), round_the_island) == ("part.job", none, 0)
  expect halt_in(island_setup.replace("cutter 6", "cutter 0.01"), round_the_island)
    == ("part.job", none, 0)
}

const ramp_setup =
  "stock 60 40 10 / cutter 6.35 / max-pass 2.54 / finish 0 0 60 40 9 / start X0 Y0 Z5 / end"

test "a rapid back to a ramp's middle meets no metal, unless it's any lower" {
  ramp = "G20 / G0 X.12 Y.25 / G1 Z0 / Y.375 Z-.1 / G0 Y.3125 Z-.05 / M2"
  expect check_program(ramp_setup, ramp).verdict() == :clean
  expect summary(check_program(ramp_setup, ramp.replace("Z-.05", "Z-.0501"))).2
    == [(4, 5, :rapid_in_metal, 3)]
}

const clamped_setup =
  "stock 120 60 10 / cutter 6 / max-pass 2 / clamp 35 35 45 45 10 / start X0 Y0 Z5 / end"

test "a rapid is taken to be straight, though a machine's may go through a clamp" {
  expect check_program(clamped_setup, "G21 / G0 X100 Y40 / M2").verdict() == :clean
  expect summary(check_program(clamped_setup, "G21 / G0 X40 Y40 / X100 / M2")).2
    == [(1, 2, :clamp_strike, 5000), (2, 3, :clamp_strike, 5000)]
}

test "there's no table beside the stock" {
  expect check_program(clamped_setup, "G21 / G0 X-10 / Z-200 / M2").verdict() == :clean
}
