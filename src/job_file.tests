import ./reading { SourceLine }
import ./testing/jobs { contents }
import ./testing/plans { Patch, Plan, Spot }

const setup_lines = "stock 40 30 10 / cutter 6 / max-pass 2 / start X0 Y0 Z5"

fn move_count(reading: Reading) -> Size { reading.job?.moves.size else 0 }

test "each move starts where the last one ended" {
  reading =
    read(contents("{setup_lines} / rapid X10 /  / # Plunge. / cut Y3 Z-1 / end / # Done. / "))
  first = Position { x: 10_000, y: 0, z: 5000 }
  expect reading.halt is none
  expect reading.job?.moves == [
    Move { line: 5, motion: :rapid, from: Position { x: 0, y: 0, z: 5000 }, to: first },
    Move { line: 8, motion: :cut, from: first, to: Position { x: 10_000, y: 3000, z: -1000 } },
  ]
}

test "a file from Windows is read" {
  text = contents("{setup_lines} / cut X1 / end / ")
  expect read(concat(["\u{feff}", text.replace("\n", "\r\n")])) == read(text)
}

test "a halt keeps the moves before it, and none after it" {
  reading = read(contents("{setup_lines} / cut X1 /   arc X2 / cut X3 / end"))
  line = SourceLine { number: 6, text: "arc X2" }
  expect move_count(reading) == 1
  expect reading.halt == Halt { reason: "'arc' isn't a known command", line }
}

fn halt_after_setup(rest: Str) -> (Size?, Text)? {
  halt = try read(contents("{setup_lines} / {rest}")).halt
  (halt.line?.number, halt.reason)
}

test halt_after_setup {
  "cutter 8 / cut X1 / end"        => (5, "there's already a 'cutter' line")
  "cut X1 / clamp 0 0 5 5 8 / end" => (6, "the setup has to come before the moves")
  "cut X1 / end / cut X2"          => (7, "it comes after 'end'")
  "end"                            => (5, "the job has no moves")
  "cut X1"                         => (none, "there's no 'end' line, so the file may have been cut short")
}

test "no part of the setup has a default" {
  keyword = each("stock", "cutter", "max-pass", "start")
  reading = read(contents("{setup_lines.replace(keyword, "#")} / cut X1 / end"))
  expect reading.job is none
  expect reading.halt?.reason == "a '{keyword}' line has to come before the first move"
}

test "a file that's cut short at any byte halts" {
  text = contents("{setup_lines} / rapid X10 / cut Z-1.25 / end")
  for size in 0..text.size { expect read(text[..size]).halt is not none }
}

fn spot_of(at: Position) -> Spot { Spot { x: at.x, y: at.y, z: at.z } }

fn patch_of(plateau: Plateau) -> Patch {
  area = plateau.area
  Patch { left: area.left, front: area.front, right: area.right, back: area.back, top: plateau.top }
}

fn plan_of(job: Job) -> Plan {
  setup = job.setup
  Plan {
    size: Spot { x: setup.block.width, y: setup.block.length, z: setup.block.thickness },
    diameter: setup.diameter,
    max_pass: setup.max_pass,
    clamps: setup.clamps.map(clamp => patch_of(clamp)),
    finishes: setup.finishes.map(finish => patch_of(finish)),
    legs: job.moves.map(move => plans.Leg {
      is_rapid: move.motion is :rapid,
      from: spot_of(move.from),
      to: spot_of(move.to),
    }),
  }
}

test "any job reads back as it was written" (seed: u64) {
  plan = Plan.new(seed, each(4, plans.small_step, 600_000))
  reading = read(plan.text().replace("\n", each("\n", " # note\r\n\r\n")))
  expect reading.halt is none and reading.job.map(job => plan_of(job)) == plan
}

test "in any job, a bad line is the one that's named, and the moves before it are kept" (
  seed: u64,
) {
  plan = Plan.new(seed)
  text = plan.text()
  first_move = text.lines().size - 1 - plan.legs.size
  for index in 0..=text.lines().size {
    var lines = text.lines()
    lines.insert(index, "cut X1 F200")
    reading = read(lines.join("\n"))
    expect reading.halt?.line == SourceLine { number: index + 1, text: "cut X1 F200" }
    expect move_count(reading) == (index - first_move).clamp(0, plan.legs.size)
  }
}

test "a setup on its own reads as it does in any job" (seed: u64) {
  text = Plan.new(seed).text()
  setup = text.lines().filter(line => statement.parse(line) is not :move(_, _)).join("\n")
  expect read_setup(setup) == read(text).job?.setup
}

fn halt_in_setup(text: Str) -> (Size?, Text)? {
  _ = read_setup(contents(text)) catch halt { return (halt.line?.number, halt.reason) }
  none
}

test halt_in_setup {
  "{setup_lines} / end / # Done."   => none
  "{setup_lines} / rapid Z5 / end"  => (5, "a setup has no moves, since those are in the program")
  "{setup_lines} / end / rapid Z5"  => (6, "it comes after 'end'")
  "{setup_lines} / end / cutter 3"  => (6, "it comes after 'end'")
  "{setup_lines} / cutter 3 / end"  => (5, "there's already a 'cutter' line")
  "G21 / G0 X1 / M30"               => (1, "'G21' isn't a known command")
  "stock 40 30 10 / cutter 6 / end" => (3, "a 'max-pass' line has to come before 'end'")
  setup_lines                       => (none, "there's no 'end' line, so the file may have been cut short")
}
