// Jobs, setups and programs that the tests of several modules share, and the ways to check one.
//
// Where a test writes a file's lines in one string, a slash with a space on each side separates
// them.
import ../job { Job }
import ../reading { Reading }
import ../report { File, Report, Run }
import ./plans { Patch, Plan }
import ./tours { Bend }

pub const clean_job = "stock 40 30 10 / cutter 6 / max-pass 2 / start X0 Y0 Z5 / rapid X10 / end"

pub const two_moves =
  "stock 40 30 10 / cutter 6 / max-pass 2 / start X0 Y0 Z5 / rapid X10 / cut Y8 / end"

// The cutter may go 6 mm deep anywhere.
pub const open_setup =
  "stock 60 40 10 / cutter 6 / max-pass 2 / finish 0 0 60 40 6 / start X0 Y0 Z20 / end"

// Returns a typed job that makes these moves on that setup.
pub fn open_job(moves: Str) -> Text { open_setup.replace("end", "{moves} / end") }

// The whole top is faced 2 mm deep, apart from an island of 20 by 10 in the middle.
pub const island_setup = "stock 60 40 10 / cutter 6 / max-pass 2 / finish 0 0 60 40 2 / finish 20 15 40 25 0 / start X0 Y0 Z20 / end"

// This rolls the cutter round the corners of that setup's island.
pub const round_the_island = """
  %
  O1001 (BOSS)
  N10 G90 G94 G17 G40 G49 G80
  G21
  G28 G91 Z0.
  G90
  T1 M06
  S8000 M03
  G54 G00 X17. Y15.
  G43 Z5. H1 M8
  g1z-2.f300 ; plunge
  Y25.
  G2 X20. Y28. I3. J0.
  G1 X40.
  G2 X43. Y25. J-3.
  G1 Y15.
  G2 X40. Y12. I-3.
  G1 X20.
  G2 X17. Y15. J3.
  G28 G91 Z0.
  M30
  %
  """

// A slot is cut in two passes. Moves 5 and 6 then shave its wall, which are heavy passes of 4 mm,
// and move 7 is a gouge.
pub const shaved_wall = "stock 60 40 10 / cutter 6 / max-pass 2 / finish 10 10 50 16.4 4 / start X13 Y13.2 Z5 / cut Z-2 / cut X47 / cut Z-4 / cut X13 / cut Y13 / cut X47 / cut Z-4.5 / rapid Z5 / end"

// A slot is cut 2 mm deep, beginning at line 6. Move 6 deepens it by 2.5 mm, which is a heavy pass.
pub const deepened_slot = "stock 60 40 10 / cutter 6 / max-pass 2 / finish 0 0 60 40 6 / start X-5 Y20 Z5 / cut Z-2 / cut X65 / rapid Z5 / rapid X-5 / cut Z-4.5 / cut X65 / end"

pub fn contents(text: Str) -> List<u8> { text.replace(" / ", "\n").into_bytes() }

pub fn check_job(text: Str) -> Report { Report.check(contents(text)) }

pub fn check_program(setup: Str, program: Str) -> Report {
  Report.check_program(
    File { name: "part.job", contents: contents(setup) },
    File { name: "part.nc", contents: contents(program) },
  )
}

// Checks these moves as a program, on the plan's setup.
pub fn check_tour(plan: Plan, bends: [Bend], seed: u64) -> Report {
  check_program(tours.setup_text(plan, bends), tours.program_text(bends, seed))
}

// A generated job or program, in which many heavy passes have no other warning.
pub fn heavy_report(seed: u64, is_gcode: Bool) -> Report {
  plan = Plan { ..Plan.new(seed), max_pass: 200 }
  check_faced(plan, seed, plans.small_step, depth: 2000, is_gcode)
}

// This job or program is under 0.2 mm across, so it often grazes by a few microns, which shows.
pub fn tiny_report(seed: u64, is_gcode: Bool) -> Report {
  check_faced(Plan.new(seed, 20), seed, step: 20, depth: 55, is_gcode)
}

// Lets the cutter go this deep wherever the plan has no finish of its own. In G-code, a tour takes
// the place of the plan's moves.
fn check_faced(take plan: Plan, seed: u64, step: Int, depth: Int, is_gcode: Bool) -> Report {
  whole_top = Patch { left: 0, front: 0, right: 10 * step, back: 10 * step, top: -depth }
  plan.finishes.insert(0, whole_top)
  if is_gcode { check_tour(plan, tours.tour(seed, step), seed) } else { Report.check(plan.text()) }
}

pub fn run_of(report: Report) -> Run { report.run else panic("the test's job has moves") }

pub fn job_of(reading: Reading) -> Job {
  (some(whole), none) = (reading.job, reading.halt) else panic("the test's job is valid")
  whole
}
