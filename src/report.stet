// The result of checking a job file. It's worked out once, when the file is opened, and only this
// module can make or change one, so nothing on the screen can affect a warning.
part report_proof

import ./acceptance { Accepted }
import ./chords { chord_of, chords_of }
import ./finish { Finish }
import ./geometry { Area, Extent }
import ./hazards { Finding, Hazard }
import ./job { Job, Setup }
import ./job_file
import ./plain_sweep { PlainSweep }
import ./program
import ./reading { Halt, Reading }
import ./resolution
import ./statement { Plateau }
import ./stock { Stock }
import ./stretch { Instant }
import ./sweep { Sweep }

// The moves that were checked, and what was found in each.
pub type Run {
  pub readonly job: Job,
  pub readonly finish: Finish,
  pub readonly pitch: Extent,
  pub readonly findings: List<List<Finding>>,
}
  claim @findings.size == @job.moves.size
  claim every index, found in @findings {
    hazards.are_right(found, @job.setup, @job.moves, index, @pitch)
  }

pub type Report { pub readonly run: Run?, pub readonly halt: Halt? }

// `problems` counts the moves that have a finding and aren't accepted.
pub type Verdict = halted | problems(Size) | all_accepted | clean

pub fn Report.check(file: [u8]) -> Report {
  // A file is clean only if it was read to its end, and it's that whole job that was checked.
  claim if result.verdict() is :clean { job_file.read(file).halt is none }
  claim if result.run is some(run) { job_file.read(file).job == run.job }
  claim if result.run is not none or job_file.read(file).job is none {
    result.halt == job_file.read(file).halt
  }

  Report.of(job_file.read(file), setup_name: none)
}

pub data File { name: Text, contents: List<u8> }

// Checks a G-code program, on the job that a setup describes.
pub fn Report.check_program(setup_file: File, program_file: File) -> Report {
  // It's clean only if both files were read to their ends, and it's that whole job that was
  // checked.
  claim if result.run is some(run) {
    job_file.read_setup(setup_file.contents) returns setup
      and program.read(setup, program_file.contents).job == run.job
      and (result.halt is none) == (program.read(setup, program_file.contents).halt is none)
  }

  claim if result.halt is some(halt) {
    halt.file == setup_file.name or halt.file == program_file.name
  }

  setup = job_file.read_setup(setup_file.contents) catch halt {
    return Report.halted(Halt { ..halt, file: setup_file.name })
  }

  var reading = program.read(setup, program_file.contents)
  if edit reading.halt is some(halt) { halt.file = program_file.name }
  Report.of(reading, setup_file.name)
}

fn Report.of(take reading: Reading, take setup_name: Text?) -> Report {
  Reading { job: parsed, halt } = take reading
  readable = parsed else return Report { run: none, halt }
  pitch = resolution.choose_pitch(readable.setup.block, readable.setup.diameter) else {
    reason = "the cutter is too small to simulate on stock of this size"
    return Report.halted(Halt { reason, file: setup_name })
  }

  finish = Finish.new(readable.setup.block, readable.setup.finishes)
  findings = hazards.find_all(readable.setup, readable.moves, finish, pitch)
  Report { run: Run { job: readable, finish, pitch, findings }, halt }
}

// Returns the report of a job that couldn't be checked at all.
pub fn Report.halted(take halt: Halt) -> Report { Report { run: none, halt } }

pub fn Report.verdict(self, accepted: Accepted = Set()) -> Verdict {
  claim (result is :clean)
    == (@halt is none and @run is some(run) and run.findings.all(found => found.is_empty()))

  // Nothing that's accepted makes up for a halt, or for another move's warning.
  claim (result is :halted) == (@halt is not none or @run is none)
  claim (result is :clean | :all_accepted)
    == (@halt is none
      and @run is some(run)
      and every move, found in run.findings { found.is_empty() or accepted.has(move) })

  (some(run), none) = (@run, @halt) else return :halted
  count = run.problem_count(accepted)
  if count > 0 { return :problems(count) }
  if run.findings.all(found => found.is_empty()) { :clean } else { :all_accepted }
}

pub fn Run.problem_count(self, accepted: Accepted = Set()) -> Size {
  claim (result == 0) == every move, found in @findings { found.is_empty() or accepted.has(move) }

  var count: Size = 0
  for move, found in @findings {
    if not found.is_empty() and not accepted.has(move) { count += 1 }
  }

  count
}

pub fn Run.sweep(self, index: Size) -> Sweep { Sweep.of(@job.moves[index], @job.setup) }

pub spec fn Run.cuts(self) -> [Sweep] { hazards.sweeps(@job.setup, @job.moves) }

pub spec fn Run.first_cuts(self, count: Int) -> [Sweep] { @cuts().first_items(max(count, 0)) }

// Takes stock that's as the move at `first` finds it, and cuts it until it's as `end` finds it.
pub fn Run.replay(self, edit metal: Stock, first: Size, end: Size) {
  proved require first <= end <= @job.moves.size and metal.is_left_by(@first_cuts(first))

  claim metal.xs == (old metal).xs
    and metal.ys == (old metal).ys
    and metal.bottom == (old metal).bottom
  claim metal.is_left_by(@first_cuts(end))

  // The order makes no difference to what's left. Later cuts tend to be deeper, so with those made
  // first, most points are already too low for the others.
  for move in reverse first..end {
    invariant metal.is_left_by(@first_cuts(first) + @cuts()[move..end])

    spec earlier = metal
    spec made = @first_cuts(first) + @cuts()[move + 1..end]
    _ = metal.cut(@sweep(move))
    proof stock.cuts_add_up(earlier, metal, made, @sweep(move))
    proof stock.order_is_ignored(
      metal,
      made + [@sweep(move)],
      @first_cuts(first) + @cuts()[move..end],
    )
  }

  prove @first_cuts(first) + @cuts()[first..end] == @first_cuts(end)
}

// A job with planted mistakes.
pub const sample: [u8] = embed "../samples/bracket.job"
