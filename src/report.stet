// The result of checking a job file. It's worked out once, when the file is opened, and only this
// module can make or change one, so nothing on the screen can affect a verdict.
part report_proof

import ./finish { Finish }
import ./geometry { Area, Extent }
import ./hazards { Finding, Hazard }
import ./job { Halt, Job, Reading, Setup }
import ./resolution
import ./statement { Plateau }
import ./stretch { Instant }
import ./swath { Swath }
import ./sweep { Sweep }

// The moves that were checked, and what was found in each.
pub type Run {
  pub readonly job: Job,
  pub readonly finish: Finish,
  pub readonly pitch: Extent,
  pub readonly findings: List<List<Finding>>,
}
  claim @findings.size == @job.moves.size
  claim every index, found in @findings {
    hazards.are_right(found, @job.setup, @job.moves, index, @pitch)
  }

pub type Report { pub readonly run: Run?, pub readonly halt: Halt? }

// `problems` counts the moves that have a finding.
pub type Verdict = halted | problems(Size) | clean

pub fn Report.check(file: [u8]) -> Report {
  // A file is clean only if it was read to its end, and it's that whole job that was checked.
  claim if result.verdict() is :clean { job.read(file).halt is none }
  claim if result.run is some(run) { job.read(file).job == run.job }
  claim if result.run is not none or job.read(file).job is none {
    result.halt == job.read(file).halt
  }

  Reading { job: parsed, halt } = job.read(file)
  readable = parsed else return Report { run: none, halt }
  pitch = resolution.choose_pitch(readable.setup.block, readable.setup.diameter)
    else return Report.halted("the cutter is too small to simulate on stock of this size")
  finish = Finish.new(readable.setup.block, readable.setup.finishes)
  findings = hazards.find_all(readable.setup, readable.moves, finish, pitch)
  Report { run: Run { job: readable, finish, pitch, findings }, halt }
}

// Returns the report of a job that couldn't be checked at all.
pub fn Report.halted(take reason: Text) -> Report { Report { run: none, halt: Halt { reason } } }

pub fn Report.verdict(self) -> Verdict {
  claim (result is :clean)
    == (@halt is none and @run is some(run) and run.findings.all(found => found.is_empty()))

  (some(run), none) = (@run, @halt) else return :halted
  count = run.problem_count()
  if count == 0 { :clean } else { :problems(count) }
}

pub fn Run.problem_count(self) -> Size { @findings.count(found => not found.is_empty()) }

pub fn Run.swath(self, index: Size) -> Swath { @job.setup.path(@job.moves[index]) }

// A job with planted mistakes.
pub const sample: [u8] = embed "../samples/bracket.job"
