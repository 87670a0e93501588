// A place in the job, and the ways of getting from one place to another.
import ./acceptance { Accepted }
import ./geometry { Position, mm }
import ./hazards { Finding }
import ./job { Move }
import ./progress { Progress, complete }
import ./report { Run }
import ./sweep { Sweep }

// Every move before `move` has been made, and so has `progress` of that one.
pub data Playhead { move: Size, progress: Progress }

pub Playhead is Ordered

pub const beginning = Playhead { move: 0, progress: 0 }

pub fn ending(run: Run) -> Playhead {
  Playhead { move: run.job.moves.size - 1, progress: complete }
}

pub fn Playhead.forward(self, run: Run) -> Playhead {
  if @progress < complete { return Playhead { move: @move, progress: complete } }
  if self == ending(run) { self } else { Playhead { move: @move + 1, progress: complete } }
}

pub fn Playhead.back(self) -> Playhead {
  if @move == 0 { beginning } else { Playhead { move: @move - 1, progress: complete } }
}

pub proof fn back_undoes_forward(at: Playhead, run: Run) {
  require at == beginning or at.progress == complete
  require at.move < run.job.moves.size and at != ending(run)

  claim at.forward(run) != at and at.forward(run).back() == at
}

// The part of the current move that has been made.
pub fn Playhead.sweep_so_far(self, run: Run) -> Sweep {
  claim if @progress == complete { result == run.sweep(@move) }

  run.sweep(@move).up_to(@progress)
}

pub fn Playhead.tool(self, run: Run) -> Position { @sweep_so_far(run).end() }

pub fn Playhead.findings(self, run: Run) -> [Finding] {
  claim if self != beginning { identical(result, run.findings[@move][..]) }

  found = run.findings[@move]
  if self == beginning { found[..0] } else { found[..] }
}

// Returns where a finding of this move is at its worst. That's never `beginning`, which is before
// the first move and shows no warning.
pub fn at_finding(move: Size, finding: Finding) -> Playhead {
  claim result.move == move and result != beginning

  progress = (finding.moment * F64(complete)).round().to_int_clamped(0, complete)
  Playhead { move, progress: if move == 0 { max(progress, 1) } else { progress } }
}

// A warning that isn't accepted is on the screen here, or the check halted here.
pub spec fn Playhead.is_at_problem(self, run: Run, accepted: Accepted, has_halted: Bool) -> Bool {
  @move < run.findings.size
    and self != beginning
    and ((not run.findings[@move].is_empty() and not accepted.has(@move))
      or (has_halted and self == ending(run)))
}

// Returns a place in each move that has a problem, in order. If the check halted, the place where
// it did is one too.
pub fn problem_stops(run: Run, accepted: Accepted, has_halted: Bool) -> List<Playhead> {
  claim every stop in result { stop.is_at_problem(run, accepted, has_halted) }
  claim every move, found in run.findings {
    found.is_empty() or accepted.has(move) or any stop in result { stop.move == move }
  }

  claim if has_halted { result.has(ending(run)) }
  claim is_rising(result)

  var stops = List<Playhead>()
  for move, found in run.findings {
    invariant every stop in stops {
      stop.move < move and stop.is_at_problem(run, accepted, has_halted)
    }

    if found.first() is some(worst) and not accepted.has(move) {
      stops.push(at_finding(move, worst))
    }
  }

  if has_halted { stops.push_unique(ending(run)) }
  stops
}

pub spec fn is_rising(stops: [Playhead]) -> Bool {
  every j in 0..stops.size {
    every i in 0..j { stops[i] < stops[j] }
  }
}

// Goes round to the first stop after the last.
pub fn Playhead.next_of(self, stops: [Playhead]) -> Playhead {
  claim if stops.is_empty() { result == self } else { stops.has(result) }

  stops.first_where(stop => stop > self) else stops.first() else self
}

pub fn Playhead.previous_of(self, stops: [Playhead]) -> Playhead {
  claim if stops.is_empty() { result == self } else { stops.has(result) }

  stops.last_where(stop => stop < self) else stops.last() else self
}

// So either jump, when it's repeated, goes round every stop.
pub proof fn jumps_skip_no_stop(stops: [Playhead], index: Size) {
  require is_rising(stops), index < stops.size

  claim stops[index].next_of(stops) == stops[if index + 1 < stops.size { index + 1 } else { 0 }]
  claim stops[index].previous_of(stops) == stops[if index > 0 { index - 1 } else { stops.size - 1 }]
}

// Returns the place that's reached by playing on for this long.
pub fn Playhead.played(self, run: Run, time: Duration) -> Playhead {
  var at = self, seconds_left = time.float_seconds()
  loop {
    whole_time = seconds_for(run.job.moves[at.move])
    rest_time = whole_time * F64(complete - at.progress) / F64(complete)
    if seconds_left < rest_time {
      gain = (seconds_left / whole_time * F64(complete)).ceil()
      return Playhead {
        ..at,
        progress: at.progress + gain.to_int_clamped(0, complete - at.progress),
      }
    }

    if at.move == ending(run).move { return ending(run) }
    seconds_left -= rest_time
    at = Playhead { move: at.move + 1, progress: 0 }
  }
}

// A job has no feed rates, so these speeds are just ones that are easy to follow.
fn seconds_for(move: Move) -> F64 {
  (dx, dy, dz) = (move.to.x - move.from.x, move.to.y - move.from.y, move.to.z - move.from.z)
  microns_per_second = match move.motion {
    :cut => 50 * mm
    :rapid => 150 * mm
  }

  length = move.exact_course?.tracer().length() else F64(dx * dx + dy * dy + dz * dz).sqrt()
  length / F64(microns_per_second)
}
