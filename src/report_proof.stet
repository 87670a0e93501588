// What a report's findings mean for the machinist, whatever the job.
part of report

// At this moment the cutter touches a clamp, if only with its rim or its end.
spec fn touches_clamp(sweep: PlainSweep, clamp: Plateau, at: Instant) -> Bool {
  at.is_valid()
    and 4 * sweep.gap_squared_to(clamp.area, at)
      <= sweep.diameter * sweep.diameter * (at.whole * at.whole)
    and at.value(sweep.from.z, sweep.to.z) <= clamp.top * at.whole
}

// How far into a wall or a floor the cutter may go, in microns.
spec fn allowed(setup: Setup) -> Int {
  if setup.language is :typed { 0 } else { 7 }
}

// The cutter, less the allowance all round.
spec fn thinned(sweep: PlainSweep, setup: Setup) -> PlainSweep {
  PlainSweep { ..sweep, diameter: max(sweep.diameter - 2 * allowed(setup), 1) }
}

// At this moment the cutter is in metal that the finished part needs, by more than the allowance.
spec fn cuts_into_part(sweep: PlainSweep, setup: Setup, speck: Area, at: Instant) -> Bool {
  speck.is_speck()
    and setup.block.area().holds(speck)
    and thinned(sweep, setup).overlaps(speck, at)
    and sweep.is_below(finish.finished_z(setup.finishes, speck) - allowed(setup), at)
}

// A straight move has just one, which is itself.
fn Run.chords(self, index: Size) -> List<PlainSweep> { chords_of(@job.moves[index], @job.setup) }

spec fn Run.goes_straight_up(self, index: Int) -> Bool {
  0 < index < @job.moves.size
    and @job.moves[index].exact_course?.turn is none
    and chord_of(@job.moves[index], @job.setup)
      .rises_from(chord_of(@job.moves[index - 1], @job.setup))
}

// This move has the warning, or else it goes straight up from where a move that has it ended.
spec fn Run.warns_of(self, hazard: Hazard, index: Int) -> Bool {
  if not 0 <= index < @findings.size { return false }
  (any finding in @findings[index] { finding.hazard == hazard })
    or (@goes_straight_up(index) and @warns_of(hazard, index - 1))
}

pub proof fn no_clamp_strike_is_missed(
  run: Run,
  index: Size,
  sweep: PlainSweep,
  clamp: Plateau,
  at: Instant,
) {
  require index < run.job.moves.size, run.chords(index).has(sweep)
  require every earlier in 0..index { run.chords(earlier) returns _ }
  require run.job.setup.clamps.has(clamp), touches_clamp(sweep, clamp, at)

  claim run.warns_of(:clamp_strike, index) and run.problem_count() > 0

  if run.goes_straight_up(index) {
    before = run.chords(index - 1)[run.chords(index - 1).size - 1]
    rise_is_nearest_at_start(before, sweep, clamp.area, clamp.top, at)
    no_clamp_strike_is_missed(run, index - 1, before, clamp, Instant { done: 1, whole: 1 })
  } else {
    may_stray = run.job.moves[index].exact_course is not none
    wider = PlainSweep { ..sweep, diameter: sweep.diameter + 1 }
    plain_sweep.wider_overlaps(
      wider,
      PlainSweep { ..sweep, diameter: sweep.diameter + 5 },
      clamp.area,
      clamp.top + 1,
    )
    prove hazards.strikes(sweep, run.job.setup, may_stray, 0)
    prove hazards.reports(run.findings[index], :clamp_strike, 0)
  }
}

pub proof fn no_gouge_is_missed(
  run: Run,
  index: Size,
  sweep: PlainSweep,
  speck: Area,
  at: Instant,
) {
  require index < run.job.moves.size, run.chords(index).has(sweep)
  require every earlier in 0..index { run.chords(earlier) returns _ }
  require cuts_into_part(sweep, run.job.setup, speck, at)

  claim run.warns_of(:gouge, index) and run.problem_count() > 0

  setup = run.job.setup
  level = finish.finished_z(setup.finishes, speck) - allowed(setup)
  if run.goes_straight_up(index) {
    before = run.chords(index - 1)[run.chords(index - 1).size - 1]
    rise_is_nearest_at_start(thinned(before, setup), thinned(sweep, setup), speck, level, at)
    no_gouge_is_missed(run, index - 1, before, speck, Instant { done: 1, whole: 1 })
  } else {
    prove thinned(sweep, setup).overlaps_below(speck, level)
    prove hazards.surely_gouges(sweep, setup, 1)
    prove hazards.reports(run.findings[index], :gouge, 1)
  }
}

// A move that goes straight up stays as near to an area as the last move ended, and gets no lower.
proof fn rise_is_nearest_at_start(
  before: PlainSweep,
  rise: PlainSweep,
  area: Area,
  level: Int,
  at: Instant,
) {
  require rise.rises_from(before), at.is_valid()

  claim {
    gap = before.gap_squared_to(area, Instant { done: 1, whole: 1 })
    reach = rise.diameter * rise.diameter
    (now, reach_now) = (4 * rise.gap_squared_to(area, at), reach * (at.whole * at.whole))
    (now < reach_now) == (4 * gap < reach) and (now <= reach_now) == (4 * gap <= reach)
  }

  claim if rise.is_below(level, at) { before.to.z < level }
  claim if at.value(rise.from.z, rise.to.z) <= level * at.whole { before.to.z <= level }

  gap = before.gap_squared_to(area, Instant { done: 1, whole: 1 })
  outside_scales(rise.from.x, area.left, area.right, at.whole)
  outside_scales(rise.from.y, area.front, area.back, at.whole)
  prove rise.gap_squared_to(area, at) == gap * (at.whole * at.whole)
}

proof fn outside_scales(place: Int, low: Int, high: Int, whole: Int) {
  require whole > 0

  claim plain_sweep.outside_by(place * whole, low * whole, high * whole)
    == plain_sweep.outside_by(place, low, high) * whole
}

pub proof fn move_within_limits_has_no_warning(run: Run, index: Size) {
  require index < run.job.moves.size
  require every chord in run.chords(index) {
    not hazards.surely_gouges(chord, run.job.setup, 1)
      and not hazards.strikes(
        chord,
        run.job.setup,
        run.job.moves[index].exact_course is not none,
        0,
      )
  }

  require not run.takes_too_much(index)

  claim run.findings[index].is_empty()

  if run.findings[index].first() is some(finding) {
    prove hazards.reports(run.findings[index], finding.hazard, min(finding.depth, 0))
  }
}

pub proof fn no_heavy_pass_or_rapid_is_missed(run: Run, index: Size) {
  require index < run.job.moves.size, run.takes_too_much(index)

  claim hazards.reports(
    run.findings[index],
    if run.job.moves[index].motion is :cut { :heavy_pass } else { :rapid_in_metal },
    0,
  )
}

// At a point of the grid, a cut takes more than the limit or a rapid takes anything at all.
spec fn Run.takes_too_much(self, index: Int) -> Bool {
  move = @job.moves.get(index) else return false
  setup = @job.setup
  allowed = if move.motion is :cut { setup.max_pass } else { 0 }
  hazards.bites(
    Sweep.of(move, setup),
    hazards.sweeps(setup, @job.moves)[..index],
    setup.block,
    @pitch,
    allowed + 1,
  )
}
