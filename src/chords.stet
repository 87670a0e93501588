// The plain sweeps that stand in for a move, when gouges and clamp strikes are looked for.
import ./job { Move, Setup }
import ./plain_sweep { PlainSweep }

// The straight way from a move's beginning to its end.
pub fn chord_of(move: Move, setup: Setup) -> PlainSweep {
  PlainSweep { from: move.from, to: move.to, diameter: setup.diameter }
}

// Returns straight moves that stand for equal parts of this one, within `course.max_stray` of it.
pub fn chords_of(move: Move, setup: Setup) -> List<PlainSweep> {
  // The claims about hazards use this too, so it needs some of its own.
  claim if move.exact_course?.turn is none { result == [chord_of(move, setup)] }
  claim result.size > 0 and result[0].from == move.from and result[result.size - 1].to == move.to
  claim every i in 1..result.size { result[i].from == result[i - 1].to }
  claim every chord in result { chord.diameter == setup.diameter }

  if move.exact_course?.turn is none { return [chord_of(move, setup)] }
  tracer = move.course().tracer()
  count = tracer.chord_count()
  var chords = List<PlainSweep>(), from = move.from
  for index in 1..count {
    to = tracer.position_at(F64(index) / F64(count))
    chords.push(PlainSweep { from, to, diameter: setup.diameter })
    from = to
  }

  chords + [PlainSweep { from, to: move.to, diameter: setup.diameter }]
}
