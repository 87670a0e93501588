// What it means for a job to say just what its lines do. The claims in job_file.stet use these.
part of job_file

spec fn is_move(line: [u8]) -> Bool { statement.parse(line) is :move(_, _) }
spec fn is_understood(line: [u8]) -> Bool { statement.parse(line) is not :unreadable(_) }

// The job has the setup and the moves that these lines give, in their order, and nothing else.
spec fn is_job_of(job: Job, lines: [[u8]]) -> Bool {
  is_setup_of(job.setup, lines)
    and job.moves.size == lines.count(line => is_move(line))
    and (every move in job.moves {
      1 <= move.line <= lines.size and obeys(move, lines[move.line - 1])
    })
    and every i in 1..job.moves.size { job.moves[i - 1].line < job.moves[i].line }
}

// The move goes where this line says, and the axes that it leaves out stay put.
spec fn obeys(move: Move, line: [u8]) -> Bool {
  statement.parse(line) is :move(motion, target)
    and move.motion == motion
    and move.exact_course is none
    and move.to.x == (target.x else move.from.x)
    and move.to.y == (target.y else move.from.y)
    and move.to.z == (target.z else move.from.z)
}

spec fn is_setup_of(setup: Setup, lines: [[u8]]) -> Bool {
  setup.language is :typed
    and is_draft_of(
      Draft {
        block: setup.block,
        diameter: setup.diameter,
        max_pass: setup.max_pass,
        clamps: setup.clamps,
        finishes: setup.finishes,
        start: setup.start,
      },
      lines,
    )
}

// Every clamp and finish line is kept in order, and each other setting is the one that was given.
spec fn is_draft_of(draft: Draft, lines: [[u8]]) -> Bool {
  draft.clamps == lines.filter_map(line => clamp_in(line))
    and draft.finishes == lines.filter_map(line => finish_in(line))
    and (draft.block is none or any line in lines { statement.parse(line) is :setting(:stock(_)) })
    and (draft.diameter is none
      or any line in lines { statement.parse(line) is :setting(:cutter(_)) })
    and (draft.max_pass is none
      or any line in lines { statement.parse(line) is :setting(:max_pass(_)) })
    and (draft.start is none or any line in lines { statement.parse(line) is :setting(:start(_)) })
    and every line in lines {
      match statement.parse(line) {
        :setting(:stock(block)) => draft.block == block
        :setting(:cutter(diameter)) => draft.diameter == diameter
        :setting(:max_pass(depth)) => draft.max_pass == depth
        :setting(:start(position)) => draft.start == position
        else => true
      }
    }
}

spec fn clamp_in(line: [u8]) -> Plateau? {
  if statement.parse(line) is :setting(:clamp(clamp)) { clamp } else { none }
}

spec fn finish_in(line: [u8]) -> Plateau? {
  if statement.parse(line) is :setting(:finish(finish)) { finish } else { none }
}
