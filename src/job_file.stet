// Reads a job file from the top, and halts at the first line that it can't take in.
part job_file_rules

import ./geometry { Extent, Position }
import ./job { Job, Move, Setup }
import ./reading { Halt, Reading, Refused, lines_of }
import ./statement { Block, Motion, Plateau, Setting, Statement, Target }

pub fn read(file: [u8]) -> Reading { read_lines(lines_of(file)) }

fn read_lines(lines: [[u8]]) -> Reading {
  // Unless there's a halt, every line was understood, no move was dropped and the end was reached.
  claim if result.halt is none {
    every line in lines { statement.parse(line) is not :unreadable(_) }
  }

  claim if result.halt is none {
    result.job is some(job) and job.moves.size == lines.count(line => is_move(line))
  }

  claim if result.halt is none {
    any line in lines { statement.parse(line) is :end }
  }

  // A halt names the first line that wasn't taken in. The job is just what the lines before it say.
  claim if result.halt?.line is some(source) { 1 <= source.number <= lines.size }
  claim every line in lines[..result.lines_taken(lines.size)] { is_understood(line) }
  claim if result.job is some(job) { is_job_of(job, lines[..result.lines_taken(lines.size)]) }
  claim if result.job is none {
    lines[..result.lines_taken(lines.size)].count(line => is_move(line)) == 0
  }

  var reader = Reader { kind: :whole_job }
  for index, line in lines {
    invariant every seen in lines[..index] { statement.parse(seen) is not :unreadable(_) }
    invariant (reader.job?.moves.size else 0) == lines[..index].count(seen => is_move(seen))
    invariant is_draft_of(reader.draft, lines[..index])
    invariant if reader.job is some(job) { is_job_of(job, lines[..index]) }

    reader.take_in(statement.parse(line), index + 1) catch refused {
      return Reading { job: reader.job, halt: Halt.at_line(refused.reason, index, line) }
    }
  }

  Reading { job: reader.job, halt: if reader.has_ended { none } else { cut_short() } }
}

// Without this, a file that was cut short would pass as a shorter job.
fn cut_short() -> Halt {
  Halt { reason: "there's no 'end' line, so the file may have been cut short" }
}

// Reads a job file that has no moves, because those are in a G-code program.
pub fn read_setup(file: [u8]) -> Setup { read_setup_lines(lines_of(file)) }

fn read_setup_lines(lines: [[u8]]) -> Setup {
  // Unless there's a halt, the setup is just what the whole file says, and no move was ignored.
  claim if succeeds { is_setup_of(result, lines) }
  claim if succeeds {
    every line in lines { is_understood(line) and not is_move(line) }
  }

  claim if succeeds {
    any line in lines { statement.parse(line) is :end }
  }

  var reader = Reader { kind: :setup_alone }
  for index, line in lines {
    invariant every seen in lines[..index] { is_understood(seen) and not is_move(seen) }
    invariant if reader.has_ended {
      any seen in lines[..index] { statement.parse(seen) is :end }
    }

    invariant is_draft_of(reader.draft, lines[..index])
    invariant if reader.setup is some(setup) {
      reader.has_ended and is_setup_of(setup, lines[..index])
    }

    reader.take_in(statement.parse(line), index + 1) catch refused {
      fail Halt.at_line(refused.reason, index, line)
    }
  }

  reader.setup else fail cut_short()
}

type FileKind = whole_job | setup_alone

// In a whole job, the first move turns the draft into `job`. In a setup alone, `end` turns it into
// `setup`.
type Reader {
  kind: FileKind,
  draft: Draft = Draft {},
  job: Job? = none,
  setup: Setup? = none,
  has_ended: Bool = false,
}

fn Reader.take_in(edit self, next: Statement, line: Size) {
  match next {
    :blank => {}
    :unreadable(reason) => fail Refused { reason }
    _ if @has_ended => fail Refused { reason: "it comes after 'end'" }
    :setting(setting) => {
      // The moves so far would have been checked without it.
      if @job is not none {
        fail Refused { reason: "the setup has to come before the moves" }
      }

      @draft.set(setting)
    }
    :move(_, _) if @kind is :setup_alone => fail Refused {
      reason: "a setup has no moves, since those are in the program",
    }
    :move(motion, target) => @add_move(motion, target, line)
    :end => {
      match @kind {
        :whole_job => if @job is none { fail Refused { reason: "the job has no moves" } }
        :setup_alone => @setup = @draft.complete("'end'")
      }

      @has_ended = true
    }
  }
}

fn Reader.add_move(edit self, motion: Motion, target: Target, line: Size) {
  if edit @job is some(job) {
    from = job.moves[job.moves.size - 1].to
    job.add(Move { line, motion, from, to: destination(from, target) })
  } else {
    setup = @draft.complete("the first move")
    first = Move { line, motion, from: setup.start, to: destination(setup.start, target) }
    @job = Job.new(setup, [first])
  }
}

fn destination(from: Position, target: Target) -> Position {
  Position { x: target.x else from.x, y: target.y else from.y, z: target.z else from.z }
}

type Draft {
  block: Block? = none,
  diameter: Extent? = none,
  max_pass: Extent? = none,
  clamps: List<Plateau> = [],
  finishes: List<Plateau> = [],
  start: Position? = none,
}

fn Draft.set(edit self, setting: Setting) {
  match setting {
    :stock(block) => set_once(edit @block, block, "stock")
    :cutter(diameter) => set_once(edit @diameter, diameter, "cutter")
    :max_pass(depth) => set_once(edit @max_pass, depth, "max-pass")
    :start(position) => set_once(edit @start, position, "start")
    :clamp(clamp) => @clamps.push(clamp)
    :finish(finish) => @finishes.push(finish)
  }
}

fn set_once<T>(edit slot: T?, take value: T, keyword: Str) {
  if slot is not none {
    fail Refused { reason: "there's already a '{keyword}' line" }
  }

  slot = value
}

// `next` is what the setup has to come before.
fn Draft.complete(self, next: Str) -> Setup {
  Setup {
    block: @block else fail missing("stock", next),
    diameter: @diameter else fail missing("cutter", next),
    max_pass: @max_pass else fail missing("max-pass", next),
    clamps: @clamps,
    finishes: @finishes,
    start: @start else fail missing("start", next),
  }
}

fn missing(keyword: Str, next: Str) -> Refused {
  Refused { reason: "a '{keyword}' line has to come before {next}" }
}
