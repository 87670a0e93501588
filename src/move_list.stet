// The list of moves, by their line numbers in the file.
import extra/tui { Frame, Style }
import ./acceptance { Accepted }
import ./job { Move }
import ./playhead { Playhead }
import ./reading { Halt }
import ./report { Run }
import ./wording

// The list's entries are the start, each move, and then the halt or the end. It scrolls to keep the
// current one in the middle.
pub fn draw(edit frame: Frame, run: Run, accepted: Accepted, halt: Halt?, at: Playhead) {
  moves = run.job.moves
  count = moves.size + 2
  current = if at == playhead.beginning { 0 } else { at.move + 1 }
  first = max(min(current - frame.rows / 2, count - frame.rows), 0)
  number_width = "{moves[moves.size - 1].line}".size
  for entry in first..min(first + frame.rows, count) {
    (number, text, style) = describe(run, accepted, halt, entry)
    is_current = entry == current
    line = "{if is_current { "▶" } else { " " }}{number.pad_start(number_width)} {text}"
    shown = tui.truncate(line, frame.columns).pad_end(frame.columns)
    frame.put(0, entry - first, shown, Style { ..style, reverse: style.reverse or is_current })
  }
}

fn describe(run: Run, accepted: Accepted, halt: Halt?, entry: Size) -> (Text, Text, Style) {
  if entry == 0 {
    return ("", "    start {wording.position_text(run.job.setup.start)}", Style {})
  }

  move = run.job.moves.get(entry - 1) else {
    if halt is none { return ("", "    end", Style { dim: true }) }
    return ("", "HALTED: no more is checked", wording.badge(:red))
  }

  is_accepted = accepted.has(entry - 1)
  marks = run.findings[entry - 1].map(finding => wording.mark(finding.hazard, is_accepted))
  letters = marks.map(((sign, _)) => sign.letter).join("")
  text = "{letters.pad_end(3)} {kind(move).pad_end(5)} {wording.position_text(move.to)}"
  (_, color) = marks.first() else return ("{move.line}", text, Style {})
  ("{move.line}", text, Style { color, bold: true })
}

fn kind(move: Move) -> Text {
  turn = move.exact_course?.turn else return move.motion.name
  if turn.is_clockwise { "cw" } else { "ccw" }
}
