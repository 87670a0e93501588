// How verdicts, moves and findings are put into words and colors.
import extra/tui { Color, Style }
import ./acceptance { Accepted }
import ./geometry { Position, mm_text }
import ./hazards { Finding, Hazard }
import ./job { Setup }
import ./palette
import ./report { Report }

pub data Sign { letter: Text, name: Text }

pub table sign(hazard: Hazard) -> Sign {
  :clamp_strike   => Sign { letter: "C", name: "CLAMP STRIKE" }
  :rapid_in_metal => Sign { letter: "R", name: "RAPID IN METAL" }
  :gouge          => Sign { letter: "G", name: "GOUGE" }
  :heavy_pass     => Sign { letter: "H", name: "HEAVY PASS" }
}

// Returns how the move list and the details mark a warning.
pub fn mark(hazard: Hazard, is_accepted: Bool) -> (Sign, Color) {
  if is_accepted { return (Sign { letter: "✓", name: "ACCEPTED" }, :green) }
  (sign(hazard), palette.hazard_color(hazard).color())
}

// Dark text on a bright ground. Reverse video keeps it standing out on a terminal with no color.
pub fn badge(color: Color) -> Style {
  Style { color, background: :numbered(16), bold: true, reverse: true }
}

pub fn hazard_badge(hazard: Hazard) -> Style { badge(palette.hazard_color(hazard).color()) }

pub fn verdict_text(report: Report, accepted: Accepted) -> Text {
  moves = (report.run?.job.moves.size else 0).with_noun("move", "moves")
  text = match report.verdict(accepted) {
    :clean => "CLEAN: {moves} checked"
    :all_accepted => "NO PROBLEMS LEFT in {moves}"
    :problems(count) => "{count.with_noun("PROBLEM", "PROBLEMS")} in {moves}"
    :halted => match report.run?.problem_count(accepted) {
      none | some(0) => "CHECK HALTED after {moves}"
      some(count) => "CHECK HALTED after {moves}, with {count.with_noun("problem", "problems")}"
    }
  }

  if accepted.is_empty() { text } else { "{text}, {accepted.size.with_commas()} accepted" }
}

pub fn position_text(at: Position) -> Text { "X{mm_text(at.x)} Y{mm_text(at.y)} Z{mm_text(at.z)}" }

pub fn finding_text(finding: Finding, setup: Setup) -> Text {
  depth = mm_text(finding.depth)
  what = match finding.hazard {
    :clamp_strike if finding.depth == 0 => "touches the top of a clamp"
    :clamp_strike => "{depth} mm below the top of a clamp"
    :rapid_in_metal => "goes through metal {depth} mm deep"
    :gouge => "{depth} mm below the finished surface"
    :heavy_pass => "{depth} mm deep, over the limit of {mm_text(setup.max_pass)}"
  }

  "{what}, at X{mm_text(finding.spot.x)} Y{mm_text(finding.spot.y)}"
}
