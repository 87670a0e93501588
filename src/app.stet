// The program's state, and what each command does to it. This module doesn't know about the screen.
//
// No stock is stored here. Each picture is cut afresh from the report and the playhead, so there's
// nothing to undo when the user steps back.
import ./playhead { Playhead }
import ./report { Report, Run }

pub type App {
  pub readonly title: Text,
  pub readonly report: Frozen<Report>,
  pub readonly at: Playhead = playhead.beginning,
}

pub type Command = forward | back | to_start | to_end | next_problem | previous_problem

pub fn App.new(take title: Text, take report: Report) -> App {
  App { title, report: Frozen.of(report) }
}

pub fn App.apply(edit self, command: Command) {
  // No command changes a verdict.
  claim identical(@report, old @report)

  run = @report.run else return
  has_halted = @report.halt is not none
  @at = match command {
    :forward => @at.forward(run)
    :back => @at.back()
    :to_start => playhead.beginning
    :to_end => playhead.ending(run)
    :next_problem => @at.next_of(playhead.problem_stops(run, has_halted))
    :previous_problem => @at.previous_of(playhead.problem_stops(run, has_halted))
  }
}
