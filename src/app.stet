// The program's state, and what each command does to it. This module doesn't know about the screen.
//
// No stock is stored here. Each picture is cut afresh from the report and the playhead, so there's
// nothing to undo when the user steps back.
import ./camera { Camera }
import ./playhead { Playhead }
import ./report { Report }
import ./scene { Axis }

pub type App {
  pub readonly title: Text,
  pub readonly report: Frozen<Report>,
  pub readonly at: Playhead = playhead.beginning,
  pub readonly camera: Camera = Camera {},
  pub readonly section_axis: Axis = :x,
}

pub type Command = forward | back | to_start | to_end | next_problem | previous_problem | look(Look)

// The commands that only change how the job is seen.
pub type Look = zoom_in | zoom_out | fit | pan_left | pan_right | pan_up | pan_down | turn_section

pub fn App.new(take title: Text, take report: Report) -> App {
  App { title, report: Frozen.of(report) }
}

pub fn App.apply(edit self, command: Command) {
  // No command changes a verdict.
  claim identical(@report, old @report)
  claim if command is :look(_) { @at == old @at }

  run = @report.run else return
  has_halted = @report.halt is not none
  match command {
    :forward => @go_to(@at.forward(run))
    :back => @go_to(@at.back())
    :to_start => @go_to(playhead.beginning)
    :to_end => @go_to(playhead.ending(run))
    :next_problem => @go_to(@at.next_of(playhead.problem_stops(run, has_halted)))
    :previous_problem => @go_to(@at.previous_of(playhead.problem_stops(run, has_halted)))
    :look(how) => @look(how)
  }
}

fn App.go_to(edit self, place: Playhead) {
  @at = place
  @camera = @camera.centered()
}

fn App.look(edit self, how: Look) {
  match how {
    :zoom_in => @camera = @camera.zoomed_in()
    :zoom_out => @camera = @camera.zoomed_out()
    :fit => @camera = Camera {}
    :pan_left => @camera = @camera.panned(-1, 0)
    :pan_right => @camera = @camera.panned(1, 0)
    :pan_up => @camera = @camera.panned(0, 1)
    :pan_down => @camera = @camera.panned(0, -1)
    :turn_section => @section_axis = if @section_axis is :x { :y } else { :x }
  }
}
