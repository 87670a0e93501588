// The program's state, and what each command does to it. This module doesn't know about the screen.
//
// No stock is stored here. Each picture is cut afresh from the report and the playhead, so there's
// nothing to undo when the user steps back.
import ./acceptance { Accepted }
import ./camera { Camera }
import ./hazards { Finding }
import ./playhead { Playhead }
import ./report { Report, Run }
import ./scene { Axis }

// How many times faster than usual the job plays.
type Speed = Int where 1 <= it <= max_speed

const max_speed = 1024

pub type App {
  pub readonly title: Text,
  pub readonly report: Frozen<Report>,
  pub readonly is_rechecking: Bool = false,  // The report may be out of date.
  pub readonly accepted: Accepted = Set(),
  pub readonly at: Playhead = playhead.beginning,
  pub readonly is_playing: Bool = false,
  pub readonly speed: Speed = 1,
  pub readonly camera: Camera = Camera {},
  pub readonly section_axis: Axis = :x,
}
  claim every move in @accepted { acceptance.is_only_heavy(@report, move) }

// Whatever keys and edits came before, a gouge, a clamp strike or a rapid in metal isn't ticked
// off. It keeps the verdict from being a good one, and the jumps stop at its move.
pub proof fn no_danger_is_accepted(app: App, move: Size, finding: Finding) {
  require app.report.run is some(run)
    and move < run.findings.size
    and run.findings[move].has(finding)
  require finding.hazard is :gouge | :clamp_strike | :rapid_in_metal

  claim not app.accepted.has(move)
  claim app.report.verdict(app.accepted) is :problems(_) | :halted
  claim app.report.run is some(run)
    and any stop in playhead.problem_stops(run, app.accepted, app.report.halt is not none) {
      stop.move == move
    }
}

pub type Command =
  | forward
  | back
  | to_start
  | to_end
  | next_problem
  | previous_problem
  | accept_or_take_back
  | play_or_pause
  | time_passed(Duration)
  | faster
  | slower
  | look(Look)

// The commands that only change how the job is seen.
pub type Look = zoom_in | zoom_out | fit | pan_left | pan_right | pan_up | pan_down | turn_section

pub fn App.new(take title: Text, take report: Report) -> App {
  App { title, report: Frozen.of(report) }
}

pub fn App.withdraw_verdict(edit self) { @is_rechecking = true }

// Takes the report of a file that has been read again, and keeps the place if it's still there.
pub fn App.reload(edit self, take report: Report) {
  // A check can take many seconds, and the old verdict mustn't be on show meanwhile.
  proved require @is_rechecking

  claim @accepted == acceptance.carried_over(old @accepted, old @report, @report)

  has_place = report.run is some(run) and @at.move < run.job.moves.size
  @go_to(if has_place { @at } else { playhead.beginning })
  @accepted = acceptance.carried_over(@accepted, @report, report)
  @report = Frozen.of(report)
  @is_rechecking = false
}

pub fn App.apply(edit self, command: Command) {
  // No command changes what the check found.
  claim identical(@report, old @report) and @is_rechecking == old @is_rechecking
  claim if command is :look(_) { @at == old @at }

  // Accepting switches the current move, if it's only heavy, and changes nothing else. So doing it
  // twice changes nothing at all.
  claim if command is :accept_or_take_back {
    identical(self, App { ..old self, accepted: @accepted })
  }

  claim every move: Size {
    (@accepted.has(move) != (old @accepted).has(move))
      == (command is :accept_or_take_back
        and @at != playhead.beginning
        and move == @at.move
        and acceptance.is_only_heavy(@report, move))
  }

  // If any problem is left, a jump lands where that's shown.
  claim if command is :next_problem | :previous_problem and @report.run is some(run) {
    @report.verdict(@accepted) is :clean | :all_accepted
      or @at.is_at_problem(run, @accepted, @report.halt is not none)
  }

  claim if @report.run is some(run) {
    stops = playhead.problem_stops(run, @accepted, @report.halt is not none)
    match command {
      :next_problem => @at == (old @at).next_of(stops)
      :previous_problem => @at == (old @at).previous_of(stops)
      :forward => @at == (old @at).forward(run)
      :back => @at == (old @at).back()
      else => true
    }
  }

  checked = copy @report  // This copies only the pointer.
  run = checked.run else return
  has_halted = checked.halt is not none
  match command {
    :forward => @go_to(@at.forward(run))
    :back => @go_to(@at.back())
    :to_start => @go_to(playhead.beginning)
    :to_end => @go_to(playhead.ending(run))
    :next_problem => @go_to(@at.next_of(playhead.problem_stops(run, @accepted, has_halted)))
    :previous_problem => @go_to(@at.previous_of(playhead.problem_stops(run, @accepted, has_halted)))
    :accept_or_take_back => @accept_or_take_back()
    :play_or_pause => @play_or_pause(run)
    :time_passed(time) => @play_on(run, time)
    :faster => @speed = min(@speed * 2, max_speed)
    :slower => @speed = max(@speed / 2, 1)
    :look(how) => @look(how)
  }
}

fn App.go_to(edit self, place: Playhead) {
  @at = place
  @is_playing = false
  @camera = @camera.centered()
}

fn App.accept_or_take_back(edit self) {
  run = @report.run else return
  if not acceptance.is_allowed(@at.findings(run)) { return }
  if @accepted.has(@at.move) { @accepted.swap_remove(@at.move) } else { @accepted.add(@at.move) }
}

// At the end of the job, it plays again from the start.
fn App.play_or_pause(edit self, run: Run) {
  if @at == playhead.ending(run) { @go_to(playhead.beginning) }
  @is_playing = not @is_playing
}

fn App.play_on(edit self, run: Run, time: Duration) {
  @at = @at.played(run, time * @speed)
  if @at == playhead.ending(run) { @is_playing = false }
}

fn App.look(edit self, how: Look) {
  match how {
    :zoom_in => @camera = @camera.zoomed_in()
    :zoom_out => @camera = @camera.zoomed_out()
    :fit => @camera = Camera {}
    :pan_left => @camera = @camera.panned(-1, 0)
    :pan_right => @camera = @camera.panned(1, 0)
    :pan_up => @camera = @camera.panned(0, 1)
    :pan_down => @camera = @camera.panned(0, -1)
    :turn_section => @section_axis = if @section_axis is :x { :y } else { :x }
  }
}
