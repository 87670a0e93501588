// The space that the cutter passes through in any one move, as the grid and the pictures need it.
import ./chords { chord_of }
import ./course_sweep { CourseSweep, CourseUnderside }
import ./geometry { Length, Point, Position, TwiceLength }
import ./job { Move, Setup }
import ./plain_sweep { Diameter, PlainSweep, PlainUnderside }
import ./progress { Progress, complete, moment_of }

pub type Sweep = plain(PlainSweep) | course(CourseSweep)

pub fn Sweep.of(move: Move, setup: Setup) -> Sweep {
  // The claims about hazards use this too, so it needs one of its own.
  claim match result {
    :plain(sweep) => move.exact_course is none
      and sweep.from == move.from
      and sweep.to == move.to
      and sweep.diameter == setup.diameter
    :course(sweep) => move.exact_course == sweep.course
      and sweep.diameter == setup.diameter
      and sweep.progress == complete
  }

  match move.exact_course {
    some(course) => :course(CourseSweep { course, diameter: setup.diameter })
    none => :plain(chord_of(move, setup))
  }
}

// For a move that isn't plain, this is just what the code finds, which is only tested.
pub spec fn Sweep.cuts_below(self, point: Point, level: Int) -> Bool {
  match self {
    :plain(sweep) => sweep.cuts_below(point, level)
    :course(sweep) => sweep.underside().cuts_below(point, level)
  }
}

pub fn Sweep.with_diameter(self, diameter: Diameter) -> Sweep {
  match self {
    :plain(sweep) => :plain(PlainSweep { ..sweep, diameter })
    :course(sweep) => :course(CourseSweep { ..sweep, diameter })
  }
}

// Returns the first part of a whole move.
pub fn Sweep.up_to(self, progress: Progress) -> Sweep {
  match self {
    :plain(sweep) => :plain(PlainSweep { ..sweep, to: sweep.position_at(moment_of(progress)) })
    :course(sweep) => :course(CourseSweep { ..sweep, progress })
  }
}

pub fn Sweep.end(self) -> Position {
  match self {
    :plain(sweep) => sweep.to
    :course(sweep) => sweep.course.tracer().position_at(moment_of(sweep.progress))
  }
}

// Returns twice the X and Y of the move's middle.
pub fn Sweep.twice_middle(self) -> (TwiceLength, TwiceLength) {
  match self {
    :plain(sweep) => (sweep.from.x + sweep.to.x, sweep.from.y + sweep.to.y)
    :course(sweep) => {
      middle = sweep.course.tracer().position_at(0.5)
      (2 * middle.x, 2 * middle.y)
    }
  }
}

// Returns a moment at which the cutter is lowest over a point that it cuts.
pub fn Sweep.moment_over(self, point: Point) -> F64 {
  match self {
    :plain(sweep) => sweep.lowest_moment(sweep.span_over(point))
    :course(sweep) => sweep.moment_over(point)
  }
}

// A sweep's underside, ready to be asked about many points.
pub type Underside = plain(PlainUnderside) | course(CourseUnderside)

pub fn Sweep.underside(self) -> Underside {
  // The sweep cuts only where this says to look.
  claim every point: Point {
    every level: Int {
      if @cuts_below(point, level) {
        result.x_range().0 <= point.x <= result.x_range().1
          and result.y_range().0 <= point.y <= result.y_range().1
          and result.looks_at(point)
      }
    }
  }

  claim if self is :course(sweep) {
    result is :course(underside) and identical(underside, sweep.underside())
  }

  match self {
    :plain(sweep) => :plain(sweep.underside())
    :course(sweep) => :course(sweep.underside())
  }
}

pub fn Underside.lowest(self) -> Int {
  match self {
    :plain(underside) => min(underside.sweep.from.z, underside.sweep.to.z)
    :course(underside) => underside.lowest
  }
}

pub fn Underside.x_range(self) -> (Int, Int) {
  match self {
    :plain(underside) => underside.sweep.x_range()
    :course(underside) => underside.x_range
  }
}

pub fn Underside.y_range(self) -> (Int, Int) {
  match self {
    :plain(underside) => underside.sweep.y_range()
    :course(underside) => underside.y_range
  }
}

pub fn Underside.x_range_at(self, y: Length) -> (Int, Int) {
  match self {
    :plain(underside) => underside.sweep.x_range_at(y)
    :course(underside) => underside.x_range_at(y)
  }
}

// Returns the first and the last X of a stretch that the cutter stays out of, on the line at `y`.
pub fn Underside.gap_at(self, y: Length) -> (Int, Int)? {
  match self {
    :plain(_) => none
    :course(underside) => underside.gap_at(y)
  }
}

// The point is within its line's range, and not in the gap.
pub spec fn Underside.looks_at(self, point: Point) -> Bool {
  match self {
    :plain(underside) =>
      underside.sweep.x_range_at(point.y).0 <= point.x <= underside.sweep.x_range_at(point.y).1
    :course(underside) => underside.looks_at(point)
  }
}

// Says whether the cutter passes over a point, for drawing a path.
pub fn Underside.reaches(self, point: Point) -> Bool {
  match self {
    :plain(underside) => underside.sweep.coverage(point) is not :outside
    :course(underside) => underside.lowest_over(point) is not none
  }
}

// Returns the lowest Z that the cutter reaches over a point, rounded down, if it passes over it.
pub fn Underside.z_at(self, point: Point) -> Int? {
  match self {
    :plain(underside) => if underside.sweep.covers(point) {
      underside.lowest_over(point)
    } else {
      none
    }
    :course(underside) => underside.lowest_over(point)
  }
}
