// The space that the cutter passes through in any one move, as the grid and the pictures need it.
//
// This is how the names for a move's geometry connect:
//
// - A `Course` is the line or the arc that the cutter's center takes, exactly as it was given. A
//   `Tracer` follows one in floats, and gives a `Waypoint` for each moment along it.
// - A move is *plain* if its course is straight and has its ends at whole microns, as every typed
//   move does. Any other `Move` has rounded ends, and keeps its `exact_course` beside them.
// - A `Sweep` is the space that the whole cutter passes through. It's a `PlainSweep` for a plain
//   move, and a `CourseSweep` for any other.
// - An `Underside` is the bottom of a sweep, with what's needed to find its height over many points
//   worked out once. The grid is cut with it, which finds the heavy passes and the rapids in metal.
// - A move's *chords* are the plain sweeps that stand in for it, when gouges and clamp strikes are
//   looked for. A straight move has just one.
//
//   Sweep            Underside            How its heights are found
//   PlainSweep       PlainUnderside       exactly, which is proved
//   CourseSweep      CourseUnderside
//     on a line        LineUnderside      exactly, which is tested
//     on an arc        ArcUnderside       in floats, by an ArcFormula or else a search
//
// A *floor* is always a part of the finished surface, such as a pocket's.
import ./chords { chord_of }
import ./course_sweep { CourseSweep, CourseUnderside }
import ./geometry { Length, Point, Position, TwiceLength }
import ./job { Move, Setup }
import ./plain_sweep { Diameter, PlainSweep, PlainUnderside }
import ./progress { Progress, complete, moment_of }

pub type Sweep = plain(PlainSweep) | course(CourseSweep)

pub fn Sweep.of(move: Move, setup: Setup) -> Sweep {
  // The claims about hazards use this too, so it needs one of its own.
  claim match result {
    :plain(sweep) => move.exact_course is none
      and sweep.from == move.from
      and sweep.to == move.to
      and sweep.diameter == setup.diameter
    :course(sweep) => move.exact_course == sweep.course
      and sweep.diameter == setup.diameter
      and sweep.progress == complete
  }

  match move.exact_course {
    some(course) => :course(CourseSweep { course, diameter: setup.diameter })
    none => :plain(chord_of(move, setup))
  }
}

// For a move that isn't plain, this is just what the code finds, which is only tested.
pub spec fn Sweep.cuts_below(self, point: Point, level: Int) -> Bool {
  match self {
    :plain(sweep) => sweep.cuts_below(point, level)
    :course(sweep) => sweep.underside().cuts_below(point, level)
  }
}

pub fn Sweep.with_diameter(self, diameter: Diameter) -> Sweep {
  match self {
    :plain(sweep) => :plain(PlainSweep { ..sweep, diameter })
    :course(sweep) => :course(CourseSweep { ..sweep, diameter })
  }
}

// Returns the first part of a whole move.
pub fn Sweep.up_to(self, progress: Progress) -> Sweep {
  match self {
    :plain(sweep) => :plain(PlainSweep { ..sweep, to: sweep.position_at(moment_of(progress)) })
    :course(sweep) => :course(CourseSweep { ..sweep, progress })
  }
}

pub fn Sweep.end(self) -> Position {
  match self {
    :plain(sweep) => sweep.to
    :course(sweep) => sweep.course.tracer().position_at(moment_of(sweep.progress))
  }
}

// Returns twice the X and Y of the move's middle.
pub fn Sweep.twice_middle(self) -> (TwiceLength, TwiceLength) {
  match self {
    :plain(sweep) => (sweep.from.x + sweep.to.x, sweep.from.y + sweep.to.y)
    :course(sweep) => {
      middle = sweep.course.tracer().position_at(0.5)
      (2 * middle.x, 2 * middle.y)
    }
  }
}

// Returns a moment at which the cutter is lowest over a point that it cuts.
pub fn Sweep.moment_over(self, point: Point) -> F64 {
  match self {
    :plain(sweep) => sweep.lowest_moment(sweep.span_over(point))
    :course(sweep) => sweep.moment_over(point)
  }
}

// A sweep's underside, ready to be asked about many points.
pub type Underside = plain(PlainUnderside) | course(CourseUnderside)

pub fn Sweep.underside(self) -> Underside {
  // The sweep cuts only where this says to look.
  claim every point: Point {
    every level: Int {
      if @cuts_below(point, level) {
        result.x_range().0 <= point.x <= result.x_range().1
          and result.y_range().0 <= point.y <= result.y_range().1
          and result.looks_at(point)
      }
    }
  }

  claim if self is :course(sweep) {
    result is :course(underside) and identical(underside, sweep.underside())
  }

  match self {
    :plain(sweep) => :plain(sweep.underside())
    :course(sweep) => :course(sweep.underside())
  }
}

pub fn Underside.lowest(self) -> Int {
  match self {
    :plain(underside) => min(underside.sweep.from.z, underside.sweep.to.z)
    :course(underside) => underside.lowest
  }
}

pub fn Underside.x_range(self) -> (Int, Int) {
  match self {
    :plain(underside) => underside.sweep.x_range()
    :course(underside) => underside.x_range
  }
}

pub fn Underside.y_range(self) -> (Int, Int) {
  match self {
    :plain(underside) => underside.sweep.y_range()
    :course(underside) => underside.y_range
  }
}

pub fn Underside.x_range_at(self, y: Length) -> (Int, Int) {
  match self {
    :plain(underside) => underside.sweep.x_range_at(y)
    :course(underside) => underside.x_range_at(y)
  }
}

// Returns the first and the last X of a stretch that the cutter stays out of, on the line at `y`.
pub fn Underside.gap_at(self, y: Length) -> (Int, Int)? {
  match self {
    :plain(_) => none
    :course(underside) => underside.gap_at(y)
  }
}

// The point is within its line's range, and not in the gap.
pub spec fn Underside.looks_at(self, point: Point) -> Bool {
  match self {
    :plain(underside) =>
      underside.sweep.x_range_at(point.y).0 <= point.x <= underside.sweep.x_range_at(point.y).1
    :course(underside) => underside.looks_at(point)
  }
}

// Says whether the cutter passes over a point, for drawing a path.
pub fn Underside.reaches(self, point: Point) -> Bool {
  match self {
    :plain(underside) => underside.sweep.coverage(point) is not :outside
    :course(underside) => underside.lowest_over(point) is not none
  }
}

// Returns the lowest Z that the cutter reaches over a point, rounded down, if it passes over it.
// It's inline, as it's called for every point.
pub inline fn Underside.z_at(self, point: Point) -> Int? {
  match self {
    :plain(underside) => if underside.sweep.covers(point) {
      underside.lowest_over(point)
    } else {
      none
    }
    :course(underside) => underside.lowest_over(point)
  }
}
