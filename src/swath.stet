// The space that the cutter passes through in any one move, as the grid and the pictures need it.
import ./curve { Curve, Groove }
import ./geometry { Length, Point, Position }
import ./playhead { Progress }
import ./plain_sweep { Diameter, PlainUnderside, PlainSweep }

pub type Swath = straight(PlainSweep) | curved(Curve)

// For a curve, this is just what the code finds, which is only tested.
pub spec fn Swath.cuts_below(self, point: Point, level: Int) -> Bool {
  match self {
    :straight(sweep) => sweep.cuts_below(point, level)
    :curved(curve) => curve.groove().cuts_below(point, level)
  }
}

pub fn Swath.with_diameter(self, diameter: Diameter) -> Swath {
  match self {
    :straight(sweep) => :straight(PlainSweep { ..sweep, diameter })
    :curved(curve) => :curved(Curve { ..curve, diameter })
  }
}

// Returns the first part of a whole move.
pub fn Swath.up_to(self, progress: Progress) -> Swath {
  match self {
    :straight(sweep) =>
      :straight(PlainSweep { ..sweep, to: sweep.position_at(playhead.moment_of(progress)) })
    :curved(curve) => :curved(Curve { ..curve, progress })
  }
}

pub fn Swath.end(self) -> Position {
  match self {
    :straight(sweep) => sweep.to
    :curved(curve) => curve.course.track().position_at(playhead.moment_of(curve.progress))
  }
}

// Returns twice the X and Y of the move's middle.
pub fn Swath.twice_middle(self) -> (Int, Int) {
  match self {
    :straight(sweep) => (sweep.from.x + sweep.to.x, sweep.from.y + sweep.to.y)
    :curved(curve) => {
      middle = curve.course.track().position_at(0.5)
      (2 * middle.x, 2 * middle.y)
    }
  }
}

// Returns a moment at which the cutter is lowest over a point that it cuts.
pub fn Swath.moment_over(self, point: Point) -> F64 {
  match self {
    :straight(sweep) => sweep.lowest_moment(sweep.span_over(point))
    :curved(curve) => curve.groove().moment_over(point)
  }
}

// A swath's underside, ready to be asked about many points.
pub type Floor = ramp(PlainUnderside) | groove(Groove)

pub fn Swath.floor(self) -> Floor {
  // The swath cuts only where this says to look.
  claim every point: Point {
    every level: Int {
      if @cuts_below(point, level) {
        result.x_range().0 <= point.x <= result.x_range().1
          and result.y_range().0 <= point.y <= result.y_range().1
          and result.looks_at(point)
      }
    }
  }

  claim if self is :curved(curve) {
    result is :groove(groove) and identical(groove, curve.groove())
  }

  match self {
    :straight(sweep) => :ramp(sweep.underside())
    :curved(curve) => :groove(curve.groove())
  }
}

pub fn Floor.lowest(self) -> Int {
  match self {
    :ramp(ramp) => min(ramp.sweep.from.z, ramp.sweep.to.z)
    :groove(groove) => groove.lowest
  }
}

pub fn Floor.x_range(self) -> (Int, Int) {
  match self {
    :ramp(ramp) => ramp.sweep.x_range()
    :groove(groove) => groove.x_range
  }
}

pub fn Floor.y_range(self) -> (Int, Int) {
  match self {
    :ramp(ramp) => ramp.sweep.y_range()
    :groove(groove) => groove.y_range
  }
}

pub fn Floor.x_range_at(self, y: Length) -> (Int, Int) {
  match self {
    :ramp(ramp) => ramp.sweep.x_range_at(y)
    :groove(groove) => groove.x_range_at(y)
  }
}

// Returns the first and the last X of a stretch that the cutter stays out of, on the line at `y`.
pub fn Floor.gap_at(self, y: Length) -> (Int, Int)? {
  match self {
    :ramp(_) => none
    :groove(groove) => groove.gap_at(y)
  }
}

// The point is within its line's range, and not in the gap.
pub spec fn Floor.looks_at(self, point: Point) -> Bool {
  match self {
    :ramp(ramp) => ramp.sweep.x_range_at(point.y).0 <= point.x <= ramp.sweep.x_range_at(point.y).1
    :groove(groove) => groove.looks_at(point)
  }
}

// Says whether the cutter passes over a point, for drawing a path.
pub fn Floor.reaches(self, point: Point) -> Bool {
  match self {
    :ramp(ramp) => ramp.sweep.coverage(point) is not :outside
    :groove(groove) => groove.lowest_over(point) is not none
  }
}

// Returns the lowest Z that the cutter reaches over a point, rounded down, if it passes over it.
pub fn Floor.z_at(self, point: Point) -> Int? {
  match self {
    :ramp(ramp) => if ramp.sweep.covers(point) { ramp.lowest_over(point) } else { none }
    :groove(groove) => groove.lowest_over(point)
  }
}
