// The chart's geometry. It's drawn in a square of 100 by 100, whose y is 0 at the top.
import ../../share/blend { Blend, Percent }
import ../../share/noticing { Share }
import ../../share/threshold { Outcome }

// The share that would notice a blend that was tasted.
pub data Step { blend: Blend, share: Share }

pub fn steps(ladder: [Blend], panel: [Outcome]) -> List<Step> {
  ladder.map(rung => Step { blend: rung, share: noticing.share_at(panel, rung) })
}

// Each of these divides into five whole steps.
const axis_ends: List<Blend> = [5, 10, 20, 25, 30, 40, 50, 60, 75, 100]

pub type Axis { pub readonly end: Blend }

pub fn Axis.reaching(strongest: Percent) -> Axis {
  Axis { end: axis_ends.first_where(end => end >= strongest) else 100 }
}

pub fn Axis.x(self, blend: Percent) -> F64 { F64(blend.units * 1000 / @end.units) / 10.0 }

pub fn Axis.ticks(self) -> List<Percent> {
  List.filled_by(6, i => Percent.units(@end.units * i / 5))
}

pub data Corner { x: F64, y: F64 }

// The corners of a line that stays level from one blend to the next, and ends at the strongest.
// `height` gives a share's percentage.
pub fn Axis.corners(self, steps: [Step], height: fn(Share) -> Int) -> List<Corner> {
  first = steps.first() else return []
  var y = F64(100 - height(Share { noticing: 0, finished: first.share.finished }))
  var corners: List<Corner> = [Corner { x: 0.0, y }]
  for step in steps {
    corners.push(Corner { x: @x(step.blend), y })
    y = F64(100 - height(step.share))
    corners.push(Corner { x: @x(step.blend), y })
  }

  corners
}

pub fn points(corners: [Corner]) -> Text {
  corners.map(corner => "{corner.x.to_fixed(1)},{corner.y.to_fixed(0)}").join(" ")
}

expect Axis.reaching(50).end == 50 and Axis.reaching(50.1).end == 60 and Axis.reaching(0.2).end == 5
expect Axis.reaching(16).ticks() == [0, 4, 8, 12, 16, 20]
