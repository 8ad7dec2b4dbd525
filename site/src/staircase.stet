// The chart's geometry. It's drawn in a square of 100 by 100, whose y is 0 at the top.
import ../../share/blend { Blend, Percent }
import ../../share/noticing { Share }
import ../../share/threshold { Outcome }

// The share that would notice a blend that was tasted.
pub data Step { blend: Blend, share: Share }

pub fn steps(ladder: [Blend], panel: [Outcome]) -> List<Step> {
  ladder.map(rung => Step { blend: rung, share: noticing.share_at(panel, rung) })
}

// The horizontal axis, which has a tick at each multiple of `gap`.
pub type Axis { gap: Blend, pub readonly end: Percent }

const gaps: List<Blend> = [1, 2, 5, 10]

pub fn Axis.reaching(strongest: Percent) -> Axis {
  gap = gaps.first_where(it => it * 6 >= strongest) else 20
  Axis { gap, end: gap * max(1, strongest.units.ceil_div(gap.units)) }
}

pub fn Axis.x(self, blend: Percent) -> F64 { F64(blend.units) * 100.0 / F64(@end.units) }

pub fn Axis.ticks(self) -> List<Percent> {
  List.filled_by(@end.units / @gap.units + 1, i => @gap * i)
}

pub data Corner { x: F64, y: F64 }

// The corners of a line that stays level from one blend to the next, and ends at the strongest.
// `height` gives a share's percentage.
pub fn Axis.corners(self, steps: [Step], height: fn(Share) -> Int) -> List<Corner> {
  first = steps.first() else return []
  var y = F64(100 - height(Share { noticing: 0, finished: first.share.finished }))
  var corners: List<Corner> = [Corner { x: 0.0, y }]
  for step in steps {
    corners.push(Corner { x: @x(step.blend), y })
    y = F64(100 - height(step.share))
    corners.push(Corner { x: @x(step.blend), y })
  }

  corners
}

pub fn points(corners: [Corner]) -> Text {
  corners.map(corner => "{corner.x.to_fixed(1)},{corner.y.to_fixed(0)}").join(" ")
}

expect Axis.reaching(50).end == 50 and Axis.reaching(50.1).end == 60 and Axis.reaching(0.2).end == 1
expect Axis.reaching(16).ticks() == [0, 5, 10, 15, 20] and Axis.reaching(99).end == 100
