// The chart's geometry. It's drawn in a square of 100 by 100, whose y is 0 at the top.
import ../../share/blend { Blend, Ladder, Percent }
import ../../share/noticing { Range, Share }
import ../../share/threshold { Outcome }

// The share that would notice a blend that was tasted, and the range of those that lead up to it.
pub data Step { blend: Blend, share: Share, range_below: Range }

pub fn steps(ladder: Ladder, panel: [Outcome]) -> List<Step> {
  List.filled_by(ladder.size, round => Step {
    blend: ladder[round],
    share: noticing.share_at(panel, ladder[round]),
    range_below: noticing.range_below(ladder, panel, round),
  })
}

// The horizontal axis, which has a tick at each multiple of `gap`.
pub type Axis { gap: Blend, pub readonly end: Percent }

const gaps: List<Blend> = [1, 2, 5, 10]

pub fn Axis.reaching(strongest: Percent) -> Axis {
  gap = gaps.first_where(it => it * 6 >= strongest) else 20
  Axis { gap, end: gap * max(1, strongest.units.ceil_div(gap.units)) }
}

pub fn Axis.x(self, blend: Percent) -> F64 { F64(blend.units) * 100.0 / F64(@end.units) }

pub fn Axis.ticks(self) -> List<Percent> {
  List.filled_by(@end.units / @gap.units + 1, i => @gap * i)
}

pub data Corner { x: F64, y: F64 }

fn Axis.corner(self, blend: Percent, height: Int) -> Corner {
  Corner { x: @x(blend), y: F64(100 - height) }
}

// The panel's share, which stays level from one blend to the next, and ends at the strongest.
pub fn Axis.line(self, steps: [Step]) -> List<Corner> {
  var height = 0, corners: List<Corner> = [@corner(0, 0)]
  for step in steps {
    corners.push(@corner(step.blend, height))
    height = step.share.percent()
    corners.push(@corner(step.blend, height))
  }

  corners
}

// The outline of the likely range, along its top and then back along its bottom. Where two
// stretches meet, what they have in common is that tasted blend's own range.
pub fn Axis.band(self, steps: [Step]) -> List<Corner> {
  var top = List<Corner>(), bottom = List<Corner>(), weaker: Percent = 0
  for step in steps {
    for end in [weaker, step.blend] {
      top.push(@corner(end, step.range_below.high))
      bottom.push(@corner(end, step.range_below.low))
    }

    weaker = step.blend
  }

  top + bottom.reversed()
}

pub fn points(corners: [Corner]) -> Text {
  corners.map(corner => "{corner.x.to_fixed(1)},{corner.y.to_fixed(0)}").join(" ")
}

expect Axis.reaching(50).end == 50 and Axis.reaching(50.1).end == 60 and Axis.reaching(0.2).end == 1
expect Axis.reaching(16).ticks() == [0, 5, 10, 15, 20] and Axis.reaching(99).end == 100
