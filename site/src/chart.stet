// Charts the share of the panel that would notice each blend. Only the lines are SVG, so that the
// labels and dots keep their size on a phone.
import ../../share/blend { Percent }
import ../../share/noticing { Share }
import ./staircase { Axis, Step, points }

pub view Chart(axis: Axis, steps: List<Step>, children: view()) {
  live tested_to = axis.x(steps.last()?.blend else 0)

  <div class="plot" role="img" aria-label={describe(steps)}>
    for percent in [0, 25, 50, 75, 100] {
      <div class="gridline" style.bottom="{percent}%"><span>"{percent}%"</span></div>
    }
    if @tested_to < 100.0 {
      <div class="untested" style.left="{@tested_to}%"><span>"Not tasted"</span></div>
    }
    <svg viewBox="0 0 100 100" preserveAspectRatio="none">
      <polygon class="band" points={points(axis.band(steps))}/>
      <polyline class="line" points={points(axis.line(steps))}/>
    </svg>
    for i, step in steps key i {
      <span
        class="dot"
        style.left="{axis.x(step.blend)}%"
        style.bottom="{step.share.percent()}%"
      ></span>
    }
    children()
    for i, tick in axis.ticks() key i {
      <span class="tick" style.left="{axis.x(tick)}%">{blend.label(tick)}</span>
    }
  </div>
}

// Marks a blend and its share. It goes inside a Chart.
pub view Cursor(axis: Axis, chosen: Percent, share: Share) {
  <div class="cursor" style.left="{axis.x(chosen)}%">
    <span class="dot" style.bottom="{share.percent()}%"></span>
  </div>
}

pub view Legend() {
  <ul class="legend">
    <li><span class="line-key"></span>"Share of the panel"</li>
    <li><span class="band-key"></span>"Likely range for customers"</li>
  </ul>
}

fn describe(steps: [Step]) -> Text {
  shares = steps.map(step => "{step.share.percent()}% at a {blend.label(step.blend)} blend")
  "Share of the panel that would notice: {shares.join(", ")}"
}
