// Small views that several screens draw.
import ../../share/plan { Stage }

pub view StageBadge(stage: Stage) {
  <span class="badge" class.success={stage is :open} class.warning={stage is :preparing}>
    {stage.label}
  </span>
}
