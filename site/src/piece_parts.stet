// How a piece is shown wherever it's mentioned.
import icons { Icon }
import ../../share/stage { Stage }

pub view StageBadge(stage: Stage) {
  <span class="badge {stage.tone}">
    if stage is :pinned { <Icon name={icons.pin}/> }
    {stage.label}
  </span>
}
