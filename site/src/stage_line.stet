// A score's way from commission to payment, drawn as notes that climb a staff.
import ../../share/stages { Stage }
import ../../src/scores { ScoreView }

fn is_on_its_way(stage: Stage, score: ScoreView) -> Bool {
  has_full_grading = score.stage is :full_grading or score.is_fully_graded
  match stage {
    :held => score.was_held
    :offered => not score.was_held or score.was_released or score.stage is :held
    :full_grading => has_full_grading
    :withdrawn => false
    else => true
  }
}

pub view StageLine(score: ScoreView) {
  live stages = Stage.all.filter(stage => is_on_its_way(stage, score))

  <ol aria-label="Progress">
    for step, stage in @stages key stage {
      <li
        class.reached={Int(stage) <= Int(score.stage)}
        aria-current={if stage == score.stage { "step" }}
      >
        <svg viewBox="-12 -10 24 42" aria-hidden="true">
          <ellipse rx="4.2" ry="2.9" transform="translate(0 {24 - 3 * step}) rotate(-20)"/>
          <path d="M3.8 {23 - 3 * step}v-18"/>
        </svg>
        {stage.label}
      </li>
    }
  </ol>
}
