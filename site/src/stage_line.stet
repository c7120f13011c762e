// A score's way from commission to payment, drawn as notes that climb a staff.
import ../../share/stages { Stage }
import ../../src/scores { ScoreView }

pub view StageLine(score: ScoreView) {
  live has_full_grading = score.stage is :full_grading or score.is_fully_graded
  live stages = Stage.all.filter(
    stage => stage is not :withdrawn and (stage is not :full_grading or @has_full_grading)
  )

  <ol aria-label="Progress">
    for step, stage in @stages key stage {
      <li
        class.reached={Int(stage) <= Int(score.stage)}
        aria-current={if stage == score.stage { "step" }}
      >
        <svg viewBox="-12 -10 24 42" aria-hidden="true">
          <ellipse rx="4.2" ry="2.9" transform="translate(0 {24 - 3 * step}) rotate(-20)"/>
          <path d="M3.8 {23 - 3 * step}v-18"/>
        </svg>
        {stage.label}
      </li>
    }
  </ol>
}
