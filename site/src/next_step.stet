// What's happening to a score, and the way on for whoever's turn it is.
import ../../src/scores { ScoreView }

pub view NextStep(score: ScoreView) {
  <div class="card next-step" class.yours={score.may_grade}>
    match score.stage {
      :grading if score.may_grade => {
        <div>
          <h2>"Grade your pages"</h2>
          <p>
            "Give every page a grade, and then lock them. {score.editor} will grade a few that are drawn at random, without seeing yours."
          </p>
        </div>
        <a class="button primary" href="/scores/{score.id}/desk">"Open the desk"</a>
      }
      :grading => <div>
        <h2>"{score.engraver} is grading the pages"</h2>
        <p>"The sample is drawn when those grades are locked."</p>
      </div>
      else => <div><h2>{score.stage.label}</h2><p>{score.stage.summary}</p></div>
    }
  </div>
}
