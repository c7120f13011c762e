// What's happening to a score, and the way on for whoever's turn it is.
import ../../src/scores { ScoreView }
import ./fee_choice { FeeChoice }

pub view NextStep(score: ScoreView) {
  live drawn = score.sample_size.with_noun("page", "pages")
  live others = (score.page_count - score.sample_size).with_noun("page", "pages")

  match score.stage {
    :grading if score.may_grade => <ToTheDesk title="Grade your pages" id={score.id}>
      "Give every page a grade, and then lock them. {score.editor} will grade {@drawn} drawn at random, without seeing your grades."
    </ToTheDesk>
    :grading => <News title="{score.engraver} is grading the pages">
      "The sample is drawn when those grades are locked."
    </News>
    :sampling if score.may_grade => <ToTheDesk title="Grade the sample" id={score.id}>
      "You have {@drawn} to grade. You'll see {score.engraver}'s grades once you've finished."
    </ToTheDesk>
    :sampling => <News title="{score.editor} is grading the sample">
      "The fee is worked out as soon as that's finished."
    </News>
    :offered
      if score.deeds.has(:accept)
        and score.scaling is some(scaling) => <div class="card next-step yours">
          <div>
            <h2>"The choice is yours"</h2>
            <p>
              if score.deeds.has(:ask_for_full) {
                "Accept the scaled fee, or have every page graded."
              } else {
                "Every page was drawn, so this is the exact sum."
              }
            </p>
          </div>
          <FeeChoice score={score} scaling={scaling}/>
        </div>
    :offered => <News title="{score.engraver} is considering the fee">
      "They can accept it, or ask for every page to be graded."
    </News>
    :full_grading if score.may_grade => <ToTheDesk title="Grade the other pages" id={score.id}>
      "{score.engraver} has asked for a full grading. The sample's grades stand, which leaves {@others}."
    </ToTheDesk>
    :full_grading => <News title="{score.editor} is grading the other pages">
      "The fee will be the exact sum of the editor's page prices."
    </News>
    else => <News title={score.stage.label}>{score.stage.summary}</News>
  }
}

view News(title: Str, children: view()) {
  <div class="card next-step"><div><h2>{title}</h2><p>children()</p></div></div>
}

view ToTheDesk(title: Str, id: Str, children: view()) {
  <div class="card next-step yours">
    <div><h2>{title}</h2><p>children()</p></div>
    <a class="button primary" href="/scores/{id}/desk">"Open the desk"</a>
  </div>
}
