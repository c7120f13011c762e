// A manager's review of a held fee.
import widgets/dialog
import ../../src/reviews
import ../../src/scores { Scaling, ScoreView }
import ./notation { money }
import ./remark_form { RemarkForm }

type Choice = release

pub view FeeReview(score: ScoreView, scaling: Scaling) {
  var open: Choice? = none

  <div class="row">
    <button class="primary" on.click={@open = :release}>"Release the fee"</button>
  </div>
  if @open is some(:release) {
    <ReleaseDialog score={score} scaling={scaling} on.close={@open = none}/>
  }
}

view ReleaseDialog(score: ScoreView, scaling: Scaling, on.close) {
  <dialog.Dialog aria-label="Release" on.close={on.close()}>
    <h2>"Offer {score.engraver} {money(scaling.fee, score.rates.currency)}?"</h2>
    <RemarkForm
      topic="release"
      label="Remark for the engraver (optional)"
      button="Release it"
      on.send={await Server.reviews.release(score.id, value)}
      on.close={on.close()}
    >
      <p>"The fee can't be held again, and the house can no longer order a full grading."</p>
    </RemarkForm>
  </dialog.Dialog>
}
