// A manager's review of a held fee.
import ../../src/reviews
import ../../src/scores { Scaling, ScoreView }
import ./notation { money }
import ./outcomes { Outcomes }
import ./remark_dialog { RemarkDialog }
import ./undrawn { undrawn_in_words }

type OpenDialog = release | order_full

pub view FeeReview(score: ScoreView, scaling: Scaling) {
  var open: OpenDialog? = none

  <div class="row">
    <button on.click={@open = :order_full}>"Order a full grading"</button>
    <button class="primary" on.click={@open = :release}>"Release the fee"</button>
  </div>
  if @open is some(:release) {
    <ReleaseDialog score={score} scaling={scaling} on.close={@open = none}/>
  }
  if @open is some(:order_full) {
    <OrderDialog score={score} scaling={scaling} on.close={@open = none}/>
  }
}

view ReleaseDialog(score: ScoreView, scaling: Scaling, on.close) {
  <RemarkDialog
    topic={:release}
    heading="Offer {score.engraver} {money(scaling.fee, score.rates.currency)}?"
    button="Release it"
    on.send={await Server.reviews.release(score.id, value)}
    on.close={on.close()}
  >
    <p>"The fee can't be held again, and the house can no longer order a full grading."</p>
  </RemarkDialog>
}

view OrderDialog(score: ScoreView, scaling: Scaling, on.close) {
  <RemarkDialog
    topic={:order}
    heading="Have every page graded?"
    button="Order it"
    on.send={await Server.reviews.order_full(score.id, value)}
    on.close={on.close()}
  >
    <p>
      "The editor will grade the other {undrawn_in_words(score)}. The fee will be the exact sum of the editor's prices, "
      <strong>
        "whether that's more or less than {money(scaling.fee, score.rates.currency)}."
      </strong>
    </p>
    <Outcomes score={score} scaling={scaling}/>
  </RemarkDialog>
}
