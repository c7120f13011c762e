// The engraver's choice between the scaled fee and a full grading. A held fee leaves only the
// second.
import widgets/dialog
import ../../src/scores { Scaling, ScoreView }
import ../../src/settling
import ./notation { money }
import ./outcomes { Outcomes }
import ./remark_dialog { RemarkDialog }
import ./undrawn { undrawn_in_words }

pub view FeeChoice(score: ScoreView, scaling: Scaling) {
  live fee = money(scaling.fee, score.rates.currency)
  var is_asking = false

  fn accept() {
    detail = if score.deeds.has(:ask_for_full) {
      "This settles the fee. You won't be able to ask for a full grading afterwards."
    } else {
      "This settles the fee."
    }

    if await dialog.confirm(
      "Accept {@fee}?",
      detail: detail,
      accept: "Accept",
      decline: "Not yet",
    ) {
      await Server.settling.accept(score.id)
    }
  }

  <div class="row">
    if score.deeds.has(:ask_for_full) {
      <button on.click={@is_asking = true}>"Ask for a full grading"</button>
    }
    if score.deeds.has(:accept) {
      <button class="primary" on.click={await accept()}>"Accept {@fee}"</button>
    }
  </div>
  if @is_asking {
    <FullGradingRequest score={score} scaling={scaling} on.close={@is_asking = false}/>
  }
}

// The choice can't be taken back, so this spells out what could come of it.
view FullGradingRequest(score: ScoreView, scaling: Scaling, on.close) {
  <RemarkDialog
    topic={:request}
    heading="Have every page graded?"
    button="Give up the {if score.stage is :held { "held fee" } else { "offer" }} and ask"
    on.send={await Server.settling.ask_for_full(score.id, value)}
    on.close={on.close()}
  >
    <p>
      "{score.editor} will grade the other {undrawn_in_words(score)}. You'll be paid the exact sum of the editor's prices, "
      <strong>"even if that's less than {money(scaling.fee, score.rates.currency)}."</strong>
    </p>
    <Outcomes score={score} scaling={scaling} is_for_engraver={true}/>
  </RemarkDialog>
}
