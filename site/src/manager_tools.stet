// The buttons with which a manager alters a commission.
import widgets/dialog
import ../../src/commissions
import ../../src/scores { ScoreView }

pub view ManagerTools(score: ScoreView) {
  fn withdraw() {
    detail =
      "{score.engraver} won't be able to hand it in, and no fee will be due. This can't be undone."
    if await dialog.confirm(
      "Withdraw {score.title}?",
      detail: detail,
      accept: "Withdraw it",
      is_destructive: true,
    ) {
      await Server.commissions.withdraw(score.id)
    }
  }

  <div class="row">
    if score.deeds.has(:withdraw) {
      <button class="ghost" on.click={await withdraw()}>"Withdraw"</button>
    }
  </div>
}
