// The button with which a manager records that a fee has been paid.
import widgets/dialog
import ../../src/payments
import ../../src/scores { ScoreView }
import ./identity { Identity }
import ./remark_form { RemarkForm }

pub view RecordPayment(score: ScoreView, address: Text, fee: Text) {
  var is_asking = false

  <button class="primary" on.click={@is_asking = true}>"Record the payment"</button>
  if @is_asking {
    <dialog.Dialog aria-label="Payment" on.close={@is_asking = false}>
      <h2>"Has this engraver been paid {fee}?"</h2>
      <RemarkForm
        topic={score.stage.name}
        label="Remark for the engraver (optional)"
        button="Mark as paid"
        on.send={await Server.payments.record(score.id, value)}
        on.close={@is_asking = false}
      >
        <Identity address={address} name={score.engraver}/>
        <p>"This sends no money. It only records the payment, and can't be undone."</p>
      </RemarkForm>
    </dialog.Dialog>
  }
}
