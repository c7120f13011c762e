// The button with which a manager records that a fee has been paid.
import ../../src/payments
import ../../src/scores { ScoreView }
import ./identity { Identity }
import ./remark_dialog { RemarkDialog }

pub view RecordPayment(score: ScoreView, address: Text, fee: Text) {
  var is_asking = false

  <button class="primary" on.click={@is_asking = true}>"Record the payment"</button>
  if @is_asking {
    <RemarkDialog
      topic={:payment}
      heading="Has this engraver been paid {fee}?"
      button="Mark as paid"
      on.send={await Server.payments.record(score.id, value)}
      on.close={@is_asking = false}
    >
      <Identity address={address} name={score.engraver}/>
      <p>"This sends no money. It only records the payment, and can't be undone."</p>
    </RemarkDialog>
  }
}
