// Handing in the grades on the desk, after which they can't be changed.
import calls
import icons { Icon }
import router
import widgets/dialog
import ../../src/desk { Desk }
import ../../src/sampling
import ./notation { money }

pub view HandIn(desk: Desk) {
  live decision = calls.deciding_on(desk.marks)
  live given = desk.marks.filter_map(mark => mark.grade)
  live is_ready = @given.size == desk.marks.size and Server.desk.set_grade.pending.is_empty()
  live worth = money(@given.sum(grade => desk.rates.price(grade)), desk.rates.currency)
  var is_asking = false

  fn hand_in() {
    await Server.sampling.lock(desk.id, @decision.seen)
    router.push("/scores/{desk.id}")
  }

  <button class="primary" disabled={not @is_ready} on.click={@is_asking = true}>
    <Icon name={icons.lock}/>
    "Lock my grades"
  </button>
  if @is_asking {
    <dialog.Dialog aria-label="Lock my grades" on.close={@is_asking = false}>
      <h2>"Lock your grades?"</h2>
      <form on.submit={await hand_in()}>
        <p>
          "You value {these_pages(desk.marks.size)} at {@worth}. The sample is drawn as soon as you lock, and nothing can be changed after that."
        </p>
        <footer>
          <button type="button" on.click={@is_asking = false}>"Not yet"</button>
          <button class="primary">"Lock and draw"</button>
        </footer>
      </form>
    </dialog.Dialog>
  }
}

fn these_pages(count: Int) -> Text {
  if count == 1 { "this page" } else { "these {count} pages" }
}
