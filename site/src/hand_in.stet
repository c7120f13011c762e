// Handing in the grades on the desk, after which they can't be changed.
import icons { Icon }
import router
import widgets/dialog
import ../../share/stages { Stage }
import ../../src/desk { Desk }
import ../../src/score { Remark }
import ./desk_changes { handing_in }
import ./notation { money }
import ./remark_dialog { RemarkDialog }

pub table Round | heading: Str            | button: Str               | confirm: Str    | warning: Str {
  own           | "Grade your pages"      | "Lock my grades"          | "Lock and draw" | "The sample is drawn at once, and nothing can be changed."
  sample        | "Grade the sample"      | "Finish the sample"       | "Hand in"       | "Your grades become final, and set the scaled fee."
  full          | "Grade the other pages" | "Finish the full grading" | "Hand in"       | "With the sample, that settles the fee."
}

pub table round_at(stage: Stage) -> Round {
  :grading  => :own
  :sampling => :sample
  else      => :full
}

pub view HandIn(desk: Desk) {
  live round = round_at(desk.stage)
  live handing = handing_in(desk)
  live is_ready = desk.marks.all(mark => mark.grade is not none) and not @handing.is_saving
  var is_asking = false

  fn hand_in(remark: Remark = "") {
    await @handing.hand_in(remark)
    router.push("/scores/{desk.id}")
  }

  <button class="primary" disabled={not @is_ready} on.click={@is_asking = true}>
    <Icon name={icons.lock}/>
    {@round.button}
  </button>
  if not @is_asking { return }
  if @round is :own {
    <LockDialog desk={desk} on.lock={await hand_in()} on.close={@is_asking = false}/>
  } else {
    <RemarkDialog
      topic={if @round is :sample { :sample } else { :full_grading }}
      heading="{@round.button}?"
      button={@round.confirm}
      on.send={await hand_in(value)}
      on.close={@is_asking = false}
    >
      <p>{summary(desk)}</p>
    </RemarkDialog>
  }
}

view LockDialog(desk: Desk, on.lock, on.close) {
  live unpictured = desk.marks.count(mark => mark.picture is none)

  <dialog.Dialog aria-label="Hand in your grades" on.close={on.close()}>
    <h2>"{Round.own.button}?"</h2>
    <form on.submit={await on.lock()}>
      <p>{summary(desk)}</p>
      if @unpictured > 0 {
        <p class="muted">
          "The editor will need your proofs for {@unpictured.with_noun("page", "pages")} with no picture."
        </p>
      }
      <footer>
        <button type="button" on.click={on.close()}>"Not yet"</button>
        <button class="primary">{Round.own.confirm}</button>
      </footer>
    </form>
  </dialog.Dialog>
}

fn summary(desk: Desk) -> Text {
  pages: Text = if desk.marks.size == 1 { "this page" } else { "these {desk.marks.size} pages" }
  worth = desk.marks.filter_map(mark => mark.grade).sum(grade => desk.rates.price(grade))
  "You value {pages} at {money(worth, desk.rates.currency)}. {round_at(desk.stage).warning}"
}
