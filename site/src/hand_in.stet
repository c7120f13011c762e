// Handing in the grades on the desk, after which they can't be changed.
import calls
import icons { Icon }
import router
import uploads
import widgets/dialog
import ../../share/stages { Stage }
import ../../src/desk { Desk }
import ../../src/pictures
import ../../src/sampling
import ../../src/score { Remark }
import ../../src/settling
import ./known_marks
import ./notation { money }
import ./remark_form { RemarkForm }

pub table Round | heading: Str            | button: Str               | confirm: Str    | warning: Str {
  own           | "Grade your pages"      | "Lock my grades"          | "Lock and draw" | "The sample is drawn at once, and nothing can be changed."
  sample        | "Grade the sample"      | "Finish the sample"       | "Hand in"       | "Your grades become final, and set the scaled fee."
  full          | "Grade the other pages" | "Finish the full grading" | "Hand in"       | "With the sample, that settles the fee."
}

pub table round_at(stage: Stage) -> Round {
  :grading  => :own
  :sampling => :sample
  else      => :full
}

pub view HandIn(desk: Desk) {
  live round = round_at(desk.stage)
  live decision = calls.deciding_on(known_marks.to_hand_in(desk))
  live given = desk.marks.filter_map(mark => mark.grade)
  live is_ready = @given.size == desk.marks.size
    and Server.desk.set_grade.pending.is_empty()
    and Server.pictures.remove.pending.is_empty()
    and not uploads.is_sending(group: desk.id)
  live worth = money(@given.sum(grade => desk.rates.price(grade)), desk.rates.currency)
  live unpictured = desk.marks.count(mark => mark.picture is none)
  var is_asking = false
  var times_asked_to_look = 0

  task look {
    restart on @times_asked_to_look

    known_marks.look_at(desk)
  }

  fn send(remark: Remark) {
    match @round {
      :own => await Server.sampling.lock(desk.id, @decision.seen)
      :sample => await Server.sampling.finish(desk.id, @decision.seen, remark)
      :full => await Server.settling.finish_full(desk.id, @decision.seen, remark)
    }
  }

  fn hand_in(remark: Remark = "") {
    await send(remark) catch e {
      if e.code == "changed_elsewhere" { @times_asked_to_look += 1 }
      fail e
    }

    router.push("/scores/{desk.id}")
  }

  <button class="primary" disabled={not @is_ready} on.click={@is_asking = true}>
    <Icon name={icons.lock}/>
    {@round.button}
  </button>
  if @is_asking {
    <dialog.Dialog aria-label="Hand in your grades" on.close={@is_asking = false}>
      <h2>"{@round.button}?"</h2>
      summary = "You value {these_pages(desk.marks.size)} at {@worth}. {@round.warning}"
      if @round is :own {
        <form on.submit={await hand_in()}>
          <p>{summary}</p>
          if @unpictured > 0 {
            <p class="muted">
              "The editor will need your proofs for {@unpictured.with_noun("page", "pages")} with no picture."
            </p>
          }
          <footer>
            <button type="button" on.click={@is_asking = false}>"Not yet"</button>
            <button class="primary">{@round.confirm}</button>
          </footer>
        </form>
      } else {
        <RemarkForm
          topic={desk.stage.name}
          label="Remark for the engraver (optional)"
          button={@round.confirm}
          on.send={await hand_in(value)}
          on.close={@is_asking = false}
        >
          <p>{summary}</p>
        </RemarkForm>
      }
    </dialog.Dialog>
  }
}

fn these_pages(count: Int) -> Text {
  if count == 1 { "this page" } else { "these {count} pages" }
}
