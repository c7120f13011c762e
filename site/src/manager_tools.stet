// The buttons with which a manager alters a commission.
import editing { Draft }
import widgets/dialog
import ../../src/commissions
import ../../src/score { Details }
import ../../src/scores { ScoreView }
import ./layout { Field }
import ./person_picker { PersonPicker }

type Tool = details | editor

pub view ManagerTools(score: ScoreView) {
  var open: Tool? = none

  fn withdraw() {
    detail =
      "{score.engraver} won't be able to hand it in, and no fee will be due. This can't be undone."
    if await dialog.confirm(
      "Withdraw {score.title}?",
      detail: detail,
      accept: "Withdraw it",
      is_destructive: true,
    ) {
      await Server.commissions.withdraw(score.id)
    }
  }

  <div class="row">
    if score.deeds.has(:amend) {
      <button class="small" on.click={@open = :details}>"Edit details"</button>
    }
    if score.deeds.has(:change_editor) {
      <button class="small" on.click={@open = :editor}>"Change editor"</button>
    }
    if score.deeds.has(:withdraw) {
      <button class="small" on.click={await withdraw()}>"Withdraw"</button>
    }
  </div>
  if @open is some(:details) { <DetailsDialog score={score} on.close={@open = none}/> }
  if @open is some(:editor) { <EditorDialog score={score} on.close={@open = none}/> }
}

view DetailsDialog(score: ScoreView, on.close) {
  var draft =
    Draft.of(Details { title: score.title, composer: score.composer, page_count: score.page_count })

  <dialog.Dialog aria-label="Details" on.close={on.close()}>
    <h2>"Edit details"</h2>
    <form
      edits={edit @draft}
      key={score.id}
      on.submit={
        await Server.commissions.amend(score.id, form)
        on.close()
      }
    >
      <Field label="Title" value={edit @draft.title} required/>
      <Field label="Composer" value={edit @draft.composer}/>
      <Field label="Pages" inputmode="numeric" value={edit @draft.page_count} required/>
      <footer>
        <button type="button" on.click={on.close()}>"Cancel"</button>
        <button class="primary">"Save"</button>
      </footer>
    </form>
  </dialog.Dialog>
}

pub view EditorDialog(score: ScoreView, on.close) {
  live roster = Server.commissions.roster()

  <dialog.Dialog aria-label="Another editor" on.close={on.close()}>
    <h2>"Change editor"</h2>
    <form
      on.submit={
        // allow(unchecked-edit): the field starts blank, so it can't send back an old choice.
        await Server.commissions.change_editor(score.id, form)
        on.close()
      }
    >
      <p>
        "The sample stays the same, and so do any grades that have been handed in. Unfinished grades aren't passed on."
      </p>
      <PersonPicker label="New editor" name="editor_id" people={@roster?.editors else []}/>
      <footer>
        <button type="button" on.click={on.close()}>"Cancel"</button>
        <button class="primary">"Hand it over"</button>
      </footer>
    </form>
  </dialog.Dialog>
}
