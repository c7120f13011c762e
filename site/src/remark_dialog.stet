// The dialog for a step that takes a few words for the score's history.
import drafts
import editing { Draft }
import widgets/dialog
import ../../src/score { Remark }

// What a remark goes with. People's devices keep unsent ones under `draft_name`, so that can't be
// changed. A request has the same one whether the fee is held or on offer, and so outlasts a
// release.
pub table Topic | draft_name: Str | title: Str               | field: Str {
  sample        | "sampling"      | "Hand in your grades"    | "Remark for the engraver (optional)"
  release       | "release"       | "Release"                | "Remark for the engraver (optional)"
  order         | "order"         | "Order a full grading"   | "Reason, for everyone on the score"
  request       | "offered"       | "Ask for a full grading" | "Remark for the editor (optional)"
  full_grading  | "full_grading"  | "Hand in your grades"    | "Remark for the engraver (optional)"
  payment       | "settled"       | "Payment"                | "Remark for the engraver (optional)"
}

// The remark stays on the device until it's sent, since people close the dialog to look at a page.
// Each screen and topic has one of its own.
pub view RemarkDialog(
  topic: Topic,
  heading: Str,
  button: Str,
  children: view(),
  on.send: Remark,
  on.close,
) {
  var draft = Draft<Remark>.blank()

  <dialog.Dialog aria-label={topic.title} on.close={on.close()}>
    <h2>{heading}</h2>
    <form
      edits={edit @draft}
      key={topic.draft_name}
      on.submit={
        await on.send(form)
        form.reset()
      }
    >
      children()
      <div>
        <label>{topic.field} <textarea value={edit @draft}></textarea></label>
      </div>
      <drafts.Autosave name="remark {topic.draft_name}"/>
      <footer>
        <button type="button" on.click={on.close()}>"Not yet"</button>
        <button class="primary">{button}</button>
      </footer>
    </form>
  </dialog.Dialog>
}
