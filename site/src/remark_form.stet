// The form for a step that takes a few words for the score's history.
import drafts
import editing { Draft }
import ../../src/score { Remark }

// The remark stays on the device until it's sent, since people close the dialog to look at a page.
// Each screen and topic has one of its own.
pub view RemarkForm(
  topic: Str,
  label: Str,
  button: Str,
  children: view(),
  on.send: Remark,
  on.close,
) {
  var draft = Draft<Remark>.blank()

  <form
    edits={edit @draft}
    key={topic}
    on.submit={
      await on.send(form)
      form.reset()
    }
  >
    children()
    <div>
      <label>{label} <textarea value={edit @draft}></textarea></label>
    </div>
    <drafts.Autosave name="remark {topic}"/>
    <footer>
      <button type="button" on.click={on.close()}>"Not yet"</button>
      <button class="primary">{button}</button>
    </footer>
  </form>
}
