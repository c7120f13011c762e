// The form with which a manager commissions a score.
import calls
import router
import ../../src/commissions
import ../../src/rate_card
import ./layout { Field, Shell }
import ./notation { PriceList }
import ./person_picker { PersonPicker }

view CommissionScreen() at "/commission" in Shell {
  live roster = await Server.commissions.roster()
  live rates = await Server.rate_card.current()
  live decision = calls.deciding_on(@rates)

  <title>"Commission a score"</title>
  <h1>"Commission a score"</h1>
  <div class="with-aside">
    <form
      class="card"
      on.submit={
        id = await Server.commissions.add(@decision.seen, form)
        router.push("/scores/{id}")
      }
    >
      <Field label="Title" name="title" required autofocus autocomplete="off"/>
      <Field label="Composer" name="composer" autocomplete="off"/>
      <div class="pairs">
        <Field label="Pages" name="page_count" inputmode="numeric" required/>
        <Field
          label="Pages to draw for checking"
          name="sample_size"
          inputmode="numeric"
          value="5"
          required
        />
      </div>
      <Field label="Tolerance in percent (optional)" name="tolerance" inputmode="numeric"/>
      <PersonPicker label="Engraver" name="engraver_id" people={@roster.engravers}/>
      <PersonPicker label="Editor" name="editor_id" people={@roster.editors}/>
      if @roster.engravers.is_empty() {
        <p class="alert">
          <span>"The house has no engravers yet. " <a href="/people">"Invite one."</a></span>
        </p>
      }
      <footer>
        <button type="button" on.click={router.push("/")}>"Cancel"</button>
        <button class="primary">"Commission"</button>
      </footer>
    </form>
    <aside class="stack">
      <h2>"Price of a page"</h2>
      <PriceList rates={@rates}/>
      <p class="muted">"The score keeps these prices, even if the rate card changes later."</p>
      <h2>"Tolerance"</h2>
      <p class="muted">
        "With one, a fee is held for a manager to review if the two graders are further apart than that on the sample. It can't be changed later."
      </p>
    </aside>
  </div>
}
