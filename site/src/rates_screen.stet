// The grading scale with the house's prices, which a manager can change.
import editing { Draft }
import widgets/dialog
import ../../share/grades { Grade }
import ../../share/rates { Currency, Rates }
import ../../src/account
import ../../src/rate_card
import ./how_it_works { HowItWorks }
import ./layout { Field, Shell }
import ./notation { GradeMark, Specimen, money }

view RatesScreen() at "/rates" in Shell {
  live rates = await Server.rate_card.current()
  live me = await Server.account.me()
  var is_editing = false

  <title>"Rate card"</title>
  <header>
    <hgroup>
      <h1>"Rate card"</h1>
      <p>"The price of a page in new commissions. A score keeps the prices that it began with."</p>
    </hgroup>
    if @me.is_manager {
      <button on.click={@is_editing = true}>"Change prices"</button>
    }
  </header>
  <ul class="rate-card">
    for grade in Grade.all {
      <li class="card">
        <Specimen grade={grade}/>
        <h2><GradeMark grade={grade}/> {grade.label}</h2>
        <p class="muted">{grade.description}</p>
        <p class="price">{money(@rates.price(grade), @rates.currency)}</p>
      </li>
    }
  </ul>
  <section><h2>"How a fee is settled"</h2><HowItWorks/></section>
  if @is_editing {
    <RatesEditor rates={@rates} on.close={@is_editing = false}/>
  }
}

view RatesEditor(rates: Rates, on.close) {
  var draft = Draft.of(rates)

  <dialog.Dialog aria-label="Change prices" on.close={on.close()}>
    <h2>"Price of a page"</h2>
    <form
      edits={edit @draft}
      key={1}
      on.submit={
        await Server.rate_card.update(form)
        on.close()
      }
    >
      <div class="pairs">
        <label>
          "Currency"
          <select value={edit @draft.currency}>
            for currency in Currency.all { <option value={currency.name}>{currency.code}</option> }
          </select>
        </label>
        <Field label={Grade.open.title()} inputmode="decimal" value={edit @draft.open}/>
        <Field label={Grade.light.title()} inputmode="decimal" value={edit @draft.light}/>
        <Field label={Grade.moderate.title()} inputmode="decimal" value={edit @draft.moderate}/>
        <Field label={Grade.dense.title()} inputmode="decimal" value={edit @draft.dense}/>
        <Field label={Grade.crowded.title()} inputmode="decimal" value={edit @draft.crowded}/>
      </div>
      <footer>
        <button type="button" on.click={on.close()}>"Cancel"</button>
        <button class="primary">"Save prices"</button>
      </footer>
    </form>
  </dialog.Dialog>
}
