// The first screen: what's waiting for someone, the fees, and the scores that they have a part in.
import icons { Icon }
import ../../share/rates { Cents, Currency }
import ../../share/stages { Stage }
import ../../src/account
import ../../src/overview { ScoreRow }
import ../../src/vacancies
import ./layout { Shell }
import ./notation { money }
import ./score_table { ScoreTable }

view OverviewScreen() at "/" in Shell {
  live scores = await Server.overview.scores()
  live vacant_ids = await Server.vacancies.to_fill()
  live me = await Server.account.me()

  <title>"Scores"</title>
  <header>
    <h1>"Scores"</h1>
    if @me.is_manager {
      <a class="button primary" href="/commission"><Icon name={icons.plus}/>"Commission a score"</a>
    }
  </header>
  if @scores.is_empty() {
    <div class="empty">
      <h2>"No scores yet"</h2>
      if @me.is_manager {
        <p>"Check the rate card, invite an engraver, and then commission the first."</p>
      } else {
        <p>"When a manager gives you a score to engrave or to check, it appears here."</p>
      }
    </div>
  } else {
    <Errands scores={@scores} vacant_ids={Set.of(@vacant_ids)}/>
    // The fees aren't an editor's to earn or to pay.
    if @me.role is not :editor { <Totals scores={@scores}/> }
    <ScoreTable scores={@scores}/>
  }
}

table errand(stage: Stage) -> Str {
  :grading      => "Grade your pages"
  :sampling     => "Grade the sample"
  :held         => "Review the fee"
  :offered      => "Decide on the fee"
  :full_grading => "Grade the other pages"
  else          => "Record the payment"
}

// A held fee can need a review and an editor at once, so a score may have two cards.
view Errands(scores: List<ScoreRow>, vacant_ids: Set<Text>) {
  live waiting = scores.filter(score => score.is_my_turn or vacant_ids.has(score.id)).reversed()

  if @waiting.is_empty() { return }
  <ul class="errands" aria-label="Waiting for you">
    for score in @waiting {
      if score.is_my_turn { <Errand score={score} words={errand(score.stage)}/> }
      if vacant_ids.has(score.id) { <Errand score={score} words="Choose a new editor"/> }
    }
  </ul>
}

view Errand(score: ScoreRow, words: Str) {
  <li>
    <a class="card" href="/scores/{score.id}">
      <small>"Your turn"</small>
      <strong>{words}</strong>
      <span>{score.title}</span>
    </a>
  </li>
}

view Totals(scores: List<ScoreRow>) {
  live has_estimates = scores.any(score => score.estimate is not none)

  <div class="totals">
    <dl class="stats">
      if @has_estimates {
        <div class="in-progress">
          <dt>"In progress"</dt>
          <dd class="muted">"about {in_words(estimated(scores))}"</dd>
        </div>
      }
      if scores.any(score => score.stage is :held) {
        <div><dt>"Held for review"</dt><dd>{total(scores, :held)}</dd></div>
      }
      <div><dt>"On offer"</dt><dd>{total(scores, :offered)}</dd></div>
      <div><dt>"Settled, to be paid"</dt><dd>{total(scores, :settled)}</dd></div>
      <div><dt>"Paid"</dt><dd>{total(scores, :paid)}</dd></div>
    </dl>
    if @has_estimates {
      <p class="muted">
        "Estimates price each page at the best grade that you can see: the editor's, else the engraver's, else C."
      </p>
    }
  </div>
}

data Sum { cents: Cents, currency: Currency }

// Amounts in different currencies aren't added together.
fn by_currency(scores: [ScoreRow], amount: fn(ScoreRow) -> Cents?) -> List<Sum> {
  Currency.all.map(currency => Sum {
    cents: scores.filter(score => score.currency == currency).sum(score => amount(score) else 0),
    currency,
  })
}

fn estimated(scores: [ScoreRow]) -> List<Sum> {
  claim result.map(sum => sum.currency) == Currency.all
  claim every sum in result {
    sum.cents
      == scores.sum(score => if score.currency == sum.currency { score.estimate else 0 } else { 0 })
  }

  by_currency(scores, score => score.estimate)
}

fn total(scores: [ScoreRow], stage: Stage) -> Text {
  in_words(by_currency(scores, score => if score.stage == stage { score.fee } else { none }))
}

fn in_words(sums: [Sum]) -> Text {
  parts = sums.filter(sum => sum.cents > 0).map(sum => money(sum.cents, sum.currency))
  if parts.is_empty() { "—" } else { parts.join(" + ") }
}
