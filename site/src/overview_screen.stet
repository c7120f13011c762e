// The first screen: what's waiting for someone, the fees, and the scores that they have a part in.
import icons { Icon }
import ../../share/rates { Currency }
import ../../share/stages { Stage }
import ../../src/account
import ../../src/overview { ScoreRow }
import ../../src/vacancies
import ./layout { Shell }
import ./notation { money }
import ./score_table { ScoreTable }

view OverviewScreen() at "/" in Shell {
  live scores = await Server.overview.scores()
  live vacant_ids = await Server.vacancies.to_fill()
  live me = await Server.account.me()

  <title>"Scores"</title>
  <header>
    <h1>"Scores"</h1>
    if @me.is_manager {
      <a class="button primary" href="/commission"><Icon name={icons.plus}/>"Commission a score"</a>
    }
  </header>
  if @scores.is_empty() {
    <div class="empty">
      <h2>"No scores yet"</h2>
      if @me.is_manager {
        <p>"Check the rate card, invite an engraver, and then commission the first."</p>
      } else {
        <p>"When a manager gives you a score to engrave or to check, it appears here."</p>
      }
    </div>
  } else {
    <Errands scores={@scores} vacant_ids={Set.of(@vacant_ids)}/>
    // The fees aren't an editor's to earn or to pay.
    if @me.role is not :editor { <Totals scores={@scores}/> }
    <ScoreTable scores={@scores}/>
  }
}

table errand(stage: Stage) -> Str {
  :grading      => "Grade your pages"
  :sampling     => "Grade the sample"
  :held         => "Review the fee"
  :offered      => "Decide on the fee"
  :full_grading => "Grade the other pages"
  else          => "Record the payment"
}

// A held fee can need a review and an editor at once, so a score may have two cards.
view Errands(scores: List<ScoreRow>, vacant_ids: Set<Text>) {
  live waiting = scores.filter(score => score.is_my_turn or vacant_ids.has(score.id)).reversed()

  if @waiting.is_empty() { return }
  <ul class="errands" aria-label="Waiting for you">
    for score in @waiting {
      if score.is_my_turn { <Errand score={score} words={errand(score.stage)}/> }
      if vacant_ids.has(score.id) { <Errand score={score} words="Choose a new editor"/> }
    }
  </ul>
}

view Errand(score: ScoreRow, words: Str) {
  <li>
    <a class="card" href="/scores/{score.id}">
      <small>"Your turn"</small>
      <strong>{words}</strong>
      <span>{score.title}</span>
    </a>
  </li>
}

view Totals(scores: List<ScoreRow>) {
  <dl class="stats">
    if scores.any(score => score.stage is :held) {
      <div><dt>"Held for review"</dt><dd>{total(scores, :held)}</dd></div>
    }
    <div><dt>"On offer"</dt><dd>{total(scores, :offered)}</dd></div>
    <div><dt>"Settled, to be paid"</dt><dd>{total(scores, :settled)}</dd></div>
    <div><dt>"Paid"</dt><dd>{total(scores, :paid)}</dd></div>
  </dl>
}

// Fees in different currencies aren't added together.
fn total(scores: [ScoreRow], stage: Stage) -> Text {
  sums = Currency.all.filter_map(currency => {
    sum = scores
      .filter(score => score.stage == stage and score.currency == currency)
      .sum(score => score.fee else 0)
    if sum > 0 { money(sum, currency) } else { none }
  })

  if sums.is_empty() { "—" } else { sums.join(" + ") }
}
