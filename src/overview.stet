// The list of scores that someone starts from.
import fields
import server/backend { User }
import ../share/rates { Cents, Currency }
import ../share/stages { Stage }
import ./access { Caller }
import ./account { name_of }
import ./estimates
import ./figures { is_its_estimate, is_its_fee }
import ./score { Score }
import ./sheets
import ./state { State }

// A score has a fee or an estimate, and never both. `amount` is whichever it has, to sort by.
pub data ScoreRow {
  key id: Text,
  title: Text,
  composer: Text,
  page_count: Int,
  engraver: Text,
  editor: Text,
  stage: Stage,
  fee: Cents?,
  estimate: Cents?,
  amount: Cents?,
  currency: Currency,
  is_my_turn: Bool,
}

pub ScoreRow is fields.Fields

export query scores(user: User, db: State) -> List<ScoreRow> {
  claim succeeds and every listed in result {
    db.scores.row(listed.id) is some(saved)
      and is_its_fee(listed.fee, saved)
      and listed.currency == saved.terms.rates.currency
  }

  claim succeeds and every listed in result {
    own = sheets.own(db, Caller(user), listed.id)
    db.scores.row(listed.id) is some(saved)
      and is_its_estimate(listed.estimate, saved, Caller(user), own)
  }

  // An estimate never stands in for a fee, or beside one.
  claim succeeds and every listed in result {
    (listed.estimate is none) == (listed.fee is not none or listed.stage is :withdrawn)
      and listed.amount == (listed.fee else listed.estimate)
  }

  caller = Caller(user)
  access.scores(db, caller).map(((id, score)) => row(db, caller, id, score))
}

fn row(db: State, caller: Caller, id: Str, score: Score) -> ScoreRow {
  (fee, estimate) = (score.fee(), estimates.estimate(db, caller, id, score))
  ScoreRow {
    id,
    title: score.details.title,
    composer: score.details.composer,
    page_count: score.details.page_count,
    engraver: name_of(db, score.engraver_id),
    editor: name_of(db, score.editor_id),
    stage: score.stage(),
    fee,
    estimate,
    amount: fee else estimate,
    currency: score.terms.rates.currency,
    is_my_turn: caller.is_awaited(score),
  }
}
