// All that a score's own screen shows.
import server/backend { User }
import ../share/rates { Rates }
import ../share/stages { Deed, Stage }
import ./access { Caller }
import ./account { name_of }
import ./score { Score }
import ./state { State }

pub data HistoryLine { who: Text, deed: Deed, at: Moment }

// `deeds` are those that the user may do now.
pub data ScoreView {
  id: Text,
  title: Text,
  composer: Text,
  page_count: Int,
  sample_size: Int,
  rates: Rates,
  engraver: Text,
  editor: Text,
  stage: Stage,
  history: List<HistoryLine>,
  deeds: List<Deed>,
  may_grade: Bool,
}

export query one(user: User, db: State, id: Text) -> ScoreView {
  caller = Caller(user)
  score = access.score(db, caller, id)
  ScoreView {
    id,
    title: score.details.title,
    composer: score.details.composer,
    page_count: score.details.page_count,
    sample_size: score.sample_size(),
    rates: score.terms.rates,
    engraver: name_of(db, score.engraver_id),
    editor: name_of(db, score.editor_id),
    stage: score.stage(),
    history: history(db, score),
    deeds: Deed.all.filter(deed => caller.may_do(deed, score)),
    may_grade: caller.may_grade(score),
  }
}

fn history(db: State, score: Score) -> List<HistoryLine> {
  score.history.map(event => HistoryLine {
    who: name_of(db, event.by),
    deed: event.deed,
    at: event.at,
  })
}
