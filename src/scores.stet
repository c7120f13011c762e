// All that a score's own screen shows.
import server/backend { User }
import ../share/grades { Grade }
import ../share/rates { Rates }
import ../share/stages { Deed, Stage }
import ./access { Caller }
import ./account { name_of }
import ./score { Score }
import ./sheets { Sheet }
import ./state { State }

// A grade is none if it hasn't been given, or if the user may not see it yet.
pub data PageView { key number: Int, is_drawn: Bool, by_engraver: Grade? }

pub data HistoryLine { who: Text, deed: Deed, at: Moment }

// `deeds` are those that the user may do now.
pub data ScoreView {
  id: Text,
  title: Text,
  composer: Text,
  page_count: Int,
  sample_size: Int,
  rates: Rates,
  engraver: Text,
  editor: Text,
  stage: Stage,
  pages: List<PageView>,
  history: List<HistoryLine>,
  deeds: List<Deed>,
  may_grade: Bool,
}

export query one(user: User, db: State, id: Text) -> ScoreView {
  caller = Caller(user)
  score = access.score(db, caller, id)
  own_grades = if caller.plays(:engraver, score) { sheets.own(db, caller, id) } else { Sheet {} }
  ScoreView {
    id,
    title: score.details.title,
    composer: score.details.composer,
    page_count: score.details.page_count,
    sample_size: score.sample_size(),
    rates: score.terms.rates,
    engraver: name_of(db, score.engraver_id),
    editor: name_of(db, score.editor_id),
    stage: score.stage(),
    pages: sealed_pages(score, own_grades),
    history: history(db, score),
    deeds: Deed.all.filter(deed => caller.may_do(deed, score)),
    may_grade: caller.may_grade(score),
  }
}

fn sealed_pages(score: Score, own_grades: Sheet) -> List<PageView> {
  score.pages().map(number => PageView {
    number,
    is_drawn: score.progress is :sampling(sample) and sample.has(number),
    by_engraver: own_grades.grades.get(number),
  })
}

fn history(db: State, score: Score) -> List<HistoryLine> {
  score.history.map(event => HistoryLine {
    who: name_of(db, event.by),
    deed: event.deed,
    at: event.at,
  })
}
