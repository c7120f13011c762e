// All that a score's own screen shows.
import server/backend { User }
import ../share/grades { Grade }
import ../share/rates { Cents, Rates }
import ../share/stages { Deed, Stage }
import ./access { Caller }
import ./account { name_of }
import ./fees { Gap }
import ./figures { is_its_working, shows_the_draw, shows_the_gap, shows_truly }
import ./pictures
import ./score { Offer, Recount, Score }
import ./sheets { Sheet }
import ./state { State }

// A grade is none if it hasn't been given, or if the user may not see it yet. No page is marked as
// drawn while the draw is hidden from them.
pub data PageView {
  key number: Int,
  is_drawn: Bool,
  by_engraver: Grade?,
  by_editor: Grade? = none,
  picture: Text? = none,
}

// How the scaled fee was worked out.
pub data Scaling { claimed: Cents, editors_sample: Cents, engravers_sample: Cents, fee: Cents }

pub data HistoryLine { who: Text, deed: Deed, at: Moment, remark: Text, recount: Recount? }

// `deeds` are those that the user may do now. Only a score with a tolerance has a `gap`.
pub data ScoreView {
  id: Text,
  title: Text,
  composer: Text,
  page_count: Int,
  sample_size: Int,
  tolerance: Int?,
  rates: Rates,
  engraver: Text,
  editor: Text,
  stage: Stage,
  pages: List<PageView>,
  is_draw_hidden: Bool,
  scaling: Scaling?,
  gap: Gap?,
  was_held: Bool,
  was_released: Bool,
  was_full_grading_ordered: Bool,
  fee: Cents?,
  is_fully_graded: Bool,
  history: List<HistoryLine>,
  deeds: List<Deed>,
  may_grade: Bool,
}

export query one(user: User, db: State, id: Text) -> ScoreView {
  claim if succeeds {
    db.scores.row(id) is some(saved)
      and shows_truly(result, saved)
      and shows_the_gap(result, saved)
      and shows_the_draw(result, saved, user.id)
  }

  caller = Caller(user)
  score = access.score(db, caller, id)
  ScoreView {
    id,
    title: score.details.title,
    composer: score.details.composer,
    page_count: score.details.page_count,
    sample_size: score.sample_size(),
    tolerance: score.terms.tolerance,
    rates: score.terms.rates,
    engraver: name_of(db, score.engraver_id),
    editor: name_of(db, score.editor_id),
    stage: score.stage(),
    pages: pages(db, caller, id, score)
      .map(page => PageView { ..page, picture: pictures.version(db, id, page.number) }),
    is_draw_hidden: caller.is_kept_from_draw(score),
    scaling: score.offer().map(offer => scaling(score.terms.rates, offer)),
    gap: gap(score),
    was_held: score.offer() is some(offer) and score.calls_for_hold(offer),
    was_released: score.has_had(:release),
    was_full_grading_ordered: score.has_had(:order_full),
    fee: score.fee(),
    is_fully_graded: score.settlement()?.full_grades is not none,
    history: history(db, score),
    deeds: Deed.all.filter(deed => caller.may_do(deed, score)),
    may_grade: caller.may_grade(score),
  }
}

fn pages(db: State, caller: Caller, id: Str, score: Score) -> List<PageView> {
  if score.offer() is some(offer) { return open_pages(offer, score.settlement()?.full_grades) }
  sealed_pages(
    score,
    if caller.plays(:engraver, score) { sheets.own(db, caller, id) } else { Sheet {} },
    caller.is_kept_from_draw(score),
  )
}

fn sealed_pages(score: Score, own_grades: Sheet, is_draw_hidden: Bool) -> List<PageView> {
  score.pages().map(number => PageView {
    number,
    is_drawn: not is_draw_hidden and score.progress is :sampling(sample) and sample.has(number),
    by_engraver: own_grades.grades.get(number),
  })
}

fn open_pages(offer: Offer, full_grades: List<Grade>?) -> List<PageView> {
  List.filled_by(offer.pages.size, i => PageView {
    number: i + 1,
    is_drawn: offer.pages[i].in_sample is not none,
    by_engraver: offer.pages[i].by_engraver,
    by_editor: if full_grades is some(grades) { grades[i] } else { offer.pages[i].in_sample },
  })
}

fn scaling(rates: Rates, offer: Offer) -> Scaling {
  claim is_its_working(result, rates, offer)

  Scaling {
    claimed: fees.claimed_value(rates, offer.pages),
    editors_sample: fees.editors_sample_value(rates, offer.pages),
    engravers_sample: fees.engravers_sample_value(rates, offer.pages),
    fee: offer.fee,
  }
}

fn gap(score: Score) -> Gap? {
  if score.terms.tolerance is none { return none }
  score.offer().map(offer => fees.gap(score.terms.rates, offer.pages))
}

fn history(db: State, score: Score) -> List<HistoryLine> {
  score.history.map(event => HistoryLine {
    who: name_of(db, event.by),
    deed: event.deed,
    at: event.at,
    remark: event.remark,
    recount: event.recount,
  })
}
