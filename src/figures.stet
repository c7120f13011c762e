// What a reply has to say about a score's fee, estimate, grades and draw, given what's saved. The
// queries are proved against these, which share none of their helpers.
import ../share/grades { Grade }
import ../share/rates { Rates }
import ./access { Caller }
import ./fees { is_the_gap }
import ./roles { Role }
import ./score { Offer, Score }
import ./scores { Scaling, ScoreView }
import ./sheets { Sheet }

pub spec fn is_its_fee(fee: Int?, score: Score) -> Bool {
  match score.progress {
    :held(offer) | :offered(offer) => fee == offer.fee
    :settled(settlement) | :paid(settlement) => fee == settlement.fee
    else => fee is none
  }
}

// `own` is the reader's sheet for this score.
pub spec fn is_its_estimate(estimate: Int?, score: Score, reader: Caller, own: Sheet) -> Bool {
  if score.progress is not :grading | :sampling(_) | :full_grading(_) { return estimate is none }
  estimate == range_list(0, score.details.page_count)
    .sum(i => score.terms.rates.price(best_grade(i + 1, score, reader, own)))
}

spec fn best_grade(page: Int, score: Score, reader: Caller, own: Sheet) -> Grade {
  handed_in = if score.progress is :full_grading(offer) { offer.pages.get(page - 1) } else { none }
  checks = reader.id == score.editor_id and reader.rank >= Role.editor.rank()
  engraves = reader.id == score.engraver_id
  by_editor = handed_in?.in_sample else if checks { own.grades.get(page) } else { none }
  by_engraver = handed_in?.by_engraver else if engraves { own.grades.get(page) } else { none }
  by_editor else by_engraver else :moderate
}

pub spec fn shows_truly(reply: ScoreView, score: Score) -> Bool {
  reply.rates == score.terms.rates and is_its_fee(reply.fee, score) and match score.progress {
    :held(offer) | :offered(offer) | :full_grading(offer) =>
      shows_working(reply, score.terms.rates, offer) and shows_grades(reply, offer, none)
    :settled(settlement) | :paid(settlement) => shows_working(
      reply, score.terms.rates, settlement.offer,
    ) and shows_grades(reply, settlement.offer, settlement.full_grades)
    else => reply.scaling is none and not reply.is_fully_graded
  }
}

pub spec fn shows_the_gap(reply: ScoreView, score: Score) -> Bool {
  if reply.tolerance != score.terms.tolerance { return false }
  pages = match score.progress {
    :held(offer) | :offered(offer) | :full_grading(offer) => offer.pages
    :settled(settlement) | :paid(settlement) => settlement.offer.pages
    else => return reply.gap is none
  }

  gap = reply.gap else return score.terms.tolerance is none
  score.terms.tolerance is not none and is_the_gap(gap, score.terms.rates, pages)
}

// During the sample, everyone but the engraver is shown the pages that were really drawn.
pub spec fn shows_the_draw(reply: ScoreView, score: Score, user_id: Str) -> Bool {
  :sampling(sample) = score.progress else return not reply.is_draw_hidden
  reply.is_draw_hidden == (user_id == score.engraver_id)
    and reply.pages.size == score.details.page_count
    and every i in 0..reply.pages.size {
      reply.pages[i].number == i + 1
        and reply.pages[i].is_drawn == (not reply.is_draw_hidden and sample.has(i + 1))
    }
}

spec fn shows_working(reply: ScoreView, rates: Rates, offer: Offer) -> Bool {
  reply.scaling is some(working) and is_its_working(working, rates, offer)
}

pub spec fn is_its_working(working: Scaling, rates: Rates, offer: Offer) -> Bool {
  drawn = offer.pages.filter(page => page.in_sample is not none)
  working.claimed == offer.pages.sum(page => rates.price(page.by_engraver))
    and working.engravers_sample == drawn.sum(page => rates.price(page.by_engraver))
    and working.editors_sample
      == drawn.sum(page => rates.price(page.in_sample else page.by_engraver))
    and working.fee == offer.fee
}

spec fn shows_grades(reply: ScoreView, offer: Offer, full_grades: List<Grade>?) -> Bool {
  reply.is_fully_graded == (full_grades is not none)
    and reply.pages.size == offer.pages.size
    and every i in 0..offer.pages.size {
      reply.pages[i].number == i + 1
        and reply.pages[i].is_drawn == (offer.pages[i].in_sample is not none)
        and reply.pages[i].by_engraver == offer.pages[i].by_engraver
        and reply.pages[i].by_editor
          == if full_grades is some(grades) { grades.get(i) } else { offer.pages[i].in_sample }
    }
}
