// How the saved data may change. `State.rules` gives each of these its name, and has it proved for
// every mutation. They're written apart from access.stet and the mutations, so that one slip can't
// be in both.
import server/private_rows
import server/saved_state { Tx }
import ../share/grades { Grade }
import ../share/rates { Cents, Rates }
import ../share/stages { Deed }
import ./fees
import ./roles { Role }
import ./score { Event, Offer, Score, Terms }
import ./sheets { Sheet }
import ./state { State }

fn is_manager(tx: Tx) -> Bool { tx.role >= Role.manager.rank() }

fn manages(tx: Tx, score: Score) -> Bool { is_manager(tx) and tx.user_id != score.engraver_id }

fn engraves(tx: Tx, score: Score) -> Bool { tx.user_id == score.engraver_id }

// A score goes on naming an editor who has been demoted, until a manager replaces them.
fn checks(tx: Tx, score: Score) -> Bool {
  tx.user_id == score.editor_id and tx.role >= Role.editor.rank()
}

fn sheet_of(db: State, score_id: Str, grader_id: Str) -> Sheet {
  stored = db.sheets.get((score_id, grader_id)) else return Sheet {}
  stored.read(private_rows.read_as(grader_id)) else Sheet {}
}

// Tests each score that a change has edited, given its id, what it was and what it is now.
fn every_edit(before: State, after: State, is_allowed: fn(Str, Score, Score) -> Bool) -> Bool {
  after.scores.all_changes(before.scores, (id, old_row, new_row) => {
    (some(was), some(now)) = (old_row, new_row) else return true
    is_allowed(id, was, now)
  })
}

// ## The house

pub fn rate_card(before: State, after: State, tx: Tx) -> Bool {
  after.rate_card == before.rate_card or is_manager(tx)
}

pub fn names(before: State, after: State, tx: Tx) -> Bool {
  is_manager(tx) or after.names.all_changes(before.names, (id, _, _) => id == tx.user_id)
}

// ## Commissions

pub fn new_scores(before: State, after: State, tx: Tx) -> Bool {
  after.scores.all_changes(before.scores, (_, was, now) => {
    was is not none or (is_manager(tx) and now?.progress == :grading)
  })
}

pub fn first_prices(before: State, after: State) -> Bool {
  after.scores.all_changes(before.scores, (_, was, now) => {
    was is not none or now?.terms.rates == before.rate_card
  })
}

pub fn erasures(before: State, after: State) -> Bool {
  after.scores.all_changes(before.scores, (_, _, now) => now is not none)
}

pub fn terms(before: State, after: State) -> Bool {
  every_edit(
    before,
    after,
    (_, was, now) => now.terms == was.terms and now.engraver_id == was.engraver_id,
  )
}

pub fn alterations(before: State, after: State, tx: Tx) -> Bool {
  every_edit(before, after, (_, was, now) => {
    is_unlocked = was.progress is :grading and now.progress is :grading
    (now.details == was.details or (manages(tx, was) and is_unlocked))
      and (now.editor_id == was.editor_id or manages(tx, was))
  })
}

pub fn closed_scores(before: State, after: State) -> Bool {
  every_edit(before, after, (_, was, now) => {
    now.editor_id == was.editor_id or now.progress is not :withdrawn | :settled(_) | :paid(_)
  })
}

// What has been handed in is part of the progress, so this also keeps a sample, an offer or a
// settled fee from ever changing.
pub fn steps(before: State, after: State, tx: Tx) -> Bool {
  every_edit(before, after, (_, was, now) => {
    (by_engraver, by_editor) = (engraves(tx, was), checks(tx, was))
    match (was.progress, now.progress) {
      (:grading, :withdrawn) => manages(tx, was)
      (:grading, :sampling(_)) => by_engraver
      (:sampling(_), :held(_) | :offered(_)) => by_editor
      (:held(offer), :offered(kept)) => manages(tx, was) and kept == offer
      (:held(offer), :full_grading(kept)) => (by_engraver or manages(tx, was)) and kept == offer
      (:offered(offer), :full_grading(kept)) => by_engraver and kept == offer
      (:offered(offer), :settled(settlement)) => by_engraver and settlement.offer == offer
      (:full_grading(offer), :settled(settlement)) => by_editor and settlement.offer == offer
      (:settled(settlement), :paid(kept)) => manages(tx, was) and kept == settlement
      else => now.progress == was.progress
    }
  })
}

// ## History

pub fn old_history(before: State, after: State) -> Bool {
  every_edit(before, after, (_, was, now) => keeps_history(was, now))
}

pub fn keeps_history(was: Score, now: Score) -> Bool {
  was.history.size <= now.history.size
    and every i in 0..was.history.size { now.history[i] == was.history[i] }
}

pub fn new_history(before: State, after: State, tx: Tx) -> Bool {
  after.scores.all_changes(before.scores, (_, was, new_row) => {
    now = new_row else return true
    if was == now { return true }
    line = now.history.last() else return false
    now.history.size == (was?.history.size else 0) + 1
      and line.by == tx.user_id
      and line.at == tx.now
      and tells_of(line, was, now)
  })
}

fn tells_of(line: Event, old_row: Score?, now: Score) -> Bool {
  deed = line.deed
  was = old_row else return deed is :commission
  step: Deed? = match (was.progress, now.progress) {
    (:grading, :withdrawn) => :withdraw
    (:grading, :sampling(_)) => :lock
    (:sampling(_), :held(_) | :offered(_)) => :finish_sample
    (:held(_), :offered(_)) => :release
    (:offered(_), :settled(_)) => :accept
    (:held(_), :full_grading(_)) if line.by != was.engraver_id => :order_full
    (:held(_) | :offered(_), :full_grading(_)) => :ask_for_full
    (:full_grading(_), :settled(_)) => :finish_full
    (:settled(_), :paid(_)) => :record_payment
    else => none
  }

  (deed is :amend) == (now.details != was.details)
    and (deed is :change_editor) == (now.editor_id != was.editor_id)
    and if deed is :amend | :change_editor { step is none } else { step == deed }
}

pub fn recounts(before: State, after: State) -> Bool {
  every_edit(before, after, (_, was, now) => {
    if was == now { return true }
    (old_count, new_count) = (was.details.page_count, now.details.page_count)
    told = now.history.last()?.recount else return old_count == new_count
    old_count != new_count and told.was == old_count and told.now == new_count
  })
}

pub fn reasons(before: State, after: State) -> Bool {
  every_edit(before, after, (_, was, now) => {
    (:held(_), :full_grading(_)) = (was.progress, now.progress) else return true
    now.history.last() is some(line) and (line.by == was.engraver_id or not line.remark.is_blank())
  })
}

// ## Grading

pub fn grades(before: State, after: State, tx: Tx) -> Bool {
  after.sheets.all_changes(before.sheets, ((score_id, grader_id), _, now) => {
    score = before.scores.get(score_id) else return false
    is_their_turn = match score.progress {
      :grading => engraves(tx, score)
      :sampling(_) | :full_grading(_) => checks(tx, score)
      else => false
    }

    is_their_turn and grader_id == tx.user_id and now?.owner == grader_id
  })
}

pub fn pictures(before: State, after: State, tx: Tx) -> Bool {
  after.pictures.all_changes(before.pictures, ((score_id, _), _, _) => {
    score = before.scores.get(score_id) else return false
    score.progress is :grading and engraves(tx, score)
  })
}

pub fn picture_choices(before: State, after: State, tx: Tx) -> Bool {
  after.picture_choices.all_changes(before.picture_choices, ((score_id, _, _), was, now) => {
    (some(score), some(number)) = (before.scores.get(score_id), now) else return false
    score.progress is :grading and engraves(tx, score) and (was else number) <= number
  })
}

pub fn draws(before: State, after: State) -> Bool {
  every_edit(before, after, (id, was, now) => {
    (:grading, :sampling(sample)) = (was.progress, now.progress) else return true
    (locked, page_count) = (sheet_of(after, id, now.engraver_id), now.details.page_count)
    (every i in 0..page_count { locked.grades.has(i + 1) })
      and sample.size == min(now.terms.sample_size, page_count)
      and sample.all(page => 1 <= page <= page_count)
      and every j in 0..sample.size {
        every i in 0..j { sample[i] != sample[j] }
      }
  })
}

// ## Fees

pub fn offers(before: State, after: State) -> Bool {
  every_edit(before, after, (id, was, now) => {
    (:sampling(sample), :held(offer) | :offered(offer)) =
      (was.progress, now.progress) else return true
    (locked, checked) = (sheet_of(before, id, was.engraver_id), sheet_of(before, id, was.editor_id))
    offer.pages.size == was.details.page_count
      and has_their_grades(offer, sample, locked, checked)
      and offer.fee == fees.scaled_fee(was.terms.rates, offer.pages)
  })
}

pub fn has_their_grades(offer: Offer, sample: [Int], locked: Sheet, checked: Sheet) -> Bool {
  sample.all(page => checked.grades.has(page)) and every i in 0..offer.pages.size {
    editors_grade = if sample.has(i + 1) { checked.grades.get(i + 1) } else { none }
    offer.pages[i].by_engraver == locked.grades.get(i + 1)
      and offer.pages[i].in_sample == editors_grade
  }
}

pub fn holds(before: State, after: State) -> Bool {
  every_edit(before, after, (_, was, now) => {
    (:sampling(_), :held(offer) | :offered(offer)) = (was.progress, now.progress) else return true
    (now.progress is :held(_))
      == (was.terms.sample_size < was.details.page_count and is_over_tolerance(was.terms, offer))
  })
}

// A gap that's rounded up is over a whole number just when the exact one is, so this doesn't round.
pub fn is_over_tolerance(agreed: Terms, offer: Offer) -> Bool {
  tolerance = agreed.tolerance else return false
  drawn = offer.pages.filter(page => page.in_sample is not none)
  differences = drawn.sum(page => {
    (one, other) = (
      agreed.rates.price(page.by_engraver),
      agreed.rates.price(page.in_sample else page.by_engraver),
    )
    max(one, other) - min(one, other)
  })

  100 * differences
    > tolerance * drawn.sum(page => agreed.rates.price(page.in_sample else page.by_engraver))
}

pub fn acceptances(before: State, after: State) -> Bool {
  every_edit(before, after, (_, was, now) => {
    (:offered(offer), :settled(settlement)) = (was.progress, now.progress) else return true
    settlement.fee == offer.fee and settlement.full_grades is none
  })
}

pub fn full_gradings(before: State, after: State) -> Bool {
  every_edit(before, after, (id, was, now) => {
    (:full_grading(offer), :settled(settlement)) = (was.progress, now.progress) else return true
    given = settlement.full_grades else return false
    checked = sheet_of(before, id, was.editor_id)
    are_the_editors(given, offer, checked) and is_their_sum(settlement.fee, was.terms.rates, given)
  })
}

pub fn are_the_editors(given: [Grade], offer: Offer, checked: Sheet) -> Bool {
  given.size == offer.pages.size and every i in 0..given.size {
    if offer.pages[i].in_sample is some(stands) {
      given[i] == stands
    } else {
      given[i] == checked.grades.get(i + 1)
    }
  }
}

pub fn is_their_sum(fee: Cents, rates: Rates, given: [Grade]) -> Bool {
  fee == given.sum(grade => rates.price(grade))
}
