// How a saved score may change, as `State.rules` tests after every change. This is written apart
// from access.stet and the mutations, so that one slip can't be in both.
import server/private_rows
import ./fees
import ./roles { Role }
import ./score { Score }
import ./sheets { Sheet }
import ./state { State }

fn manages(score: Score, user_id: Str, rank: Int) -> Bool {
  user_id != score.engraver_id and rank >= Role.manager.rank()
}

pub fn is_fair_alteration(was: Score, now: Score, user_id: Str, rank: Int) -> Bool {
  is_unlocked = was.progress is :grading and now.progress is :grading
  (now.details == was.details or (manages(was, user_id, rank) and is_unlocked))
    and (now.editor_id == was.editor_id or manages(was, user_id, rank))
}

pub fn is_in_turn(was: Score, now: Score, user_id: Str, rank: Int) -> Bool {
  by_engraver = user_id == was.engraver_id
  by_editor = user_id == was.editor_id
  by_manager = manages(was, user_id, rank)
  match (was.progress, now.progress) {
    (:grading, :withdrawn) => by_manager
    (:grading, :sampling(_)) => by_engraver
    (:sampling(_), :offered(_)) => by_editor
    (:offered(offer), :full_grading(kept)) => by_engraver and kept == offer
    (:offered(offer), :settled(settlement)) => by_engraver and settlement.offer == offer
    (:full_grading(offer), :settled(settlement)) => by_editor and settlement.offer == offer
    (:settled(settlement), :paid(kept)) => by_manager and kept == settlement
    else => now.progress == was.progress
  }
}

pub fn is_grader(score: Score, user_id: Str) -> Bool {
  match score.progress {
    :grading => user_id == score.engraver_id
    :sampling(_) | :full_grading(_) => user_id == score.editor_id
    else => false
  }
}

fn sheet_of(db: State, score_id: Str, grader_id: Str) -> Sheet {
  stored = db.sheets.get((score_id, grader_id)) else return Sheet {}
  stored.read(private_rows.read_as(grader_id)) else Sheet {}
}

// `is_in_turn` has already said that a sample only comes with the lock, and then never changes.
pub fn is_fair_draw(db: State, id: Str, was: Score, now: Score) -> Bool {
  (:grading, :sampling(sample)) = (was.progress, now.progress) else return true
  (locked, page_count) = (sheet_of(db, id, now.engraver_id), now.details.page_count)
  (now.pages().all(page => locked.grades.has(page)))
    and sample.size == min(now.terms.sample_size, page_count)
    and (sample.all(page => 1 <= page <= page_count))
    and every j in 0..sample.size {
      every i in 0..j { sample[i] != sample[j] }
    }
}

pub fn is_true_offer(db: State, id: Str, was: Score, now: Score) -> Bool {
  (:sampling(sample), :offered(offer)) = (was.progress, now.progress) else return true
  (locked, checked) = (sheet_of(db, id, was.engraver_id), sheet_of(db, id, was.editor_id))
  offer.pages.size == was.details.page_count
    and (every i in 0..offer.pages.size {
      offer.pages[i].by_engraver == locked.grades.get(i + 1)
        and offer.pages[i].in_sample
          == if sample.has(i + 1) { checked.grades.get(i + 1) } else { none }
    })
    and sample.all(page => checked.grades.has(page))
    and offer.fee == fees.scaled_fee(was.terms.rates, offer.pages)
}

pub fn is_true_settlement(db: State, id: Str, was: Score, now: Score) -> Bool {
  match (was.progress, now.progress) {
    (:offered(offer), :settled(settlement)) =>
      settlement.fee == offer.fee and settlement.full_grades is none
    (:full_grading(offer), :settled(settlement)) => {
      grades = settlement.full_grades else return false
      checked = sheet_of(db, id, was.editor_id)
      grades.size == offer.pages.size
        and (every i in 0..grades.size {
          if offer.pages[i].in_sample is some(stands) {
            grades[i] == stands
          } else {
            grades[i] == checked.grades.get(i + 1)
          }
        })
        and settlement.fee == grades.sum(grade => was.terms.rates.price(grade))
    }
    else => true
  }
}
