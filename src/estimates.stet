// A rough figure for a score that has no fee yet. It counts only grades that the caller may see,
// since it moves by each one's price, and so would give a hidden one away.
import ../share/rates { Cents }
import ./access { Caller }
import ./figures { is_its_estimate }
import ./score { Offer, Score }
import ./sheets { Sheet }
import ./state { State }

// Returns none if the score has a fee, or has been withdrawn. A former editor's sheet isn't read,
// since their unfinished grades won't be handed in.
pub fn estimate(db: State, caller: Caller, id: Str, score: Score) -> Cents? {
  claim is_its_estimate(result, score, caller, sheets.own(db, caller, id))

  // Nobody plans on a sum that the score's pages couldn't come to at any grades.
  claim if result is some(sum) {
    (rates, page_count) = (score.terms.rates, score.details.page_count)
    page_count * rates.open.units <= sum <= page_count * rates.crowded.units
  }

  is_editor = caller.plays(:editor, score)
  match score.progress {
    :grading | :sampling(_) => {
      is_engraver_or_editor = is_editor or caller.plays(:engraver, score)
      while_sealed(score, if is_engraver_or_editor { sheets.own(db, caller, id) } else { Sheet {} })
    }
    :full_grading(offer) =>
      in_full_grading(score, offer, if is_editor { sheets.own(db, caller, id) } else { Sheet {} })
    else => none
  }
}

// Until the sample is finished, nobody may see any grades but their own.
fn while_sealed(score: Score, own: Sheet) -> Cents {
  score.pages().sum(page => score.terms.rates.price(own.grades.get(page) else :moderate))
}

// The sample's grades stand, even if this editor once gave those pages others.
fn in_full_grading(score: Score, offer: Offer, unfinished: Sheet) -> Cents {
  score.pages().sum(page => {
    handed_in = offer.pages[page - 1]
    grade = handed_in.in_sample else unfinished.grades.get(page) else handed_in.by_engraver
    score.terms.rates.price(grade)
  })
}
