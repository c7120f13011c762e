// The two ways from an offer to a settled fee. An offer never changes, so a choice needs only the
// score's id.
import calls { Seen }
import server/backend { Tx }
import ../share/grades { Grade }
import ./access { Caller }
import ./desk { Mark }
import ./fees
import ./rules
import ./score { Offer, Remark, Score, Settlement }
import ./sheets { Sheet }
import ./state { State }

export mutation accept(edit db: State, edit tx: Tx, id: Text) {
  score = access.score_for(:accept, db, Caller.of(tx), id)
  offer = score.required_offer()
  settlement = Settlement { fee: offer.fee, offer, full_grades: none }
  db.record(edit tx, :accept, id, Score { ..score, progress: :settled(settlement) })
}

export mutation ask_for_full(edit db: State, edit tx: Tx, id: Text, remark: Remark) {
  score = access.score_for(:ask_for_full, db, Caller.of(tx), id)
  db.record(
    edit tx,
    :ask_for_full,
    id,
    Score { ..score, progress: :full_grading(score.required_offer()) },
    remark: remark,
  )
}

export mutation finish_full(
  edit db: State,
  edit tx: Tx,
  id: Text,
  shown: Seen<List<Mark>>,
  remark: Remark,
) {
  caller = Caller.of(tx)
  score = access.score_for(:finish_full, db, caller, id)
  offer = score.required_offer()
  grades = editors_grades(offer, desk.finished_sheet(db, caller, id, score, shown))
  settlement = Settlement {
    fee: fees.exact_fee(score.terms.rates, grades),
    offer,
    full_grades: grades,
  }

  prove settlement.full_grades is some(given)
    and rules.is_their_sum(settlement.fee, score.terms.rates, given)
  db.record(
    edit tx,
    :finish_full,
    id,
    Score { ..score, progress: :settled(settlement) },
    remark: remark,
  )
}

// The sample's grades stand, since they were given without sight of the engraver's.
fn editors_grades(offer: Offer, sheet: Sheet) -> List<Grade> {
  claim rules.are_the_editors(result, offer, sheet)

  List.filled_by(offer.pages.size, i => {
    offer.pages[i].in_sample else sheet.grades.get(i + 1) else panic("the sheet is finished")
  })
}
