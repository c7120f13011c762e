// The check of a sample, which begins when the engraver locks their grades, and ends in the offer
// of a fee.
import calls { Seen }
import server/backend { After, Tx, User }
import ./access { Caller }
import ./desk { Mark }
import ./draw
import ./fees { GradedPage }
import ./score { Offer, Remark, Score }
import ./sheets { Sheet }
import ./state { State }

data Lock { id: Text, shown: Seen<List<Mark>>, seed: u64 }

// A transaction can't ask for a random number, so the seed is made first. It's new for each call
// and is never sent or saved, so nobody can foresee the draw, or learn of it by being refused.
export mutation lock(_: User, id: Text, shown: Seen<List<Mark>>) -> After<Lock, ()> {
  After(Lock { id, shown, seed: Random.bytes(8).load_le64(0) })
}

Lock is backend.Change {
  fn save(self, _user: User, edit db: State, edit tx: Tx) {
    caller = Caller.of(tx)
    score = access.score_for(:lock, db, caller, @id)
    _ = desk.finished_sheet(db, caller, @id, score, @shown)
    db.record(edit tx, :lock, @id, Score {
      ..score,
      progress: :sampling(draw.sample(score, @seed)),
    })
  }
}

export mutation finish(
  edit db: State,
  edit tx: Tx,
  id: Text,
  shown: Seen<List<Mark>>,
  remark: Remark,
) {
  caller = Caller.of(tx)
  score = access.score_for(:finish_sample, db, caller, id)
  checked = desk.finished_sheet(db, caller, id, score, shown)
  pages = side_by_side(score, sheets.unseal(db, id, score), checked)
  offer = Offer { fee: fees.scaled_fee(score.terms.rates, pages), pages }
  db.record(
    edit tx,
    :finish_sample,
    id,
    Score { ..score, progress: :offered(offer) },
    remark: remark,
  )
}

fn side_by_side(score: Score, locked: Sheet, checked: Sheet) -> List<GradedPage> {
  sample = score.pages_to_grade()
  score.pages().map(page => GradedPage {
    by_engraver: locked.grades.get(page) else panic("locking needs a grade for every page"),
    in_sample: if sample.has(page) { checked.grades.get(page) } else { none },
  })
}
