// The check of a sample, which begins when the engraver locks their grades.
import calls { Seen }
import server/backend { After, Tx, User }
import ./access { Caller }
import ./desk { Mark }
import ./draw
import ./score { Score }
import ./state { State }

data Lock { id: Text, shown: Seen<List<Mark>>, seed: u64 }

// A transaction can't ask for a random number, so the seed is made first. It's new for each call
// and is never sent or saved, so nobody can foresee the draw, or learn of it by being refused.
export mutation lock(_: User, id: Text, shown: Seen<List<Mark>>) -> After<Lock, ()> {
  After(Lock { id, shown, seed: Random.bytes(8).load_le64(0) })
}

Lock is backend.Change {
  fn save(self, _user: User, edit db: State, edit tx: Tx) {
    caller = Caller.of(tx)
    score = access.score_for(:lock, db, caller, @id)
    _ = desk.finished_sheet(db, caller, @id, score, @shown)
    db.record(tx, :lock, @id, Score { ..score, progress: :sampling(draw.sample(score, @seed)) })
  }
}
