// What a manager does about a held fee. That never changes, so a choice needs only the score's id.
import server/backend { Staff, Tx }
import ./access { Caller }
import ./score { Remark, Score }
import ./settling { offer_in }
import ./state { State }

export mutation release(_: Staff, edit db: State, edit tx: Tx, id: Text, remark: Remark) {
  score = access.score_for(:release, db, Caller.of(tx), id)
  db.record(
    edit tx,
    :release,
    id,
    Score { ..score, progress: :offered(offer_in(score)) },
    remark: remark,
  )
}
