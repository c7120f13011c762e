// What a manager does about a held fee. That never changes, so a choice needs only the score's id.
import calls
import server/backend { Staff, Tx }
import ./access { Caller }
import ./score { Remark, Score }
import ./state { State }

export mutation release(_: Staff, edit db: State, edit tx: Tx, id: Text, remark: Remark) {
  score = access.score_for(:release, db, Caller.of(tx), id)
  db.record(
    edit tx,
    :release,
    id,
    Score { ..score, progress: :offered(score.required_offer()) },
    remark: remark,
  )
}

export mutation order_full(_: Staff, edit db: State, edit tx: Tx, id: Text, reason: Remark) {
  score = access.score_for(:order_full, db, Caller.of(tx), id)
  if reason.is_blank() { fail calls.invalid("Give a reason for the full grading.") }
  db.record(
    edit tx,
    :order_full,
    id,
    Score { ..score, progress: :full_grading(score.required_offer()) },
    remark: reason,
  )
}
