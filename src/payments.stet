// The house pays engravers by its own means, and records here that it has.
import server/backend { Staff, Tx }
import ./access { Caller }
import ./score { Remark, Score }
import ./state { State }

// The remark is for the engraver, such as a bank transfer's reference.
export mutation record(_: Staff, edit db: State, edit tx: Tx, id: Text, remark: Remark) {
  score = access.score_for(:record_payment, db, Caller.of(tx), id)
  settlement = score.settlement() else panic("access has tested the stage")
  db.record(
    edit tx,
    :record_payment,
    id,
    Score { ..score, progress: :paid(settlement) },
    remark: remark,
  )
}
