// Proofs that no mutation of a score copies someone else's sheet, or gives it away in a refusal.
// Each runs a mutation twice, changing only that sheet. Nothing calls these functions.
import calls { Edit, Seen }
import server/backend { Staff, Tx, User }
import server/backend_uploads { SavedFile }
import server/private_rows { Private }
import ../share/grades { Grade }
import ./commissions
import ./desk { Mark }
import ./payments
import ./pictures { ChoiceStamp, NewPicture }
import ./reviews
import ./sampling { Lock }
import ./score { Details, Remark }
import ./secrecy { outcome }
import ./settling
import ./sheets { Sheet }
import ./state { State }

// The second run has `other_grades` on this grader's sheet for this score. Afterward, the two runs'
// rows are compared at the keys in `seen_id`, `seen_grader` and so on, which may be any.
pub data Trial {
  score_id: Text,
  grader_id: Text,
  other_grades: Sheet,
  seen_id: Text,
  seen_grader: Text,
  seen_page: Int,
  seen_tab: Int,
}

// Whether both runs get the same reply or refusal, and leave every row but that sheet the same.
// With `may_unseal`, they may differ as long as both succeed.
// allow(lost-edit): both are dry runs.
fn is_blind<T, E>(
  db: State,
  tx: Tx,
  trial: Trial,
  change: fn(edit State, edit Tx) -> T fails E,
  may_unseal: Bool = false,
) -> ProofOnly<Bool> {
  if trial.grader_id == tx.user_id { return proof_only(true) }

  var one = copy db, one_tx = copy tx, other = copy db, other_tx = copy tx
  other.sheets.put((trial.score_id, trial.grader_id), Private(trial.grader_id, trial.other_grades))
  reply = outcome(() => change(edit one, edit one_tx))
  other_reply = outcome(() => change(edit other, edit other_tx))
  if may_unseal and reply is :replied(_) and other_reply is :replied(_) { return proof_only(true) }

  proof_only(identical(reply, other_reply) and are_alike(one, other, trial))
}

spec fn are_alike(one: State, other: State, trial: Trial) -> Bool {
  (id, grader, page) = (trial.seen_id, trial.seen_grader, trial.seen_page)
  is_the_secret = id == trial.score_id and grader == trial.grader_id
  identical(one.rate_card, other.rate_card)
    and identical(one.names.row(id), other.names.row(id))
    and identical(one.scores.row(id), other.scores.row(id))
    and identical(one.pictures.row((id, page)), other.pictures.row((id, page)))
    and identical(
      one.picture_choices.row((id, page, trial.seen_tab)),
      other.picture_choices.row((id, page, trial.seen_tab)),
    )
    and (is_the_secret or identical(one.sheets.row((id, grader)), other.sheets.row((id, grader))))
}

pub fn grading(
  db: State,
  tx: Tx,
  trial: Trial,
  id: Text,
  first: Int,
  last: Int,
  grade: Grade,
) -> ProofOnly<Bool> fails nothing {
  claim result

  is_blind(
    db,
    tx,
    trial,
    (edit state, edit own_tx) => desk.set_grade(edit state, edit own_tx, id, first, last, grade),
  )
}

pub fn adding_a_picture(
  db: State,
  tx: Tx,
  trial: Trial,
  user: User,
  picture: NewPicture,
  file: SavedFile,
) -> ProofOnly<Bool> fails nothing {
  claim result

  is_blind(
    db,
    tx,
    trial,
    (edit state, edit own_tx) => picture.save(user, edit state, edit own_tx, file),
  )
}

pub fn removing_a_picture(
  db: State,
  tx: Tx,
  trial: Trial,
  id: Text,
  page: Int,
  choice: ChoiceStamp?,
) -> ProofOnly<Bool> fails nothing {
  claim result

  is_blind(
    db,
    tx,
    trial,
    (edit state, edit own_tx) => pictures.remove(edit state, edit own_tx, id, page, choice: choice),
  )
}

pub fn locking(db: State, tx: Tx, trial: Trial, user: User, lock: Lock) -> ProofOnly<Bool>
    fails nothing {
  claim result

  is_blind(db, tx, trial, (edit state, edit own_tx) => lock.save(user, edit state, edit own_tx))
}

// A lock reads the engraver's own sheet, and is sent a copy of it. Whatever is on those, it saves
// the same rows, so neither the sample nor the history can give the editor a hint.
// allow(lost-edit): both are dry runs.
pub fn locking_other_grades(
  db: State,
  tx: Tx,
  trial: Trial,
  user: User,
  lock: Lock,
  other_lock: Lock,
) -> ProofOnly<Bool> fails nothing {
  claim result

  if lock.id != other_lock.id or lock.seed != other_lock.seed { return proof_only(true) }

  var one = copy db, one_tx = copy tx, other = copy db, other_tx = copy tx
  other.sheets.put((trial.score_id, trial.grader_id), Private(trial.grader_id, trial.other_grades))
  lock.save(user, edit one, edit one_tx) catch _ { return proof_only(true) }
  other_lock.save(user, edit other, edit other_tx) catch _ { return proof_only(true) }
  proof_only(are_alike(one, other, trial))
}

// This unseals just its own score's engraver's sheet, which can't affect whether it's refused.
pub fn finishing_the_sample(
  db: State,
  tx: Tx,
  trial: Trial,
  id: Text,
  shown: Seen<List<Mark>>,
  remark: Remark,
) -> ProofOnly<Bool> fails nothing {
  claim result

  may_unseal = trial.score_id == id and db.scores.get(id)?.engraver_id == trial.grader_id
  is_blind(
    db,
    tx,
    trial,
    (edit state, edit own_tx) => sampling.finish(edit state, edit own_tx, id, shown, remark),
    may_unseal: may_unseal,
  )
}

pub fn releasing(
  db: State,
  tx: Tx,
  trial: Trial,
  staff: Staff,
  id: Text,
  remark: Remark,
) -> ProofOnly<Bool> fails nothing {
  claim result

  is_blind(
    db,
    tx,
    trial,
    (edit state, edit own_tx) => reviews.release(staff, edit state, edit own_tx, id, remark),
  )
}

pub fn ordering_in_full(
  db: State,
  tx: Tx,
  trial: Trial,
  staff: Staff,
  id: Text,
  reason: Remark,
) -> ProofOnly<Bool> fails nothing {
  claim result

  is_blind(
    db,
    tx,
    trial,
    (edit state, edit own_tx) => reviews.order_full(staff, edit state, edit own_tx, id, reason),
  )
}

pub fn accepting(db: State, tx: Tx, trial: Trial, id: Text) -> ProofOnly<Bool> fails nothing {
  claim result

  is_blind(db, tx, trial, (edit state, edit own_tx) => settling.accept(edit state, edit own_tx, id))
}

pub fn asking_for_full(db: State, tx: Tx, trial: Trial, id: Text, remark: Remark) -> ProofOnly<Bool>
    fails nothing {
  claim result

  is_blind(
    db,
    tx,
    trial,
    (edit state, edit own_tx) => settling.ask_for_full(edit state, edit own_tx, id, remark),
  )
}

pub fn finishing_in_full(
  db: State,
  tx: Tx,
  trial: Trial,
  id: Text,
  shown: Seen<List<Mark>>,
  remark: Remark,
) -> ProofOnly<Bool> fails nothing {
  claim result

  is_blind(
    db,
    tx,
    trial,
    (edit state, edit own_tx) => settling.finish_full(edit state, edit own_tx, id, shown, remark),
  )
}

pub fn amending(
  db: State,
  tx: Tx,
  trial: Trial,
  staff: Staff,
  id: Text,
  change: Edit<Details>,
) -> ProofOnly<Bool> fails nothing {
  claim result

  is_blind(
    db,
    tx,
    trial,
    (edit state, edit own_tx) => commissions.amend(staff, edit state, edit own_tx, id, change),
  )
}

pub fn changing_the_editor(
  db: State,
  tx: Tx,
  trial: Trial,
  staff: Staff,
  id: Text,
  editor_id: Text,
) -> ProofOnly<Bool> fails nothing {
  claim result

  is_blind(
    db,
    tx,
    trial,
    (edit state, edit own_tx) => commissions.change_editor(
      staff,
      edit state,
      edit own_tx,
      id,
      editor_id,
    ),
  )
}

pub fn withdrawing(db: State, tx: Tx, trial: Trial, staff: Staff, id: Text) -> ProofOnly<Bool>
    fails nothing {
  claim result

  is_blind(
    db,
    tx,
    trial,
    (edit state, edit own_tx) => commissions.withdraw(staff, edit state, edit own_tx, id),
  )
}

pub fn paying(
  db: State,
  tx: Tx,
  trial: Trial,
  staff: Staff,
  id: Text,
  remark: Remark,
) -> ProofOnly<Bool> fails nothing {
  claim result

  is_blind(
    db,
    tx,
    trial,
    (edit state, edit own_tx) => payments.record(staff, edit state, edit own_tx, id, remark),
  )
}
