// A proof that neither the queries which list a score's pages nor its estimate tell its engraver
// which were drawn, until the sample is finished. Nothing calls this function.
import server/backend { User }
import ./access { Caller }
import ./desk
import ./estimates
import ./score { PageNumber, Score }
import ./scores
import ./secrecy { outcome }
import ./state { State }

// Whichever pages are in the sample, and whatever their role is now, they get the same replies.
pub fn keeps_the_draw_secret(
  edit db: State,
  user: User,
  asked_id: Text,
  score_id: Text,
  other_sample: List<PageNumber>,
) -> ProofOnly<Bool> fails nothing {
  claim result

  drawn = db.scores.get(score_id) else return proof_only(true)
  if drawn.engraver_id != user.id or drawn.progress is not :sampling(_) { return proof_only(true) }

  score = outcome(() => scores.one(user, db, asked_id))
  own_desk = outcome(() => desk.open(user, db, asked_id))
  estimate = estimates.estimate(db, Caller(user), score_id, drawn)

  redrawn = Score { ..drawn, progress: :sampling(other_sample) }
  db.scores.put(score_id, redrawn)

  score_after = outcome(() => scores.one(user, db, asked_id))
  desk_after = outcome(() => desk.open(user, db, asked_id))
  estimate_after = estimates.estimate(db, Caller(user), score_id, redrawn)
  proof_only(
    identical(score, score_after) and identical(own_desk, desk_after) and estimate == estimate_after
  )
}
