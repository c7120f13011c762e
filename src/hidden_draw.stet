// A proof that the queries which list a score's pages don't tell its engraver which were drawn,
// until the sample is finished. Nothing calls this function.
import server/backend { User }
import ./desk
import ./score { PageNumber, Score }
import ./scores
import ./secrecy { outcome }
import ./state { State }

// Whichever pages are in the sample, and whatever their role is now, they get the same replies.
pub fn keeps_the_draw_secret(
  edit db: State,
  user: User,
  asked_id: Text,
  score_id: Text,
  other_sample: List<PageNumber>,
) -> ProofOnly<Bool> fails nothing {
  claim result

  drawn = db.scores.get(score_id) else return proof_only(true)
  if drawn.engraver_id != user.id or drawn.progress is not :sampling(_) { return proof_only(true) }

  score = outcome(() => scores.one(user, db, asked_id))
  own_desk = outcome(() => desk.open(user, db, asked_id))

  db.scores.put(score_id, Score { ..drawn, progress: :sampling(other_sample) })

  score_after = outcome(() => scores.one(user, db, asked_id))
  desk_after = outcome(() => desk.open(user, db, asked_id))
  proof_only(identical(score, score_after) and identical(own_desk, desk_after))
}
