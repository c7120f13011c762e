// A proof that no query gives away what's on someone else's sheet. Nothing calls this function.
//
// Until they're handed in, an editor's grades are only on their sheet. So are an engraver's until
// the sample is finished, since only an Offer has room for them.
import server/backend { User }
import server/private_rows { Private }
import ./desk
import ./overview
import ./scores
import ./sheets { Sheet }
import ./state { State }

pub type Outcome<T, E> = replied(T) | refused(E)

pub fn outcome<T, E>(query: fn() -> T fails E) -> Outcome<T, E> {
  :replied(query() catch failure { return :refused(failure) })
}

// Whatever another grader puts on their sheet for any score, the user gets the same replies.
pub fn keeps_sheets_secret(
  edit db: State,
  user: User,
  asked_id: Text,
  score_id: Text,
  grader_id: Text,
  other_grades: Sheet,
) -> ProofOnly<Bool> fails nothing {
  claim result

  if grader_id == user.id { return proof_only(true) }

  list = outcome(() => overview.scores(user, db))
  score = outcome(() => scores.one(user, db, asked_id))
  own_desk = outcome(() => desk.open(user, db, asked_id))

  db.sheets.put((score_id, grader_id), Private(grader_id, other_grades))

  list_after = outcome(() => overview.scores(user, db))
  score_after = outcome(() => scores.one(user, db, asked_id))
  desk_after = outcome(() => desk.open(user, db, asked_id))
  proof_only(
    identical(list, list_after)
      and identical(score, score_after)
      and identical(own_desk, desk_after)
  )
}
