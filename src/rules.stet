// How a saved score may change, as `State.rules` tests after every change. This is written apart
// from access.stet and the mutations, so that one slip can't be in both.
import ./roles { Role }
import ./score { Score }

pub fn is_in_turn(was: Score, now: Score, user_id: Str, rank: Int) -> Bool {
  by_manager = user_id != was.engraver_id and rank >= Role.manager.rank()
  match (was.progress, now.progress) {
    (:grading, :withdrawn) => by_manager
    else => now.progress == was.progress
  }
}

pub fn is_grader(score: Score, user_id: Str) -> Bool {
  match score.progress {
    :grading => user_id == score.engraver_id
    else => false
  }
}
