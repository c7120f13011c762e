// Who may see and do what. Queries and mutations get their rows from these functions, and don't
// test the user themselves.
import server/backend { User }
import ./roles { Role }
import ./score { Score }
import ./state { State }

// Who is asking.
pub type Caller { pub readonly id: Text, rank: Int }

pub fn Caller.new(user: User) -> Caller { Caller { id: user.id, rank: user.role } }

pub fn Caller.is_manager(self) -> Bool { @rank >= Role.manager.rank() }

fn Caller.engraves(self, score: Score) -> Bool { @id == score.engraver_id }

// Someone who is no longer an editor loses the scores that they were checking.
fn Caller.checks(self, score: Score) -> Bool {
  @id == score.editor_id and @rank >= Role.editor.rank()
}

fn Caller.may_see(self, score: Score) -> Bool {
  @engraves(score) or @checks(score) or @is_manager()
}

// The scores that the caller may see, with their ids, newest first.
pub fn scores(db: State, caller: Caller) -> List<(Text, Score)> {
  rows = if caller.is_manager() {
    db.scores.all().to_list()
  } else {
    db.scores.all_with_key(it => it.person, caller.id).to_list()
  }

  rows.filter(((_, score)) => caller.may_see(score)).reversed()
}
