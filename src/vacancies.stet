// Scores that need an editor. Nothing is saved about that, since it follows from the editor's
// account. A query that reads accounts can't take `db`, and so an open screen reruns it by the
// clock. These two are therefore kept small, and apart from the queries for the list and the score.
import server/backend { Request, User }
import server/members { Members }
import ./access { Caller }
import ./roles { Role }
import ./score { Score }
import ./state { database, State }

pub type Absence = disabled | demoted

// Those who may choose the new editor are told why they have to. Anyone else only hears of it when
// the score is held up.
pub type Vacancy = to_fill(Absence) | held_up

// The ids of the scores that the user has to choose a new editor for.
export query to_fill(user: User, request: Request) -> List<Text> {
  accounts = database.members()
  database.read(request, db => ids_to_fill(db, accounts, Caller(user)))
}

export query on_score(user: User, request: Request, id: Text) -> Vacancy? {
  (accounts, caller) = (database.members(), Caller(user))
  database.read(request, db => vacancy(accounts, caller, access.score(db, caller, id)))
}

fn ids_to_fill(db: State, accounts: Members, caller: Caller) -> List<Text> {
  claim every id in result {
    db.scores.row(id) is some(saved) and is_theirs_to_fill(accounts, caller, saved)
  }

  claim every id: Text {
    if db.scores.row(id) is some(saved) and is_theirs_to_fill(accounts, caller, saved) {
      result.has(id)
    }
  }

  if not caller.is_manager() { return [] }
  var ids = List<Text>()
  for row in db.scores.all() {
    if vacancy(accounts, caller, row.value()) is some(:to_fill(_)) { ids.push(row.key()) }
  }

  ids
}

fn vacancy(accounts: Members, caller: Caller, score: Score) -> Vacancy? {
  claim (result is some(:to_fill(_))) == is_theirs_to_fill(accounts, caller, score)

  why = try absence(accounts, score)
  if caller.may_do(:change_editor, score) { return :to_fill(why) }
  if score.stage() is :sampling | :full_grading { :held_up } else { none }
}

fn absence(accounts: Members, score: Score) -> Absence? {
  editor = try accounts.get(score.editor_id)
  if editor.disabled { return :disabled }
  if editor.role < Role.editor.rank() { :demoted } else { none }
}

spec fn is_theirs_to_fill(accounts: Members, caller: Caller, score: Score) -> Bool {
  score.progress is not :settled(_) | :paid(_) | :withdrawn
    and accounts.get(score.editor_id) is some(editor)
    and (editor.disabled or editor.role < Role.editor.rank())
    and caller.rank >= Role.manager.rank()
    and caller.id != score.engraver_id
}
