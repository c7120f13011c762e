// An engraver's address, by which a manager tells whom they've commissioned and whom to pay. It
// comes from the accounts, so this is kept apart from the score's query (see vacancies.stet).
import server/backend { Request, User }
import server/members { Members }
import ./access { Caller }
import ./roles { Role }
import ./score { Score }
import ./state { database }

// This is none for anyone but a manager.
export query of_engraver(user: User, request: Request, id: Text) -> Text? {
  (accounts, caller) = (database.members(), Caller(user))
  database.read(request, db => shown_to(caller, accounts, access.score(db, caller, id)))
}

fn shown_to(caller: Caller, accounts: Members, score: Score) -> Text? {
  claim if caller.rank < Role.manager.rank() { result is none }
  claim if caller.rank >= Role.manager.rank() { result == accounts.get(score.engraver_id)?.name }

  if caller.is_manager() { accounts.get(score.engraver_id)?.name } else { none }
}
