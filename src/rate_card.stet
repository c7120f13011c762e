// The house's current prices. Changing them doesn't touch a score that has been commissioned.
import calls { Edit }
import server/backend { Staff, User }
import ../share/rates { Rates }
import ./state { State }

export query current(_: User, db: State) -> Rates { db.rate_card }

// allow(mass-assignment): a manager is meant to set every price.
export mutation update(_: Staff, edit db: State, change: Edit<Rates>) -> Rates {
  db.rate_card = change.over(db.rate_card)
  db.rate_card
}
