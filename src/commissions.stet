// What a manager does to set a score going, and to alter it later.
import calls { Edit, Seen }
import server/backend { Staff, Tx }
import ../share/rates { Rates }
import ./access { Caller }
import ./account { name_of }
import ./roles { Role }
import ./score { Composer, Details, PageCount, Recount, SampleSize, Score, Terms, Title, Tolerance }
import ./state { database, State }

pub data Candidate { id: Text, name: Text, email: Text }
pub data Roster { engravers: List<Candidate> = [], editors: List<Candidate> = [] }

// The people who can be given a score.
export query roster(_: Staff) -> Roster {
  var roster = Roster {}
  for member in database.members().list().items {
    if member.disabled { continue }
    candidate = Candidate {
      id: member.id,
      name: name_of(database.state(), member.id),
      email: member.name,
    }

    if can_check(member.role) {
      roster.editors.push(candidate)
    } else {
      roster.engravers.push(candidate)
    }
  }

  roster
}

fn can_check(rank: Int) -> Bool { rank >= Role.editor.rank() }

fn check_engraver(tx: Tx, id: Str) {
  if tx.members.get(id) is some(member) and not member.disabled and not can_check(member.role) {
    return
  }

  fail calls.invalid("Choose one of the house's engravers.", field: "engraver_id")
}

fn check_editor(tx: Tx, id: Str, engraver_id: Str) {
  if id == engraver_id {
    fail calls.invalid("Nobody can check their own engraving.", field: "editor_id")
  }

  if tx.members.get(id) is some(member) and not member.disabled and can_check(member.role) {
    return
  }

  fail calls.invalid("Choose one of the house's editors.", field: "editor_id")
}

pub data Commission {
  title: Title,
  composer: Composer,
  page_count: PageCount,
  sample_size: SampleSize,
  tolerance: Tolerance? = none,
  engraver_id: Text,
  editor_id: Text,
}

// Returns the new score's id.
// allow(mass-assignment): `shown_rates` is only compared.
export mutation add(
  _: Staff,
  edit db: State,
  edit tx: Tx,
  shown_rates: Seen<Rates>,
  commission: Commission,
) -> Text {
  Commission { title, composer, page_count, sample_size, tolerance, engraver_id, editor_id } =
    commission
  check_engraver(tx, engraver_id)
  check_editor(tx, editor_id, engraver_id)
  shown_rates.check_unchanged(
    db.rate_card,
    message: "The rate card has just changed. Check the prices, and try again.",
  )

  id = tx.new_id()
  if db.scores.has(id) { panic("a new id is in use") }  // The rules' proofs need to know this.
  db.record(edit tx, :commission, id, Score {
    details: Details { title, composer, page_count },
    terms: Terms { rates: db.rate_card, sample_size, tolerance },
    engraver_id,
    editor_id,
  })

  id
}

// A score's length is often not known until it's engraved.
// allow(mass-assignment): a manager is meant to set all of the details.
export mutation amend(
  _: Staff,
  edit db: State,
  edit tx: Tx,
  id: Text,
  change: Edit<Details>,
) -> Details {
  score = access.score_for(:amend, db, Caller.of(tx), id)
  details = change.over(score.details)
  (was, now) = (score.details.page_count, details.page_count)
  recount: Recount? = if now == was { none } else { Recount { was, now } }
  if details != score.details {
    db.record(edit tx, :amend, id, Score { ..score, details }, recount: recount)
  }

  details
}

// Without this, a score would be stuck if its editor left.
export mutation change_editor(_: Staff, edit db: State, edit tx: Tx, id: Text, editor_id: Text) {
  score = access.score_for(:change_editor, db, Caller.of(tx), id)
  check_editor(tx, editor_id, score.engraver_id)
  if editor_id != score.editor_id {
    db.record(edit tx, :change_editor, id, Score { ..score, editor_id })
  }
}

// This is only possible before the draw, so that nobody gets a second sample by starting again.
export mutation withdraw(_: Staff, edit db: State, edit tx: Tx, id: Text) {
  score = access.score_for(:withdraw, db, Caller.of(tx), id)
  db.record(edit tx, :withdraw, id, Score { ..score, progress: :withdrawn })
}
