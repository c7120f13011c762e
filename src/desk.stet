// Grading pages, which engravers and editors both do in the same way. The desk shows someone only
// their own grades.
import calls { Seen }
import server/backend { Tx, User }
import ../share/grades { Grade }
import ../share/rates { Rates }
import ../share/stages { Stage }
import ./access { Caller }
import ./pictures
import ./score { Score }
import ./sheets { Sheet }
import ./state { State }

pub data Mark { key page: Int, grade: Grade?, picture: Text? = none }

// `marks` has the pages that are the user's to grade, and is empty if it isn't their turn.
pub data Desk {
  id: Text,
  title: Text,
  rates: Rates,
  stage: Stage,
  summary: Text,
  marks: List<Mark>,
}

export query open(user: User, db: State, id: Text) -> Desk {
  caller = Caller(user)
  score = access.score(db, caller, id)
  Desk {
    id,
    title: score.details.title,
    rates: score.terms.rates,
    stage: score.stage(),
    summary: score.summary(),
    marks: if caller.may_grade(score) {
      marks(db, id, score, sheets.own(db, caller, id))
    } else {
      []
    },
  }
}

fn marks(db: State, id: Str, score: Score, sheet: Sheet) -> List<Mark> {
  score.pages_to_grade().map(page => Mark {
    page,
    grade: sheet.grades.get(page),
    picture: pictures.version(db, id, page),
  })
}

// Gives one grade to all of the user's pages from `first` to `last`.
export mutation set_grade(
  edit db: State,
  edit tx: Tx,
  id: Text,
  first: Int,
  last: Int,
  grade: Grade,
) {
  caller = Caller.of(tx)
  score = access.score_to_grade(db, caller, id)
  pages = score.pages_to_grade().filter(page => first <= page <= last)
  if pages.is_empty() { fail calls.invalid("None of those pages is yours to grade.") }

  sheet = with_grade(sheets.own(db, caller, id), pages, grade)
  sheets.save_own(edit db, caller, id, sheet)
}

fn with_grade(take sheet: Sheet, pages: [Int], grade: Grade) -> Sheet {
  for page in pages { sheet.grades[page] = grade }
  sheet
}

// Returns the caller's sheet if it's ready to hand in, and is just as their screen showed it.
pub fn finished_sheet(
  db: State,
  caller: Caller,
  id: Str,
  score: Score,
  shown: Seen<List<Mark>>,
) -> Sheet {
  sheet = sheets.own(db, caller, id)
  shown.check_unchanged(
    marks(db, id, score, sheet),
    message: "These pages have changed since you saw them. Look them over, and try again.",
  )
  if score.pages_to_grade().first_where(page => not sheet.grades.has(page)) is some(ungraded) {
    fail calls.invalid("Page {ungraded} has no grade yet.")
  }

  sheet
}
