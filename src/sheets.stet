// The grades that someone has given to a score's pages so far. A sheet is private to its grader.
import server/private_rows { Private }
import ../share/grades { Grade }
import ./access { Caller }
import ./score { PageNumber, Score }
import ./state { State }

pub data Sheet { grades: Map<PageNumber, Grade> = Map() }

// Returns a blank sheet if they haven't begun one.
pub fn own(db: State, caller: Caller, score_id: Str) -> Sheet {
  stored = db.sheets.get((score_id, caller.id)) else return Sheet {}
  open_own(caller, stored) else Sheet {}
}

pub fn open_own(caller: Caller, stored: Private<Sheet>) -> Sheet? {
  claim if result is not none { stored.owner == caller.id }

  stored.read(private_rows.read_as(caller.id))
}

// Returns the engraver's locked grades, whoever is asking. A claim in main.stet lets only the
// mutation that finishes the sample call this.
pub fn unseal(db: State, score_id: Str, score: Score) -> Sheet {
  stored = db.sheets.get((score_id, score.engraver_id)) else panic("locking needs a sheet")
  stored.read(private_rows.read_as(score.engraver_id)) else panic("a sheet is its grader's")
}

pub fn save_own(edit db: State, caller: Caller, score_id: Str, take sheet: Sheet) {
  db.sheets.put((score_id, caller.id), Private(caller.id, sheet))
}
