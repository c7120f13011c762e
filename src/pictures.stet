// Pictures of a score's pages, which the engraver may send for the editor to grade from. They're
// locked along with the grades.
import calls
import json { Json }
import server/backend { After, Request, Tx, User }
import server/backend_uploads { SavedFile }
import server/http
import ./access { Caller }
import ./score { PageNumber }
import ./state { database, State }

// Names the picture that a page has now, so that a screen can tell when it has been replaced.
pub fn version(db: State, score_id: Str, page: PageNumber) -> Text? {
  db.pictures.get((score_id, page)).map(version_of)
}

fn version_of(saved: SavedFile) -> Text { saved.file.sha256.first_bytes(12) }

// Pictures can reach the server in any order, even after the page has given up on them. So a tab
// stamps each choice, whether an addition or a removal, with a higher number than its last. A call
// that comes with no stamp counts from when it arrives.
pub data ChoiceStamp { tab: Int, number: Int }

pub ChoiceStamp is Json

// Decides whether a choice takes effect. It's dropped if the page has had a later one from the same
// tab, and is otherwise saved as that tab's latest.
fn admit_if_latest(edit db: State, id: Str, page: PageNumber, choice: ChoiceStamp?) -> Bool {
  ChoiceStamp { tab, number } = choice else return true
  if db.picture_choices.get((id, page, tab)) is some(latest) and latest > number { return false }
  db.picture_choices.put((id, page, tab), number)
  true
}

// Whether the page has had a later choice from the same tab.
spec fn is_outdone(db: State, id: Str, page: PageNumber, choice: ChoiceStamp?) -> Bool {
  choice is some(made)
    and db.picture_choices.row((id, page, made.tab)) is some(latest)
    and made.number < latest
}

// Whether the page's picture is `due`, and this is the last choice that it has had from its tab.
spec fn stands(
  db: State,
  id: Str,
  page: PageNumber,
  choice: ChoiceStamp?,
  due: SavedFile?,
) -> Bool {
  identical(db.pictures.get((id, page)), due)
    and if choice is some(made) {
      db.picture_choices.get((id, page, made.tab)) == made.number
    } else {
      true
    }
}

pub type NewPicture {
  id: Text,
  page: PageNumber,
  picture: calls.Upload<8_000_000>,
  choice: ChoiceStamp?,
}

// Returns the file's version.
export mutation add(
  _: User,
  id: Text,
  page: Int,
  picture: calls.Upload<8_000_000>,
  choice: ChoiceStamp? = none,
) -> After<NewPicture, Text> {
  run in background

  After(NewPicture { id, page, picture, choice })
}

pub NewPicture is backend_uploads.Change {
  fn save(self, _user: User, edit db: State, edit tx: Tx, file: SavedFile) -> Text {
    // The page then has this picture, in place of any that it had, unless it came too late.
    claim if fails or is_outdone(old db, @id, @page, @choice) {
      identical(db, old db)
    } else {
      stands(db, @id, @page, @choice, file)
    }

    score = access.score_for(:change_pictures, db, Caller.of(tx), @id)
    if not score.pages().has(@page) { fail calls.invalid("This score has no page {@page}.") }
    if not file.is_picture() {
      fail calls.invalid("That isn't a PNG, JPEG, GIF or WebP picture.")
    }

    if admit_if_latest(edit db, @id, @page, @choice) { db.pictures.put((@id, @page), file) }
    version_of(file)
  }
}

export mutation remove(
  edit db: State,
  edit tx: Tx,
  id: Text,
  page: Int,
  choice: ChoiceStamp? = none,
) {
  claim if fails or is_outdone(old db, id, page, choice) {
    identical(db, old db)
  } else {
    stands(db, id, page, choice, none)
  }

  _ = access.score_for(:change_pictures, db, Caller.of(tx), id)
  if admit_if_latest(edit db, id, page, choice) { db.pictures.remove((id, page)) }
}

pub fn send(
  caller: http.SignedIn<Text>,
  edit out: http.Stream,
  request: Request,
  id: Str,
  page: Int,
) {
  folder = database.upload_folder()
  backend_uploads.send(request, caller, database.state(), folder, edit out, (db, user) => {
    _ = access.score(db, Caller(user), id)
    db.pictures.get((id, page)) else fail calls.not_found()
  })
}
