// Pictures of a score's pages, which the engraver may send for the editor to grade from. They're
// locked along with the grades.
import calls
import server/backend { After, Request, Tx, User }
import server/backend_uploads { SavedFile }
import server/http
import ./access { Caller }
import ./score { PageNumber }
import ./state { database, State }

// Names the picture that a page has now, so that a screen can tell when it has been replaced.
pub fn version(db: State, score_id: Str, page: PageNumber) -> Text? {
  db.pictures.get((score_id, page)).map(saved => Text(saved.file.sha256.first_bytes(12)))
}

pub type NewPicture { id: Text, page: PageNumber, picture: calls.Upload<8_000_000> }

export mutation add(
  _: User,
  id: Text,
  page: Int,
  picture: calls.Upload<8_000_000>,
) -> After<NewPicture, ()> {
  run in background

  After(NewPicture { id, page, picture })
}

pub NewPicture is backend_uploads.Change {
  fn save(self, _user: User, edit db: State, edit tx: Tx, file: SavedFile) {
    // The page then has this picture, in place of any that it had.
    claim if succeeds {
      db.pictures.row((@id, @page)) is some(saved) and identical(saved, file)
    }

    score = access.score_for(:change_pictures, db, Caller.of(tx), @id)
    if not score.pages().has(@page) { fail calls.invalid("This score has no page {@page}.") }
    if not file.is_picture() {
      fail calls.invalid("That isn't a PNG, JPEG, GIF or WebP picture.")
    }

    db.pictures.put((@id, @page), file)
  }
}

export mutation remove(edit db: State, edit tx: Tx, id: Text, page: Int) {
  _ = access.score_for(:change_pictures, db, Caller.of(tx), id)
  db.pictures.remove((id, page))
}

pub fn send(
  caller: http.SignedIn<Text>,
  edit out: http.Stream,
  request: Request,
  id: Str,
  page: Int,
) {
  folder = database.upload_folder()
  backend_uploads.send(request, caller, database.state(), folder, edit out, (db, user) => {
    _ = access.score(db, Caller(user), id)
    db.pictures.get((id, page)) else fail calls.not_found()
  })
}
