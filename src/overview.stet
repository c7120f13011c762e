// The list of scores that someone starts from.
import fields
import server/backend { User }
import ../share/stages { Stage }
import ./access { Caller }
import ./account { name_of }
import ./score { Score }
import ./state { State }

pub data ScoreRow {
  key id: Text,
  title: Text,
  composer: Text,
  page_count: Int,
  engraver: Text,
  editor: Text,
  stage: Stage,
}

pub ScoreRow is fields.Fields

export query scores(user: User, db: State) -> List<ScoreRow> {
  access.scores(db, Caller(user)).map(((id, score)) => row(db, id, score))
}

fn row(db: State, id: Str, score: Score) -> ScoreRow {
  ScoreRow {
    id,
    title: score.details.title,
    composer: score.details.composer,
    page_count: score.details.page_count,
    engraver: name_of(db, score.engraver_id),
    editor: name_of(db, score.editor_id),
    stage: score.stage(),
  }
}
