// The people and the score that most scenes begin with.
import calls { ExportCall, Seen }
import server/scenarios { TestClient }
import ../share/grades { Grade }
import ../share/stages { Deed }
import ./account { signed_in }
import ./commissions { Commission }
import ./desk { Mark }
import ./people { invited }
import ./rate_card
import ./sampling
import ./score { Tolerance }
import ./scores
import ./settling

// Ann is an engraver and Ed is an editor.
pub data House { office: TestClient, ann: TestClient, ann_id: Text, ed: TestClient, ed_id: Text }

pub fn House.new() -> House {
  ((ann, ann_id), (ed, ed_id)) = (invited("Ann"), invited("Ed", :editor))
  House { office: signed_in("admin"), ann, ann_id, ed, ed_id }
}

pub fn House.trio(self) -> Commission {
  Commission {
    title: "Trio",
    composer: "Farrenc",
    page_count: 6,
    sample_size: 2,
    engraver_id: @ann_id,
    editor_id: @ed_id,
  }
}

pub fn House.commission(self, commission: Commission) -> Text {
  @office.send(
    Server.commissions.add(Seen.of(@office.send(Server.rate_card.current())), commission)
  )
}

// Returns the id of a score of six pages, of which two will be drawn.
pub fn House.new_score(self) -> Text { @commission(@trio()) }

// The grades on someone's desk, as in "AB-E", where the third page has none yet.
pub fn letters(grader: TestClient, id: Str) -> Text {
  grader.send(Server.desk.open(id)).marks.map(mark => Text(mark.grade?.letter else "-")).join("")
}

// Grades the pages on someone's desk in order, skipping any whose letter is a dash.
pub fn grade(grader: TestClient, id: Str, grades: Str) {
  for i, mark in grader.send(Server.desk.open(id)).marks {
    given =
      Grade.all.first_where(it => it.letter.bytes.first() == grades.bytes.get(i)) else continue
    grader.send(Server.desk.set_grade(id, mark.page, mark.page, given))
  }
}

pub fn on_desk(grader: TestClient, id: Str) -> Seen<List<Mark>> {
  Seen.of(grader.send(Server.desk.open(id)).marks)
}

pub fn locking(engraver: TestClient, id: Str) -> ExportCall<()> {
  Server.sampling.lock(id, on_desk(engraver, id))
}

pub fn finishing_sample(editor: TestClient, id: Str) -> ExportCall<()> {
  Server.sampling.finish(id, on_desk(editor, id), "")
}

pub fn finishing_full(editor: TestClient, id: Str) -> ExportCall<()> {
  Server.settling.finish_full(id, on_desk(editor, id), "")
}

// Returns the id of a new score that Ann has given these grades, and locked.
pub fn House.locked_score(self, grades: Str = "DDDDDD") -> Text {
  id = @new_score()
  grade(@ann, id, grades)
  @ann.send(locking(@ann, id))
  id
}

// Ann has claimed €156 for six dense pages. Whichever two were drawn, they're worth €52 to her and
// €44 to Ed, so she's offered €132.
pub fn House.offered_score(self) -> Text {
  id = @locked_score()
  grade(@ed, id, "CD")
  @ed.send(finishing_sample(@ed, id))
  id
}

// Returns the id of a score whose pages Ann has all graded D, and whose sample Ed has finished.
pub fn House.sampled_score(self, tolerance: Tolerance?, grades: Str, page_count: Int = 6) -> Text {
  id = @commission(Commission { ..@trio(), page_count, tolerance })
  @ann.send(Server.desk.set_grade(id, 1, page_count, :dense))
  @ann.send(locking(@ann, id))
  grade(@ed, id, grades)
  @ed.send(finishing_sample(@ed, id))
  id
}

// The same €132 is held, since a gap of 19% is over the tolerance.
pub fn House.held_score(self) -> Text { @sampled_score(18, "CD") }

pub fn House.accepted_score(self) -> Text {
  id = @offered_score()
  @ann.send(Server.settling.accept(id))
  id
}

pub fn House.drawn(self, id: Str) -> List<Int> {
  @office.send(Server.scores.one(id)).pages.filter(page => page.is_drawn).map(page => page.number)
}

pub fn House.deeds(self, id: Str) -> List<Deed> {
  @office.send(Server.scores.one(id)).history.map(line => line.deed)
}
