// The people and the scores that most scenes begin with.
import calls { Edit, ExportCall, Seen }
import test_tabs { css }
import server/scenarios { TestClient }
import ../share/grades { Grade }
import ../share/stages { Deed, Stage }
import ./account { signed_in }
import ./commissions { Commission }
import ./desk { Mark }
import ./payments
import ./people { invited }
import ./rate_card
import ./sampling
import ./score { Details, PageCount, SampleSize, Tolerance }
import ./scores
import ./settling

// Ann is an engraver and Ed is an editor.
pub data House { office: TestClient, ann: TestClient, ann_id: Text, ed: TestClient, ed_id: Text }

pub fn House.new() -> House {
  ((ann, ann_id), (ed, ed_id)) = (invited("Ann"), invited("Ed", :editor))
  House { office: signed_in("admin"), ann, ann_id, ed, ed_id }
}

// The same house, with someone else in Ann's place.
pub fn House.with_engraver(self, engraver: TestClient, id: Str) -> House {
  House { ..self, ann: engraver, ann_id: id }
}

pub fn House.trio(
  self,
  page_count: PageCount = 6,
  sample_size: SampleSize = 2,
  tolerance: Tolerance? = none,
) -> Commission {
  Commission {
    title: "Trio",
    composer: "Farrenc",
    page_count,
    sample_size,
    tolerance,
    engraver_id: @ann_id,
    editor_id: @ed_id,
  }
}

pub fn House.commission(self, commission: Commission) -> Text {
  @office.send(
    Server.commissions.add(Seen.of(@office.send(Server.rate_card.current())), commission)
  )
}

// Returns the id of a score of six pages, of which two will be drawn.
pub fn House.new_score(self) -> Text { @commission(@trio()) }

pub fn House.details(self, id: Str) -> Details {
  shown = @office.send(Server.scores.one(id))
  Details { title: shown.title, composer: shown.composer, page_count: shown.page_count }
}

// Has the office correct a score's details, from a screen that shows them as they are.
pub fn House.correct(
  self,
  id: Str,
  title: Text? = none,
  composer: Text? = none,
  page_count: Int? = none,
) {
  was = @details(id)
  now = Details {
    title: title else was.title,
    composer: composer else was.composer,
    page_count: page_count else was.page_count,
  }

  expect @office.send(Server.commissions.amend(id, Edit.of(was, now))) == now
}

// The grades on someone's desk, as in "AB-E", where the third page has none yet.
pub fn letters(grader: TestClient, id: Str) -> Text {
  grader.send(Server.desk.open(id)).marks.map(mark => Text(mark.grade?.letter else "-")).join("")
}

// Grades the pages on someone's desk in order, skipping any whose letter is a dash. A letter by
// itself is for all of them, and is sent as one run.
pub fn grade(grader: TestClient, id: Str, grades: Str) {
  if Grade.all.first_where(it => it.letter == grades) is some(for_all) {
    return grader.send(Server.desk.set_grade(id, 1, 2_000, for_all))
  }

  for i, mark in grader.send(Server.desk.open(id)).marks {
    given =
      Grade.all.first_where(it => it.letter.bytes.first() == grades.bytes.get(i)) else continue
    grader.send(Server.desk.set_grade(id, mark.page, mark.page, given))
  }
}

pub fn on_desk(grader: TestClient, id: Str) -> Seen<List<Mark>> {
  Seen.of(grader.send(Server.desk.open(id)).marks)
}

pub fn locking(engraver: TestClient, id: Str) -> ExportCall<()> {
  Server.sampling.lock(id, on_desk(engraver, id))
}

pub fn finishing_sample(editor: TestClient, id: Str) -> ExportCall<()> {
  Server.sampling.finish(id, on_desk(editor, id), "")
}

pub fn finishing_full(editor: TestClient, id: Str) -> ExportCall<()> {
  Server.settling.finish_full(id, on_desk(editor, id), "")
}

// Returns the id of a new score that Ann has given these grades, and locked. It's the trio, unless
// there's another commission.
pub fn House.locked_score(self, grades: Str = "D", commission: Commission? = none) -> Text {
  id = @commission(commission else @trio())
  grade(@ann, id, grades)
  @ann.send(locking(@ann, id))
  id
}

// Returns the id of a new score whose pages Ann has all graded D, and for whose sample Ed has
// handed in these grades.
pub fn House.sampled_score(self, grades: Str, commission: Commission? = none) -> Text {
  id = @locked_score(commission: commission)
  grade(@ed, id, grades)
  @ed.send(finishing_sample(@ed, id))
  id
}

// Ann has claimed €156 for six dense pages. Whichever two were drawn, they're worth €52 to her and
// €44 to Ed, so she's offered €132.
pub fn House.offered_score(self) -> Text { @sampled_score("CD") }

// The same €132 is held, since a gap of 19% is over the tolerance.
pub fn House.held_score(self) -> Text { @sampled_score("CD", @trio(tolerance: 18)) }

pub fn House.accepted_score(self) -> Text {
  id = @offered_score()
  @ann.send(Server.settling.accept(id))
  id
}

// Returns the id of a new score at this stage. If it's someone's turn to grade, they've given all
// of their pages a B.
pub fn House.score_at(self, stage: Stage) -> Text {
  id = match stage {
    :grading | :withdrawn => @new_score()
    :sampling => @locked_score()
    :held => @held_score()
    :offered | :full_grading => @offered_score()
    :settled | :paid => @accepted_score()
  }

  if stage is :withdrawn { @office.send(Server.commissions.withdraw(id)) }
  if stage is :full_grading { @ann.send(Server.settling.ask_for_full(id, "")) }
  if stage is :paid { @office.send(Server.payments.record(id, "")) }
  if stage is :grading { grade(@ann, id, "B") }
  if stage is :sampling | :full_grading { grade(@ed, id, "B") }
  id
}

pub fn House.drawn(self, id: Str) -> List<Int> {
  @office.send(Server.scores.one(id)).pages.filter(page => page.is_drawn).map(page => page.number)
}

pub fn House.deeds(self, id: Str) -> List<Deed> {
  @office.send(Server.scores.one(id)).history.map(line => line.deed)
}

// What someone's list has under "Your turn".
pub fn turns(client: TestClient) -> List<Text> {
  client.open_tab("/").texts(css(".errands strong"))
}
