// The people and the score that most scenes begin with.
import calls { Seen }
import server/scenarios { TestClient }
import ../share/rates { starting_rates }
import ./account { signed_in }
import ./commissions { Commission }
import ./desk
import ./people { invited }

// Ann is an engraver and Ed is an editor.
pub data House { office: TestClient, ann: TestClient, ann_id: Text, ed: TestClient, ed_id: Text }

pub fn House.new() -> House {
  ((ann, ann_id), (ed, ed_id)) = (invited("Ann"), invited("Ed", :editor))
  House { office: signed_in("admin"), ann, ann_id, ed, ed_id }
}

pub fn House.trio(self) -> Commission {
  Commission {
    title: "Trio",
    composer: "Farrenc",
    page_count: 6,
    sample_size: 2,
    engraver_id: @ann_id,
    editor_id: @ed_id,
  }
}

pub fn House.commission(self, commission: Commission) -> Text {
  @office.send(Server.commissions.add(Seen.of(starting_rates), commission))
}

// Returns the id of a score of six pages, of which two will be drawn.
pub fn House.new_score(self) -> Text { @commission(@trio()) }

// The grades on someone's desk, as in "AB-E", where the third page has none yet.
pub fn letters(grader: TestClient, id: Str) -> Text {
  grader.send(Server.desk.open(id)).marks.map(mark => Text(mark.grade?.letter else "-")).join("")
}
