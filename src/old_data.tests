// The last build without tolerances saved test/before_tolerances/. It has a score at each stage,
// with that as its title. Ann graded all six pages D, and Ed the two in the sample E.
import test_tabs { css }
import server/scenarios { Checkpoint, TestClient, anonymous, checkpoint }
import ../share/stages { Deed }
import ./account { mailed_code, signed_in }
import ./house { finishing_sample, grade }
import ./mailbox { mail_to }
import ./main { play_with }
import ./overview
import ./reset
import ./scores

const saved_files = embed "../test/before_tolerances/"

table as_saved(title: Str) -> (Int?, List<Deed>) {
  "grading"      => (none, [:commission])
  "withdrawn"    => (none, [:commission, :withdraw])
  "sampling"     => (none, [:commission, :lock])
  "offered"      => (228_00, [:commission, :lock, :finish_sample])
  "full_grading" => (none, [:commission, :lock, :finish_sample, :ask_for_full])
  "settled"      => (108_00, [:commission, :lock, :finish_sample, :ask_for_full, :finish_full])
  else           => (228_00, [:commission, :lock, :finish_sample, :accept, :record_payment])
}

// Scenes hash passwords in a faster way, so a saved one has to be reset.
fn returning(name: Str) -> TestClient {
  since = checkpoint()
  anonymous().send(Server.reset.send_link("{name}@example.com"))
  anonymous().send(Server.reset.set_password(mailed_code(name, since), "a-password"))
  signed_in(name)
}

test "older scores open at every stage, with no tolerance and the same fee and history"
    with scenarios, test_tabs {
  play_with(saved_files, () => {
    (ann, ed) = (returning("ann"), returning("ed"))
    rows = ann.send(Server.overview.scores())
    expect rows.size == 7
    for row in rows {
      score = ann.send(Server.scores.one(row.id))
      expect score.stage.name == score.title and score.tolerance is none
      expect (score.fee, score.history.map(line => line.deed)) == as_saved(score.title)
      expect ann.open_tab("/scores/{row.id}").texts(css(".terms dd")) == ["ann", "ed", "6", "2"]
    }

    id = rows.first_where(row => row.stage is :sampling)?.id else never
    grade(ed, id, "AA")
    ed.send(finishing_sample(ed, id))
    expect ann.send(Server.scores.one(id)).stage is :offered
  })
}

// The last build whose history had no page counts saved this. It has one score, which the admin
// corrected from 100 pages to 80.
const corrected_files = embed "../test/before_recounts/"

test "a score that was corrected before the history gave counts keeps its old line"
    with scenarios, test_tabs {
  play_with(corrected_files, () => {
    ann = returning("ann")
    tab = ann.open_tab("/scores/{ann.send(Server.overview.scores())[0].id}")
    expect tab.texts(css(".terms dd")) == ["ann", "ed", "80", "2"]
    expect tab.texts(css(".history p"))
      == ["Admin commissioned the score", "Admin edited the details"]
  })
}

// The last build whose notices had `is_recount` saved this, while its mail relay was down. Ann had
// been given Duo and Trio. Trio's page count had then been corrected, and she had locked it.
const queued_files = embed "../test/before_news/"

test "mail that an earlier build queued is still sent, unless it has been overtaken"
    with scenarios {
  play_with(queued_files, () => {
    from_the_start = Checkpoint {}
    expect mail_to("ann", from_the_start).sorted()
      == ["The page count has changed: Trio", "You have a new commission: Duo"]
    expect mail_to("ed", from_the_start) == ["A sample is ready for you to grade: Trio"]
  })
}
