// Nobody can change a score's page count without its people hearing of it.
import calls { Edit }
import test_tabs { css }
import server/scenarios { TestClient, checkpoint, kill, start, wait }
import ./commissions { Commission }
import ./desk
import ./house { House }
import ./main { play }
import ./notices { whole_mail_to }
import ./score { Details }
import ./scores

with scenarios

// Returns the id of a score whose 100 pages Ann has all graded C, once she has its first mail.
fn graded_score(house: House) -> Text {
  id = house.commission(Commission { ..house.trio(), page_count: 100 })
  house.ann.send(Server.desk.set_grade(id, 1, 100, :moderate))
  wait(10s)
  id
}

fn correct(house: House, id: Str, change: fn(Details) -> Details) {
  shown = house.office.send(Server.scores.one(id))
  was = Details { title: shown.title, composer: shown.composer, page_count: shown.page_count }
  _ = house.office.send(Server.commissions.amend(id, Edit.of(was, change(was))))
}

// The lines that follow the commission's.
fn corrections(reader: TestClient, id: Str) -> List<Text> {
  tab = reader.open_tab("/scores/{id}")
  lines = tab.texts(css(".history p"))
  tab.close()
  lines[1..]
}

fn recount_mail(title: Str, id: Str) -> (Text, Text) {
  news = "The page count has changed"
  (news, "{news}: {title}\n\nhttps://app.example/scores/{id}\n")
}

test "a change of the page count is in the history with both counts, and is mailed to the engraver"
    with test_tabs {
  (cut, restored) =
    ("Admin changed the page count from 100 to 80", "Admin changed the page count from 80 to 100")
  play(() => {
    house = House()
    (id, since) = (graded_score(house), checkpoint())
    correct(house, id, was => Details { ..was, title: "Duo", page_count: 80 })
    for reader in [copy house.ann, copy house.ed, copy house.office] {
      expect corrections(reader, id) == [cut]
    }

    expect whole_mail_to("ann", since) == [recount_mail("Duo", id)]
    correct(house, id, was => Details { ..was, page_count: 100 })
    expect house.ann.open_tab("/scores/{id}/desk").is_visible("Worth €1,800.00")
    correct(house, id, was => Details { ..was, composer: "Mayer" })
    wait(10s)
    kill()
    start([])
    expect corrections(house.ann, id) == [cut, restored, "Admin edited the details"]
    expect whole_mail_to("ann", since) == List.filled(2, recount_mail("Duo", id))
    expect since.outgoing_calls("MAIL").size == 2
  })
}
