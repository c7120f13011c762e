// Nobody can change a score's page count without its people hearing of it.
import test_tabs { css }
import server/scenarios { TestClient, checkpoint, kill, set_peer, start, wait }
import ./commissions
import ./desk
import ./house { House, grade, locking }
import ./mailbox { whole_mail, whole_mail_to }
import ./main { play }
import ./people
import ./uploading { drop, picture_on }

with scenarios

const news = "The page count has changed"

// Returns the id of a score whose 100 pages Ann has all graded C, once she has its first mail.
fn graded_score(house: House) -> Text {
  id = house.commission(house.trio(page_count: 100))
  house.ann.send(Server.desk.set_grade(id, 1, 100, :moderate))
  wait(10s)
  id
}

// The lines that follow the commission's.
fn corrections(reader: TestClient, id: Str) -> List<Text> {
  tab = reader.open_tab("/scores/{id}")
  lines = tab.texts(css(".history p"))
  tab.close()
  lines[1..]
}

test "a change of the page count is in the history with both counts, and is mailed to the engraver"
    with test_tabs {
  (cut, restored) =
    ("Admin changed the page count from 100 to 80", "Admin changed the page count from 80 to 100")
  play(() => {
    house = House()
    (id, since) = (graded_score(house), checkpoint())
    house.correct(id, title: "Duo", page_count: 80)
    for reader in [copy house.ann, copy house.ed, copy house.office] {
      expect corrections(reader, id) == [cut]
    }

    expect whole_mail_to("ann", since) == [whole_mail(news, id, title: "Duo")]
    house.correct(id, page_count: 100)
    expect house.ann.open_tab("/scores/{id}/desk").is_visible("Worth €1,800.00")
    house.correct(id, composer: "Mayer")
    wait(10s)
    kill()
    start([])
    expect corrections(house.ann, id) == [cut, restored, "Admin edited the details"]
    expect whole_mail_to("ann", since) == List.filled(2, whole_mail(news, id, title: "Duo"))
    expect since.outgoing_calls("MAIL").size == 2
  })
}

test "correcting only the title or the composer sends no mail" with test_tabs {
  (title, composer) = (each("Trio", "Duo"), each("Farrenc", "Mayer"))
  play(() => {
    house = House()
    (id, since) = (graded_score(house), checkpoint())
    house.correct(id, title: title, composer: composer)
    wait(10s)
    times = if title == "Trio" and composer == "Farrenc" { 0 } else { 1 }
    expect corrections(house.ed, id) == List.filled(times, Text("Admin edited the details"))
    expect since.outgoing_calls("MAIL").is_empty()
  })
}

test "a page that's cut from an open desk comes back with its grade and its picture"
    with test_tabs {
  play(() => {
    house = House()
    id = house.new_score()
    grade(house.ann, id, "DDDDDE")
    tab = house.ann.open_tab("/scores/{id}/desk")
    drop(tab, ["Trio-06.png"])
    wait(2s)
    house.correct(id, page_count: 5)
    wait(2s)
    expect tab.is_visible("Worth €130.00")
    drop(tab, ["Trio-06.png"])
    wait(2s)
    expect tab.has_text(css(".upload-queue"), "This score has no page 6.")

    house.correct(id, page_count: 1_200)
    wait(2s)
    expect tab.is_visible("Worth €168.00")
    tab.click("Page 6, Crowded")
    expect tab.count(css("figure img")) == 1 and picture_on(house.ann, id, 6) == "Trio-06.png"
    expect corrections(house.ann, id).last() == "Admin changed the page count from 5 to 1,200"
  })
}

type Meanwhile = restart | lock | withdrawal | disabling

test "mail of a new count that the relay held up is sent, unless the score or its engraver has gone" {
  meanwhile = Meanwhile.all[each(0..Meanwhile.all.size)]
  play(() => {
    house = House()
    id = graded_score(house)
    set_peer("smtp", :down)
    house.correct(id, page_count: 80)
    match meanwhile {
      :restart => {
        kill()
        start([])
      }
      :lock => house.ann.send(locking(house.ann, id))
      :withdrawal => house.office.send(Server.commissions.withdraw(id))
      :disabling => house.office.send(Server.people.set_disabled(house.ann_id, true))
    }

    wait(10s)
    since = checkpoint()
    set_peer("smtp", :ok)
    wait(15m)
    times = whole_mail_to("ann", since).count(mail => mail == whole_mail(news, id))
    expect times == if meanwhile is :restart | :lock { 1 } else { 0 }
  })
}
