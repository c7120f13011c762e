import codec
import test_tabs { css }
import server/scenarios { TestClient, anonymous, becomes_true, wait }
import ./account { joined }
import ./desk
import ./house { House, grade, locking }
import ./main { play }
import ./scores
import ./uploading { adding_picture, drop, picture_on, png }

with scenarios

fn gif() -> List<u8> {
  codec.from_base64("R0lGODlhAQABAIAAAAAAAP///yH5BAEAAAAALAAAAAABAAEAAAIBRAA7") else never
}

fn pictured(grader: TestClient, id: Str) -> List<Int> {
  grader.send(Server.desk.open(id)).marks
    .filter(mark => mark.picture is not none)
    .map(mark => mark.page)
}

test "a page's picture is sent only to the score's own people" {
  play(() => {
    house = House()
    id = house.new_score()
    _ = house.ann.send(adding_picture(id, 2))
    for insider in [copy house.ann, copy house.ed, copy house.office] {
      expect insider.get("/pictures/{id}/2").status() == 200
    }

    expect house.ed.get("/pictures/{id}/3").status() == 404
    expect joined("bo").get("/pictures/{id}/2").status() == 404
    expect anonymous().get("/pictures/{id}/2").status() == 401
  })
}

test "it has to be a picture, of a page that exists, from the engraver" {
  play(() => {
    house = House()
    id = house.new_score()
    expect house.ann.send(adding_picture(id, 1, bytes: concat(["<svg onload=alert(1)>"]))) fails e
      and e.message == "That isn't a PNG, JPEG, GIF or WebP picture."
    expect house.ann.send(adding_picture(id, 7)) fails e
      and e.message == "This score has no page 7."
    for other in [copy house.ed, copy house.office] {
      expect other.send(adding_picture(id, 1)) fails e and e.kind is :forbidden
      expect other.send(Server.pictures.remove(id, 1)) fails e and e.kind is :forbidden
    }
  })
}

test "pictures are locked with the grades, so a drawn page can't be swapped" {
  play(() => {
    house = House()
    id = house.new_score()
    grade(house.ann, id, "ABCDEE")
    without_picture = locking(house.ann, id)
    _ = house.ann.send(adding_picture(id, 1))
    expect house.ann.send(without_picture) fails e and e.code == "changed_elsewhere"
    house.ann.send(locking(house.ann, id))
    expect house.ann.send(adding_picture(id, each(1, 2))) fails e and e.kind is :invalid
    expect house.ann.send(Server.pictures.remove(id, 1)) fails e and e.kind is :invalid
  })
}

test "the editor grades from the last picture that was sent before the lock" {
  (first, last, content_type) = each((png(), gif(), "image/gif"), (gif(), png(), "image/png"))
  play(() => {
    house = House()
    id = house.new_score()
    _ = house.ann.send(adding_picture(id, 2, bytes: first))
    version = house.ed.send(Server.scores.one(id)).pages[1].picture
    _ = house.ann.send(adding_picture(id, 2, bytes: last))
    grade(house.ann, id, "DDDDDD")
    house.ann.send(locking(house.ann, id))

    picture = house.ed.get("/pictures/{id}/2")
    expect picture.bytes() == last and picture.header("content-type") == content_type

    // Its address changes too, so a screen that was open doesn't go on showing the first.
    expect house.ed.send(Server.scores.one(id)).pages[1].picture != version
  })
}

test "files go to the pages that their names give, and one can be removed" with test_tabs {
  play(() => {
    house = House()
    id = house.new_score()
    tab = house.ann.open_tab("/scores/{id}/desk")
    names: [Str] = ["trio op45-01.png", "trio op45-04.png", "cover.png"]
    for name in names { tab.add_file(name, "image/png", png()) }
    tab.drop_files(css("figure"), names)
    expect becomes_true(5s, () => pictured(house.ann, id) == [1, 4])
    expect tab.has_text(css("body"), "Its name has no page number.")
    expect becomes_true(5s, () => tab.count(css("figure img")) == 1)
    expect (tab.attribute(css("figure img"), "src") else "").starts_with("/pictures/{id}/1?")

    tab.click("Remove picture")
    expect pictured(house.ann, id) == [4] and tab.count(css("figure img")) == 0
  })
}

test "the editor's desk takes no pictures" with test_tabs {
  play(() => {
    house = House()
    id = house.locked_score()
    tab = house.ed.open_tab("/scores/{id}/desk")
    expect tab.is_visible("Finish the sample") and not tab.is_visible("Add pictures")
    drop(tab, ["Trio-01.png"])
    wait(5s)
    expect tab.count(css(".upload-queue li")) == 0 and picture_on(house.ed, id, 1) == "none"
  })
}
