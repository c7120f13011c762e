import server/scenarios { TestClient, kill, start }
import ./commissions
import ./house { House, finishing_full, finishing_sample, grade, locking }
import ./main { play }
import ./overview
import ./people { invited }
import ./reviews
import ./settling

with scenarios

// The estimate of the newest score in someone's list.
fn sent_to(client: TestClient) -> Int? { client.send(Server.overview.scores())[0].estimate }

// The manager's, the engraver's and the editor's.
fn sent_to_each(house: House) -> List<Int?> {
  [sent_to(house.office), sent_to(house.ann), sent_to(house.ed)]
}

test "until the sample is finished, each grader's grades count in just their own estimate" {
  play(() => {
    house = House()
    id = house.new_score()
    expect sent_to_each(house) == [108_00, 108_00, 108_00]
    grade(house.ann, id, "AEE---")
    expect sent_to_each(house) == [108_00, 138_00, 108_00]
    grade(house.ann, id, "DDDDDD")
    expect sent_to_each(house) == [108_00, 156_00, 108_00]
    house.ann.send(locking(house.ann, id))
    expect sent_to_each(house) == [108_00, 156_00, 108_00]
    grade(house.ed, id, "E-")
    kill()
    start([])
    expect sent_to_each(house) == [108_00, 156_00, 128_00]
    grade(house.ed, id, "CD")
    house.ed.send(finishing_sample(house.ed, id))
    expect sent_to_each(house) == [none, none, none]
  })
}

test "in a full grading, the editor's new grades count in just their own estimate" {
  is_ordered = each(false, true)
  play(() => {
    house = House()
    id = house.held_score()
    expect sent_to_each(house) == [none, none, none]
    if is_ordered {
      house.office.send(Server.reviews.order_full(id, "Too far apart."))
    } else {
      house.ann.send(Server.settling.ask_for_full(id, ""))
    }

    expect sent_to_each(house) == [148_00, 148_00, 148_00]
    grade(house.ed, id, "BB--")
    expect sent_to_each(house) == [148_00, 148_00, 120_00]
    grade(house.ed, id, "--CE")
    house.ed.send(finishing_full(house.ed, id))
    expect sent_to_each(house) == [none, none, none]
  })
}

test "an estimate follows a corrected page count, and skips a grade past the last page" {
  play(() => {
    house = House()
    id = house.new_score()
    grade(house.ann, id, "EEEEEE")
    house.correct(id, page_count: 4)
    expect sent_to_each(house) == [72_00, 152_00, 72_00]
    house.correct(id, page_count: 10)
    expect sent_to_each(house) == [180_00, 300_00, 180_00]
    house.office.send(Server.commissions.withdraw(id))
    expect sent_to_each(house) == [none, none, none]
  })
}

test "a manager's own grades count only while they're the editor, and never over the sample's" {
  play(() => {
    (house, (flo, flo_id)) = (House(), invited("Flo", :manager))
    id = house.locked_score()
    house.office.send(Server.commissions.change_editor(id, flo_id))
    grade(flo, id, "AA")
    expect sent_to(flo) == 88_00
    house.office.send(Server.commissions.change_editor(id, house.ed_id))
    expect sent_to(flo) == 108_00 and sent_to(house.ed) == 108_00

    grade(house.ed, id, "CD")
    house.ed.send(finishing_sample(house.ed, id))
    house.ann.send(Server.settling.ask_for_full(id, ""))
    house.office.send(Server.commissions.change_editor(id, flo_id))
    expect sent_to(flo) == 148_00
    grade(flo, id, "E---")
    expect sent_to(flo) == 160_00
    house.office.send(Server.commissions.change_editor(id, house.ed_id))
    expect sent_to(flo) == 148_00 and sent_to(house.ed) == 148_00
  })
}

test "an engraver who is promoted still has their own grades counted, and not the editor's" {
  play(() => {
    house = House()
    id = house.locked_score()
    house.office.send(Server.people.set_role(house.ann_id, :admin))
    grade(house.ed, id, "AA")
    expect sent_to_each(house) == [108_00, 156_00, 88_00]
  })
}
