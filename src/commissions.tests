import calls { Edit }
import test_tabs { BrowserTab, css }
import server/scenarios { kill, start }
import ../share/rates { starting_rates }
import ./account { joined }
import ./house { House, finishing_sample, grade, letters, locking }
import ./main { play }
import ./overview
import ./people { invited }
import ./rate_card
import ./scores

with scenarios

test "a manager commissions a score, and only its own people are shown it" with test_tabs {
  play(() => {
    house = House()
    office = house.office.open_tab("/")
    office.click("Commission a score")
    expect office.texts(css(".prices dd")) == ["€8.00", "€12.00", "€18.00", "€26.00", "€38.00"]
    office.type("Title", "Nonet")
    office.type("Composer", "Farrenc")
    office.type("Pages", "48")
    office.type("Engraver", "ann@example.com")
    office.type("Editor", "ed@example.com")
    office.click("Commission")

    for client in [copy house.office, copy house.ann, copy house.ed] {
      expect client.send(Server.overview.scores())
          .map(row => (row.title, row.engraver, row.editor, row.page_count))
        == [("Nonet", "Ann", "Ed", 48)]
    }

    expect joined("bo").send(Server.overview.scores()).is_empty()
    expect invited("cy", :editor).0.send(Server.overview.scores()).is_empty()
    expect not house.ann.open_tab("/").is_visible("Commission a score")
  })
}

test "only a manager commissions a score" {
  play(() => {
    house = House()
    adding = Server.commissions.add(Seen.of(starting_rates), house.trio())
    expect house.ann.send(adding) fails e and e.kind is :forbidden
    expect house.ed.send(adding) fails e and e.kind is :forbidden
  })
}

test "a score needs an engraver and an editor who can still sign in" {
  play(() => {
    house = House()
    expect house.commission(Commission { ..house.trio(), editor_id: house.ann_id }) fails e
      and e.message == "Nobody can check their own engraving."
    expect house.commission(Commission { ..house.trio(), editor_id: invited("bo").1 }) fails e
      and e.field == "editor_id"
    expect house.commission(Commission {
      ..house.trio(),
      engraver_id: invited("cy", :manager).1,
    }) fails e and e.field == "engraver_id"

    house.office.send(Server.people.set_disabled(house.ed_id, true))
    expect house.new_score() fails e and e.field == "editor_id"
    house.office.send(Server.people.set_disabled(house.ann_id, true))
    expect house.new_score() fails e and e.field == "engraver_id"
    roster = house.office.send(Server.commissions.roster())
    expect roster.engravers.map(it => it.name) == ["bo"]
    expect roster.editors.map(it => it.name).sorted() == ["Admin", "cy"]
  })
}

test "a score isn't commissioned at prices that the manager hasn't seen" {
  play(() => {
    house = House()
    raised = Rates { ..starting_rates, crowded: 50.00 }
    _ = house.office.send(Server.rate_card.update(Edit.of(starting_rates, raised)))
    expect house.office.send(Server.commissions.add(Seen.of(starting_rates), house.trio())) fails e
      and e.message.starts_with("The rate card has just changed.")
  })
}

test "a score is commissioned once, even if the call is repeated after a restart" {
  play(() => {
    house = House()
    same_call = house.office.with_header("idempotency-key", "trio")
    adding = Server.commissions.add(Seen.of(starting_rates), house.trio())
    id = same_call.send(adding)
    kill()
    start([])
    expect same_call.send(adding) == id
    expect house.ann.send(Server.overview.scores()).size == 1
  })
}

test "a manager withdraws a commission, once" with test_tabs {
  play(() => {
    house = House()
    id = house.new_score()
    expect house.ann.send(Server.commissions.withdraw(id)) fails e and e.kind is :forbidden
    expect not house.ed.open_tab("/scores/{id}").is_visible("Withdraw")

    office = house.office.open_tab("/scores/{id}")
    office.click("Withdraw")
    office.click("Withdraw it")
    expect office.has_text(css(".history"), "Admin withdrew the commission")
    expect house.ann.send(Server.overview.scores())[0].stage is :withdrawn
    expect house.office.send(Server.commissions.withdraw(id)) fails e
      and e.message == "You can't withdraw it now. This commission has been withdrawn."
  })
}

test "an engraver who becomes a manager has no say over their own score" {
  play(() => {
    house = House()
    id = house.new_score()
    house.office.send(Server.people.set_role(house.ann_id, :manager))
    expect house.ann.send(Server.commissions.withdraw(id)) fails e and e.kind is :forbidden
  })
}

test "a manager corrects the page count, until the grades are locked" with test_tabs {
  play(() => {
    house = House()
    id = house.new_score()
    grade(house.ann, id, "ABCDEE")
    lock_of_six = locking(house.ann, id)
    office = house.office.open_tab("/scores/{id}")
    office.click("Edit details")
    office.type("Pages", "7")
    office.click("Save")
    expect house.ann.send(lock_of_six) fails e and e.code == "changed_elsewhere"
    expect letters(house.ann, id) == "ABCDEE-"

    seven = Details { title: "Trio", composer: "Farrenc", page_count: 7 }
    expect house.details(id) == seven
    house.correct(id, page_count: 3)
    house.ann.send(locking(house.ann, id))
    expect house.office.send(Server.commissions.amend(id, Edit.of(seven, seven))) fails e
      and e.message.starts_with("You can't edit the details now.")
    grade(house.ed, id, "AA")
    house.ed.send(finishing_sample(house.ed, id))
    expect house.ann.send(Server.scores.one(id)).scaling?.claimed == 38_00
  })
}

test "a new editor gets the same sample, and none of the last one's unfinished grades"
    with test_tabs {
  play(() => {
    house = House()
    ((flo, _), id) = (invited("Flo", :editor), house.locked_score())
    drawn = house.drawn(id)
    grade(house.ed, id, "AA")
    eds_finish = finishing_sample(house.ed, id)
    office = house.office.open_tab("/scores/{id}")
    office.click("Change editor")
    office.type("New editor", "flo@example.com")
    office.click("Hand it over")

    expect house.ed.send(eds_finish) fails e and e.kind is :not_found
    expect house.ed.send(Server.overview.scores()).is_empty()
    expect letters(flo, id) == "--" and house.drawn(id) == drawn
    grade(flo, id, "EE")
    flo.send(finishing_sample(flo, id))
    expect house.ann.send(Server.scores.one(id)).fee == 228_00
  })
}

test "an engraver is never made their own editor, and a settled score keeps its editor" {
  play(() => {
    house = House()
    (id, settled) = (house.locked_score(), house.accepted_score())
    house.office.send(Server.people.set_role(house.ann_id, :editor))
    expect house.office.send(Server.commissions.change_editor(id, house.ann_id)) fails e
      and e.message == "Nobody can check their own engraving."
    flo_id = invited("Flo", :editor).1
    expect house.ed.send(Server.commissions.change_editor(id, flo_id)) fails e
      and e.kind is :forbidden
    expect house.office.send(Server.commissions.change_editor(settled, flo_id)) fails e
      and e.kind is :invalid
  })
}

// ## Tolerances

fn commission_by_form(house: House, tolerance: Str) -> BrowserTab {
  office = house.office.open_tab("/commission")
  office.type("Title", "Trio")
  office.type("Pages", "6")
  office.type("Tolerance in percent (optional)", tolerance)
  office.type("Engraver", "ann@example.com")
  office.type("Editor", "ed@example.com")
  office.click("Commission")
  office
}

test "everyone on a score sees its tolerance and what it can lead to, if it has one"
    with test_tabs {
  typed = each("", "0", "25", "100")
  play(() => {
    house = House()
    address = commission_by_form(house, typed).address()
    for client in [copy house.office, copy house.ann, copy house.ed] {
      tab = client.open_tab(address)
      if typed == "" {
        expect tab.count(css(".terms dd")) == 4 and not tab.screen().contains("held")
      } else {
        engraver = if tab.is_visible("People") { "ann@example.com Ann" } else { "Ann" }
        expect tab.texts(css(".terms dd")) == [engraver, "Ed", "6", "5", "{typed}%"]
        expect tab.has_text(css(".tolerance"), "is over {typed}% and some page wasn't drawn")
        expect tab.has_text(css(".tolerance"), "may release it or order a full grading")
      }
    }
  })
}

test "the form and the server both refuse a tolerance that isn't a whole percentage"
    with test_tabs {
  (typed, sent) = each(("101", "101"), ("-1", "-1"), ("−1", "-1"), ("12.5", "12.5"))
  play(() => {
    house = House()
    office = commission_by_form(house, typed)
    expect office.attribute("Tolerance in percent (optional)", "aria-invalid") == "true"

    fair = house.office.new_call(Server.commissions.add(Seen.of(starting_rates), Commission {
      ..house.trio(),
      tolerance: 77,
    }))

    unfair = fair.body.replace(`"tolerance":77`, `"tolerance":` + sent)
    expect house.office.post("/_calls/commissions/add", unfair).status() == 400
    expect house.office.send(Server.overview.scores()).is_empty()
    expect house.office.post("/_calls/commissions/add", fair.body).status() == 200
  })
}
