import calls { Edit }
import test_tabs { css }
import server/scenarios
import ../share/rates { starting_rates }
import ./account { joined }
import ./house { House, finishing_sample, grade, locking }
import ./main { play }
import ./overview
import ./people { invited }
import ./rate_card
import ./uploading { adding_picture }

with scenarios

test "a score's screen shows the terms that it began with" with test_tabs {
  play(() => {
    house = House()
    _ = house.new_score()
    raised = Rates { ..starting_rates, currency: :usd, crowded: 50.00 }
    _ = house.office.send(Server.rate_card.update(Edit.of(starting_rates, raised)))

    tab = house.ann.open_tab("/")
    tab.click("Trio")
    expect tab.texts(css(".terms dd")) == ["Ann", "Ed", "6", "2"]
    expect tab.texts(css(".prices dd")) == ["€8.00", "€12.00", "€18.00", "€26.00", "€38.00"]
    expect tab.texts(css(".history p")) == ["Admin commissioned the score"]
    tab.click("Open the desk")
    tab.press("e")
    expect tab.texts(css(".picker .number")) == ["€8.00", "€12.00", "€18.00", "€26.00", "€38.00"]
    expect tab.is_visible("Worth €38.00")
  })
}

test "no more pages are drawn than a score has" {
  play(() => {
    house = House()
    id = house.commission(house.trio(sample_size: 9))
    expect house.ann.send(Server.scores.one(id)).sample_size == 6
  })
}

test "a stranger can't tell that a score exists, and nor can its editor once demoted" {
  play(() => {
    house = House()
    id = house.new_score()
    house.office.send(Server.people.set_role(house.ed_id, :engraver))
    for stranger in [joined("bo"), invited("cy", :editor).0, copy house.ed] {
      expect stranger.send(Server.scores.one(id)) fails e and e.kind is :not_found
      expect stranger.send(Server.overview.scores()).is_empty()
    }
  })
}

test "all three people are shown the fee, its working, and the pages behind it" with test_tabs {
  play(() => {
    house = House()
    id = house.offered_score()
    drawn = house.drawn(id)
    for client in [copy house.ann, copy house.ed, copy house.office] {
      tab = client.open_tab("/scores/{id}")
      expect tab.texts(css(".fee")) == ["€132.00"]
      expect tab.texts(css(".compared")) == ["−€24.00 against the engraver's grades"]
      expect tab.texts(css(".working b")) == ["€156.00", "€44.00", "€52.00", "€132.00"]
      expect tab.texts(css("#sample tbody td")) == [
        "Page {drawn[0]}", "D Dense €26.00", "C Moderate €18.00", "−€8.00",
        "Page {drawn[1]}", "D Dense €26.00", "D Dense €26.00", "Agreed",
      ]
      expect tab.texts(css(".drawn i")) == ["C", "D"] and tab.count(css(".tile i")) == 2
      expect tab.count(css(".tile.grade-dense")) == 6
        and tab.texts(css("i.grade-moderate")) == ["C"]
      expect tab.has_text(css(".legend"), "The engraver's grades add up to €156.00.")
    }
  })
}

test "the fee goes up if the editor values the sample higher" with test_tabs {
  play(() => {
    house = House()
    id = house.locked_score("BBBBBB")
    grade(house.ed, id, "BC")
    house.ed.send(finishing_sample(house.ed, id))
    tab = house.ann.open_tab("/scores/{id}")
    expect tab.texts(css(".working b")) == ["€72.00", "€30.00", "€24.00", "€90.00"]
    expect tab.texts(css(".compared")) == ["+€18.00 against the engraver's grades"]
  })
}

test "a page's screen has its picture, and its grades once they're unsealed" with test_tabs {
  play(() => {
    house = House()
    id = house.new_score()
    for page in 1..=6 { _ = house.ann.send(adding_picture(id, page)) }
    grade(house.ann, id, "DDDDDD")
    house.ann.send(locking(house.ann, id))
    first = house.drawn(id)[0]
    tab = house.ed.open_tab("/scores/{id}/pages/{first}")
    expect tab.texts(css("dd")) == ["—", "—"]

    grade(house.ed, id, "CD")
    house.ed.send(finishing_sample(house.ed, id))
    tab.visit("/scores/{id}")
    tab.click("Page {first}")
    expect tab.texts(css("dd")) == ["D Dense €26.00", "C Moderate €18.00"]
    tab.click("Next page")
    expect tab.is_visible("Page {first + 1} of 6")
    expect (tab.attribute(css("figure img"), "src") else "").starts_with(
      "/pictures/{id}/{first + 1}?"
    )
    tab.visit("/scores/{id}/pages/7")
    expect tab.is_visible("This score has no page 7.")
  })
}

test "a score with a tolerance shows its gap and the working, once the sample is finished"
    with test_tabs {
  play(() => {
    house = House()
    id = house.locked_score(commission: house.trio(tolerance: 52))
    grade(house.ed, id, "BE")
    clients = [copy house.ann, copy house.ed, copy house.office]
    for client in clients { expect client.send(Server.scores.one(id)).gap is none }

    house.ed.send(finishing_sample(house.ed, id))
    for client in clients {
      tab = client.open_tab("/scores/{id}")
      expect tab.texts(css("#gap p")) == ["52% is within the tolerance of 52%."]
      expect tab.texts(css("#gap b")) == ["€26.00", "€50.00", "52%"]
    }

    expect house.ann.send(Server.scores.one(house.sampled_score("BE"))).gap is none
  })
}
