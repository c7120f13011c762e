import calls { Edit }
import test_tabs { css }
import server/scenarios
import ../share/rates { starting_rates }
import ./account { joined }
import ./commissions { Commission }
import ./house { House }
import ./main { play }
import ./people { invited }
import ./rate_card
import ./overview

with scenarios

test "a score's screen shows the terms that it began with" with test_tabs {
  play(() => {
    house = House()
    _ = house.new_score()
    raised = Rates { ..starting_rates, currency: :usd, crowded: 50.00 }
    _ = house.office.send(Server.rate_card.update(Edit.of(starting_rates, raised)))

    tab = house.ann.open_tab("/")
    tab.click("Trio")
    expect tab.texts(css(".terms dd")) == ["Ann", "Ed", "6", "2"]
    expect tab.texts(css(".prices dd")) == ["€8.00", "€12.00", "€18.00", "€26.00", "€38.00"]
    expect tab.texts(css(".history p")) == ["Admin commissioned the score"]
  })
}

test "no more pages are drawn than a score has" {
  play(() => {
    house = House()
    id = house.commission(Commission { ..house.trio(), sample_size: 9 })
    expect house.ann.send(Server.scores.one(id)).sample_size == 6
  })
}

test "a stranger can't tell that a score exists, and nor can its editor once demoted" {
  play(() => {
    house = House()
    id = house.new_score()
    house.office.send(Server.people.set_role(house.ed_id, :engraver))
    for stranger in [joined("bo"), invited("cy", :editor).0, copy house.ed] {
      expect stranger.send(Server.scores.one(id)) fails e and e.kind is :not_found
      expect stranger.send(Server.overview.scores()).is_empty()
    }
  })
}
