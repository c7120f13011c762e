import calls { Edit }
import test_tabs { BrowserTab, css, open_tab }
import server/scenarios { anonymous }
import ../share/rates { Rates, starting_rates }
import ./account { join_by_form }
import ./commissions { Commission }
import ./house { House }
import ./main { play }
import ./payments
import ./rate_card
import ./settling

with scenarios

fn fee_column(tab: BrowserTab) -> List<Text> { tab.texts(css("tbody td:last-child")) }

test "a newcomer has no scores, and signing out clears every tab" with test_tabs {
  play(() => {
    tab = open_tab("/")
    expect tab.count(css(".steps li")) == 4
    join_by_form(tab, "ann")
    expect tab.is_visible("No scores yet")
    open_tab("/").click("Sign out")
    expect tab.is_visible("Sign in") and not tab.is_visible("No scores yet")
    expect anonymous().send(Server.overview.scores()) fails e and e.kind is :signed_out
  })
}

// Oldest first, there's one score to grade, one withdrawn, one being sampled, one on offer, one in
// a full grading, one paid, and three settled, of which the last is in pounds.
fn busy_house() -> House {
  house = House()
  _ = house.new_score()
  house.office.send(Server.commissions.withdraw(house.new_score()))
  _ = (house.locked_score(), house.offered_score())
  house.ann.send(Server.settling.ask_for_full(house.offered_score(), ""))
  house.office.send(Server.payments.record(house.accepted_score(), ""))
  _ = (house.accepted_score(), house.accepted_score())
  in_pounds = Rates { ..starting_rates, currency: :gbp, moderate: 20.00 }
  _ = house.office.send(Server.rate_card.update(Edit.of(starting_rates, in_pounds)))
  _ = house.accepted_score()
  house
}

test "the list has each score's stage and fee, newest first, and totals them by currency"
    with test_tabs {
  play(() => {
    tab = busy_house().ann.open_tab("/")
    expect tab.texts(css("tbody .badge")) == [
      "Settled", "Settled", "Settled", "Paid", "Full grading", "Fee offered", "Sample check",
      "Withdrawn", "With engraver",
    ]
    expect fee_column(tab) == [
      "£138.00", "€132.00", "€132.00", "€132.00", "about €148.00", "€132.00", "about €156.00", "—",
      "about €108.00",
    ]
    expect tab.texts(css("tbody td:last-child .muted"))
      == ["about €148.00", "about €156.00", "about €108.00"]
    expect tab.texts(css(".stats dd")) == ["€132.00", "€264.00 + £138.00", "€132.00"]
  })
}

test "each person is shown what's waiting for them, oldest first" with test_tabs {
  play(() => {
    house = busy_house()
    errands = css(".errands strong")
    expect house.ann.open_tab("/").texts(errands) == ["Grade your pages", "Decide on the fee"]
    expect house.ed.open_tab("/").texts(errands) == ["Grade the sample", "Grade the other pages"]
    expect house.office.open_tab("/").texts(errands) == List.filled(3, Text("Record the payment"))
  })
}

// Neither their ages nor their texts are in the order of their amounts.
fn house_with_a_hold() -> House {
  house = House()
  _ = (house.new_score(), house.commission(Commission { ..house.trio(), page_count: 10 }))
  _ = house.held_score()
  house
}

test "estimates sort among the fees by their amounts, and a withdrawn score goes last"
    with test_tabs {
  play(() => {
    house = house_with_a_hold()
    house.office.send(Server.commissions.withdraw(house.new_score()))
    tab = house.office.open_tab("/")
    tab.click("Fee")
    expect fee_column(tab) == ["about €108.00", "€132.00", "about €180.00", "—"]
    tab.click("Fee")
    expect fee_column(tab) == ["about €180.00", "€132.00", "about €108.00", "—"]
  })
}
