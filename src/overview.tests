import calls { Edit }
import test_tabs { BrowserTab, css, open_tab, wait }
import server/scenarios { anonymous, kill, start }
import ../share/rates { Rates, starting_rates }
import ./account { join_by_form }
import ./commissions
import ./house { House, finishing_full, finishing_sample, grade, locking }
import ./main { play }
import ./payments
import ./rate_card
import ./reviews
import ./score { Tolerance }
import ./settling

with scenarios

fn fee_column(tab: BrowserTab) -> List<Text> { tab.texts(css("tbody td:last-child")) }

test "a newcomer has no scores, and signing out clears every tab" with test_tabs {
  play(() => {
    tab = open_tab("/")
    expect tab.count(css(".steps li")) == 4
    join_by_form(tab, "ann")
    expect tab.is_visible("No scores yet")
    open_tab("/").click("Sign out")
    expect tab.is_visible("Sign in") and not tab.is_visible("No scores yet")
    expect anonymous().send(Server.overview.scores()) fails e and e.kind is :signed_out
  })
}

// Oldest first, there's one score to grade, one withdrawn, one being sampled, one on offer, one in
// a full grading, one paid, and three settled, of which the last is in pounds.
fn busy_house() -> House {
  house = House()
  _ = house.new_score()
  house.office.send(Server.commissions.withdraw(house.new_score()))
  _ = (house.locked_score(), house.offered_score())
  house.ann.send(Server.settling.ask_for_full(house.offered_score(), ""))
  house.office.send(Server.payments.record(house.accepted_score(), ""))
  _ = (house.accepted_score(), house.accepted_score())
  in_pounds = Rates { ..starting_rates, currency: :gbp, moderate: 20.00 }
  _ = house.office.send(Server.rate_card.update(Edit.of(starting_rates, in_pounds)))
  _ = house.accepted_score()
  house
}

test "the list has each score's stage and fee, newest first, and totals them by currency"
    with test_tabs {
  play(() => {
    tab = busy_house().ann.open_tab("/")
    expect tab.texts(css("tbody .badge")) == [
      "Settled", "Settled", "Settled", "Paid", "Full grading", "Fee offered", "Sample check",
      "Withdrawn", "With engraver",
    ]
    expect fee_column(tab) == [
      "£138.00", "€132.00", "€132.00", "€132.00", "about €148.00", "€132.00", "about €156.00", "—",
      "about €108.00",
    ]
    expect tab.texts(css("tbody td:last-child .muted"))
      == ["about €148.00", "about €156.00", "about €108.00"]
    expect tab.texts(css(".stats dd"))
      == ["about €412.00", "€132.00", "€264.00 + £138.00", "€132.00"]
  })
}

test "each person is shown what's waiting for them, oldest first" with test_tabs {
  play(() => {
    house = busy_house()
    errands = css(".errands strong")
    expect house.ann.open_tab("/").texts(errands) == ["Grade your pages", "Decide on the fee"]
    expect house.ed.open_tab("/").texts(errands) == ["Grade the sample", "Grade the other pages"]
    expect house.office.open_tab("/").texts(errands) == List.filled(3, Text("Record the payment"))
  })
}

// ## Estimates

const how_estimates_are_made = "Estimates price each page at the best grade that you can see: the editor's, else the engraver's, else C."

// The totals that aren't a dash.
fn totals(tab: BrowserTab) -> List<Text> {
  (names, sums) = (tab.texts(css(".stats dt")), tab.texts(css(".stats dd")))
  expect tab.is_visible(how_estimates_are_made) == names.has("In progress")
  List.filled_by(names.size, i => "{names[i]}: {sums[i]}").filter(total => not total.ends_with("—"))
}

// The manager's, the engraver's and the editor's.
fn open_lists(house: House) -> (BrowserTab, BrowserTab, BrowserTab) {
  (house.office.open_tab("/"), house.ann.open_tab("/"), house.ed.open_tab("/"))
}

test "a new score has an estimate for everyone, and a total for all but the editor" with test_tabs {
  play(() => {
    house = House()
    _ = house.new_score()
    (office, ann, ed) = open_lists(house)
    for tab in [office, ann, ed] { expect fee_column(tab) == ["about €108.00"] }
    for tab in [office, ann] {
      expect tab.texts(css(".stats dt"))
        == ["In progress", "On offer", "Settled, to be paid", "Paid"]
      expect totals(tab) == ["In progress: about €108.00"]
    }

    expect ed.count(css(".stats")) == 0 and not ed.is_visible(how_estimates_are_made)
  })
}

test "an open list follows the engraver's grades, until the sample gives it a fee" with test_tabs {
  tolerance: Tolerance? = if each(false, true) { 18 } else { none }
  play(() => {
    house = House()
    id = house.commission(house.trio(tolerance: tolerance))
    (office, ann, ed) = open_lists(house)
    grade(house.ann, id, "AEE---")
    wait(2s)
    expect fee_column(ann) == ["about €138.00"] and totals(ann) == ["In progress: about €138.00"]
    grade(house.ann, id, "DDDDDD")
    wait(2s)
    expect fee_column(ann) == ["about €156.00"]
    house.ann.send(locking(house.ann, id))
    wait(2s)
    expect fee_column(ann) == ["about €156.00"]
    kill()
    start([])
    for tab in [office, ann, ed] { tab.reload() }
    expect fee_column(ann) == ["about €156.00"]
    expect fee_column(office) == ["about €108.00"] and fee_column(ed) == ["about €108.00"]

    grade(house.ed, id, "CD")
    house.ed.send(finishing_sample(house.ed, id))
    wait(2s)
    for tab in [office, ann, ed] { expect fee_column(tab) == ["€132.00"] }
    heading = if tolerance is none { "On offer" } else { "Held for review" }
    for tab in [office, ann] {
      expect totals(tab) == ["{heading}: €132.00"] and not tab.is_visible("In progress")
    }
  })
}

test "a full grading has an estimate in place of the fee, until it's finished" with test_tabs {
  is_ordered = each(false, true)
  play(() => {
    house = House()
    id = if is_ordered { house.held_score() } else { house.offered_score() }
    if is_ordered {
      house.office.send(Server.reviews.order_full(id, "Too far apart."))
    } else {
      house.ann.send(Server.settling.ask_for_full(id, ""))
    }

    (office, ann, ed) = open_lists(house)
    for tab in [office, ann, ed] { expect fee_column(tab) == ["about €148.00"] }
    grade(house.ed, id, "BB--")
    wait(2s)
    expect fee_column(ed) == ["about €120.00"]
    for tab in [office, ann] { expect totals(tab) == ["In progress: about €148.00"] }
    grade(house.ed, id, "--CE")
    house.ed.send(finishing_full(house.ed, id))
    wait(2s)
    for tab in [office, ann, ed] { expect fee_column(tab) == ["€124.00"] }
    expect totals(office) == ["Settled, to be paid: €124.00"]
  })
}

test "the list follows a corrected page count, and a withdrawn score has a dash" with test_tabs {
  play(() => {
    house = House()
    id = house.new_score()
    house.correct(id, page_count: 10)
    office = house.office.open_tab("/")
    expect fee_column(office) == ["about €180.00"]
    house.office.send(Server.commissions.withdraw(id))
    wait(2s)
    expect fee_column(office) == ["—"] and totals(office) == []
    expect not office.is_visible("In progress")

    shortened = house.new_score()
    grade(house.ann, shortened, "EEEEEE")
    house.correct(shortened, page_count: 4)
    expect fee_column(house.ann.open_tab("/")) == ["about €152.00", "—"]
  })
}

fn commission_the_longest_in_pounds(house: House) {
  in_pounds = Rates { ..starting_rates, currency: :gbp, moderate: 20.00 }
  _ = house.office.send(Server.rate_card.update(Edit.of(starting_rates, in_pounds)))
  _ = house.commission(house.trio(page_count: 2_000))
}

test "each estimate is at its score's own prices, and currencies aren't added together"
    with test_tabs {
  play(() => {
    house = House()
    _ = house.new_score()
    commission_the_longest_in_pounds(house)
    tab = house.office.open_tab("/")
    expect fee_column(tab) == ["about £40,000.00", "about €108.00"]
    expect totals(tab) == ["In progress: about €108.00 + £40,000.00"]
  })
}

// Neither their ages nor their texts are in the order of their amounts.
fn house_with_a_hold() -> House {
  house = House()
  _ = (house.new_score(), house.commission(house.trio(page_count: 10)))
  _ = house.held_score()
  house
}

test "estimates sort among the fees by their amounts, and a withdrawn score goes last"
    with test_tabs {
  play(() => {
    house = house_with_a_hold()
    house.office.send(Server.commissions.withdraw(house.new_score()))
    tab = house.office.open_tab("/")
    tab.click("Fee")
    expect fee_column(tab) == ["about €108.00", "€132.00", "about €180.00", "—"]
    tab.click("Fee")
    expect fee_column(tab) == ["about €180.00", "€132.00", "about €108.00", "—"]
  })
}

test "all five totals fit on a phone, even with a long one" with test_tabs {
  has_pounds = each(false, true)
  play(() => {
    house = house_with_a_hold()
    if has_pounds { commission_the_longest_in_pounds(house) }
    tab = house.office.open_tab("/")
    expect tab.count(css(".stats dt")) == 5
      and totals(tab) == [
        "In progress: about €288.00{if has_pounds { " + £40,000.00" } else { "" }}",
        "Held for review: €132.00",
      ]
    for width in [320, 390, 641, 1280] {
      tab.resize(width, 800)
      for part in ["html", ".stats", ".stats div", ".stats dd"] {
        expect (width, part, tab.overflows_horizontally(css(part))) == (width, part, false)
      }
    }
  })
}
