import tasks
import test_tabs { css }
import server/scenarios { checkpoint, kill, start, wait }
import ../share/stages { Deed, Stage }
import ./desk
import ./house { House, finishing_full, grade, turns }
import ./mailbox { mail_to }
import ./main { play }
import ./payments
import ./people { invited }
import ./score { Tolerance }
import ./scores
import ./settling

with scenarios

fn stage_and_fee(house: House, id: Str) -> (Stage, Int?) {
  score = house.ann.send(Server.scores.one(id))
  (score.stage, score.fee)
}

// ## The hold

data Sample { tolerance: Tolerance?, grades: Text, page_count: Int = 6 }

const samples: List<(Sample, Stage, Int)> = [
  (Sample { tolerance: 19, grades: "CD" }, :offered, 132_00),
  (Sample { tolerance: 18, grades: "CD" }, :held, 132_00),
  (Sample { tolerance: 52, grades: "BE" }, :offered, 150_00),
  (Sample { tolerance: 51, grades: "BE" }, :held, 150_00),
  (Sample { tolerance: 0, grades: "DD" }, :offered, 156_00),
  (Sample { tolerance: 100, grades: "AA" }, :held, 48_00),
  (Sample { tolerance: 25, grades: "EE" }, :held, 228_00),
  (Sample { tolerance: none, grades: "EE" }, :offered, 228_00),
  (Sample { tolerance: 0, grades: "AA", page_count: 2 }, :offered, 16_00),
]

test "a fee is held if the gap is over the tolerance, unless every page was drawn" {
  (sample, stage, fee) = samples[each(0..samples.size)]
  play(() => {
    house = House()
    id = house.sampled_score(
      sample.grades,
      house.trio(page_count: sample.page_count, tolerance: sample.tolerance),
    )
    expect stage_and_fee(house, id) == (stage, fee)
  })
}

test "a held fee is totaled apart, and can't be accepted or paid" with test_tabs {
  play(() => {
    house = House()
    id = house.held_score()
    _ = house.sampled_score("AA", house.trio(tolerance: 100))
    _ = house.sampled_score("BE", house.trio(tolerance: 52))
    for client in [copy house.ann, copy house.office] {
      list = client.open_tab("/")
      expect list.texts(css("tbody .badge")) == ["Fee offered", "Fee held", "Fee held"]
      expect list.texts(css(".stats dt"))[..2] == ["Held for review", "On offer"]
      expect list.texts(css(".stats dd")) == ["€180.00", "€150.00", "—", "—"]
    }

    expect turns(house.ann) == ["Decide on the fee"] and turns(house.ed) == []
    expect turns(house.office) == ["Review the fee", "Review the fee"]
    expect house.ann.send(Server.settling.accept(id)) fails e
      and e.message == "You can't accept the fee now. The fee is held for a manager to review."
    expect house.office.send(Server.payments.record(id, "")) fails e and e.kind is :invalid
  })
}

test "everyone on a held score sees all that an offer shows, and why it's held" with test_tabs {
  play(() => {
    house = House()
    id = house.held_score()
    for client in [copy house.ann, copy house.ed, copy house.office] {
      tab = client.open_tab("/scores/{id}")
      expect tab.texts(css(".statement h2, .fee")) == ["Fee held for review", "€132.00"]
      expect tab.texts(css(".statement b")) == ["€156.00", "€44.00", "€52.00", "€132.00"]
      expect tab.texts(css(".drawn i")) == ["C", "D"] and tab.count(css("#sample tbody tr")) == 2
      expect tab.texts(css("#gap p")) == ["19% is over the tolerance of 18%."]
      expect tab.texts(css("#gap b")) == ["€8.00", "€44.00", "19%"]
      expect tab.has_text(css(".next-step"), "gap of 19% is over the tolerance of 18%.")
      expect tab.texts(css(".reached")) == ["With engraver", "Sample check", "Fee held"]
    }
  })
}

test "the engraver of a held fee has no turn, but may ask for a full grading" with test_tabs {
  play(() => {
    house = House()
    id = house.sampled_score("AA", house.trio(tolerance: 100))
    wait(10s)
    (since, studio) = (checkpoint(), house.ann.open_tab("/scores/{id}"))
    expect studio.texts(css(".next-step button")) == ["Ask for a full grading"]
    expect studio.count(css(".yours")) == 0 and turns(house.ann) == []
    studio.click("Ask for a full grading")
    studio.click("Give up the held fee and ask")
    expect mail_to("ed", since) == ["The engraver has asked for a full grading: Trio"]
    expect turns(house.office) == []
    expect house.office.send(Server.reviews.release(id, "")) fails e
      and e.message
        == "You can't release the fee now. The engraver has asked for every page to be graded."

    grade(house.ed, id, "DDDD")
    house.ed.send(finishing_full(house.ed, id))
    expect stage_and_fee(house, id) == (:settled, 120_00)
    studio.reload()
    expect studio.texts(css(".reached"))[2..] == ["Fee held", "Full grading", "Settled"]
    expect studio.texts(css("#gap p")) == ["225% is over the tolerance of 100%."]
  })
}

// ## The release

test "a hold outlasts a restart, and a release puts the same fee on offer" with test_tabs {
  play(() => {
    house = House()
    id = house.held_score()
    wait(10s)
    kill()
    start([])
    expect stage_and_fee(house, id) == (:held, 132_00)

    (since, office) = (checkpoint(), house.office.open_tab("/"))
    office.click(css(".errands a"))
    office.click("Release the fee")
    expect office.is_visible("Offer Ann €132.00?")
    office.type("Remark for the engraver (optional)", "Close enough.")
    office.click("Release it")
    expect office.texts(css(".statement h2, .fee")) == ["Fee on offer", "€132.00"]
    expect office.texts(css(".history p")).last() == "Admin released the fee"
    expect office.texts(css(".history blockquote")) == ["Close enough."]
    expect mail_to("ann", since) == ["Your fee is ready for your decision: Trio"]
    expect turns(house.office) == [] and turns(house.ann) == ["Decide on the fee"]

    house.ann.send(Server.settling.accept(id))
    expect stage_and_fee(house, id) == (:settled, 132_00)
    expect house.deeds(id) == [:commission, :lock, :finish_sample, :release, :accept]
  })
}

test "a held score that needs an editor shows both, and stays held with a new one" with test_tabs {
  play(() => {
    house = House()
    (_, id) = (invited("Flo", :editor), house.held_score())
    wait(10s)
    since = checkpoint()
    house.office.send(Server.people.set_role(house.ann_id, :manager))
    house.office.send(Server.people.set_disabled(house.ed_id, true))
    expect turns(house.ann) == []
    expect house.ann.open_tab("/scores/{id}").texts(css(".next-step h2, .next-step button"))
      == ["The fee is held for review", "Ask for a full grading"]
    expect turns(house.office) == ["Review the fee", "Choose a new editor"]

    office = house.office.open_tab("/scores/{id}")
    expect office.texts(css(".yours h2")) == ["Review the fee", "Choose a new editor"]
    office.click("Choose an editor")
    office.type("New editor", "flo@example.com")
    office.click("Hand it over")
    expect office.texts(css(".next-step h2")) == ["Review the fee"]
    wait(10s)
    expect stage_and_fee(house, id) == (:held, 132_00) and since.outgoing_calls("MAIL").is_empty()
  })
}

// ## The order

const reason_field = "Reason, for everyone on the score"

test "a manager sees the least and the most, gives a reason, and the exact sum is the fee"
    with test_tabs {
  play(() => {
    house = House()
    id = house.sampled_score("EE", house.trio(tolerance: 25))
    for blank in ["", " \n", "\u{a0}\u{3000}"] {
      expect house.office.send(Server.reviews.order_full(id, blank)) fails e and e.kind is :invalid
    }

    wait(10s)
    (since, office) = (checkpoint(), house.office.open_tab("/scores/{id}"))
    office.click("Order a full grading")
    expect office.texts(css(".outcomes dd")) == ["€108.00", "€228.00"]
    office.click("Order it")
    expect office.has_text(css("dialog"), "Give a reason for the full grading.")
    office.type(reason_field, "Far from the engraver's grades")
    office.click("Order it")
    expect office.texts(css(".history p")).last() == "Admin ordered a full grading"
    expect office.texts(css(".history blockquote")) == ["Far from the engraver's grades"]
    for name in ["ann", "ed"] {
      expect mail_to(name, since) == ["The house has ordered a full grading: Trio"]
    }

    expect turns(house.office) == [] and turns(house.ed) == ["Grade the other pages"]
    grade(house.ed, id, "BBCE")
    house.ed.send(finishing_full(house.ed, id))
    expect stage_and_fee(house, id) == (:settled, 156_00)
    expect house.deeds(id) == [:commission, :lock, :finish_sample, :order_full, :finish_full]
  })
}

test "if one page wasn't drawn, everyone is told so, and what it could come to" with test_tabs {
  play(() => {
    house = House()
    id = house.sampled_score("CD", house.trio(page_count: 3, tolerance: 0))
    expect stage_and_fee(house, id) == (:held, 66_00)
    (office, studio) = (house.office.open_tab("/scores/{id}"), house.ann.open_tab("/scores/{id}"))
    office.click("Order a full grading")
    expect office.has_text(css("dialog"), "The editor will grade the other 1 page.")
    expect office.texts(css(".outcomes dd")) == ["€52.00", "€82.00"]
    studio.click("Ask for a full grading")
    expect studio.has_text(css("dialog"), "Ed will grade the other 1 page.")
    expect studio.texts(css(".outcomes dd")) == ["€70.00", "€52.00", "€82.00"]

    office.type(reason_field, "Too far apart.")
    office.click("Order it")
    expect house.ed.open_tab("/scores/{id}").texts(css(".next-step p"))
      == ["The house has ordered a full grading. The sample's grades stand, which leaves 1 page."]
  })
}

test "no screen or refusal says that the engraver asked for what the house ordered" with test_tabs {
  is_finished = each(false, true)
  play(() => {
    house = House()
    id = house.held_score()
    house.office.send(Server.reviews.order_full(id, "Too far apart."))
    grade(house.ed, id, "AAAA")
    if is_finished { house.ed.send(finishing_full(house.ed, id)) }
    for client in [copy house.ann, copy house.ed, copy house.office] {
      tab = client.open_tab("/scores/{id}")
      expect tab.has_text(css(".given-up"), "was set aside when the house ordered a full grading.")
      expect not tab.texts(css("[aria-label=Progress] li")).has("Fee offered")
      for address in ["/scores/{id}", "/scores/{id}/desk", "/scores/{id}/pages/1", "/"] {
        tab.visit(address)
        expect not tab.screen().contains("asked") and not tab.screen().contains("given up")
      }
    }

    why = if is_finished { "The fee is settled." } else { "The house has ordered a full grading." }
    for call in [
      Server.settling.accept(id),
      Server.settling.ask_for_full(id, ""),
      Server.desk.set_grade(id, 1, 6, :open),
    ] {
      expect house.ann.send(call) fails e and e.message.ends_with(why)
    }

    expect house.office.send(Server.reviews.release(id, "")) fails e and e.message.ends_with(why)
  })
}

test "a fee that's on offer can't be ordered to a full grading" {
  (tolerance, grades, page_count) =
    each<(Tolerance?, Text, Int)>((0, "AA", 2), (none, "EE", 6), (19, "CD", 6))
  play(() => {
    house = House()
    id = house.sampled_score(grades, house.trio(page_count: page_count, tolerance: tolerance))
    expect house.office.send(Server.reviews.order_full(id, "Too dear.")) fails e
      and e.kind is :invalid
    house.ann.send(Server.settling.accept(id))
  })
}

// ## Choices that meet

test "an order from a screen that still showed the hold is refused, saying why" with test_tabs {
  play(() => {
    house = House()
    ((mo, _), id) = (invited("Mo", :manager), house.held_score())
    late = mo.open_tab("/scores/{id}")
    late.click("Order a full grading")
    late.type(reason_field, "Too far apart.")
    late.set_network(:late_request(2s))
    late.click("Order it")
    house.office.send(Server.reviews.release(id, ""))
    wait(5s)
    expect late.has_text(
      css("body"),
      "You can't order a full grading now. The fee has been released",
    )
    house.ann.send(Server.settling.accept(id))
    expect stage_and_fee(house, id) == (:settled, 132_00)
    expect house.deeds(id) == [:commission, :lock, :finish_sample, :release, :accept]
  })
}

test "of choices that arrive together, the first stands, and only one that still fits follows it" {
  play(() => {
    house = House()
    ((mo, _), id) = (invited("Mo", :manager), house.held_score())
    choices = [
      (copy house.office, Deed.release, Server.reviews.release(id, "")),
      (copy mo, Deed.order_full, Server.reviews.order_full(id, "Too far apart.")),
      (copy house.ann, Deed.ask_for_full, Server.settling.ask_for_full(id, "")),
      (copy house.ann, Deed.accept, Server.settling.accept(id)),
    ]
    replies =
      simulate(only: [], () => tasks.map_index(4, i => choices[i].0.post_call(choices[i].2)))
    saved = house.deeds(id)[3..]
    fair: List<List<Deed>> = [
      [:order_full],
      [:ask_for_full],
      [:release, :ask_for_full],
      [:release, :accept],
    ]
    expect fair.any(deeds => deeds == saved)
    for i, choice in choices {
      expect replies[i].status() == if saved.has(choice.1) { 200 } else { 400 }
    }
  })
}

test "a review is saved once, even if the server crashes or its disk fails" {
  is_release = each(true, false)
  play(() => {
    house = House()
    id = house.held_score()
    review = if is_release {
      Server.reviews.release(id, "")
    } else {
      Server.reviews.order_full(id, "Too far apart.")
    }

    same_call = house.office.with_header("idempotency-key", "reviewing")
    _ = simulate(() => same_call.post_call(review))
    same_call.send(review)
    expect house.deeds(id)[3..] == [if is_release { Deed.release } else { Deed.order_full }]
  })
}
