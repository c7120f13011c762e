import tasks
import test_tabs { css }
import server/scenarios { becomes_true, kill, start, wait }
import ../share/stages { Deed }
import ./house { House, finishing_full, finishing_sample, grade, letters }
import ./main { play }
import ./reviews
import ./score { Tolerance }
import ./scores

with scenarios

fn fee(house: House, id: Str) -> Int? { house.ann.send(Server.scores.one(id)).fee }

test "an accepted fee is final" {
  play(() => {
    house = House()
    id = house.offered_score()
    house.ann.send(Server.settling.accept(id))
    expect house.ann.send(Server.settling.ask_for_full(id, "")) fails e
      and e.message == "You can't ask for a full grading now. The fee is settled."
    expect letters(house.ed, id) == "" and fee(house, id) == 132_00
  })
}

test "a full grading gives the exact sum, whether that's lower or higher" {
  (rest, exact) = each(("AABB", 84_00), ("EEED", 184_00))
  play(() => {
    house = House()
    id = house.offered_score()
    house.ann.send(Server.settling.ask_for_full(id, ""))
    expect fee(house, id) is none
    grade(house.ed, id, rest)
    house.ed.send(finishing_full(house.ed, id))
    kill()
    start([])
    expect fee(house, id) == exact
    expect house.ann.send(Server.settling.accept(id)) fails e and e.kind is :invalid
  })
}

test "asking for a full grading gives up the scaled fee at once" {
  play(() => {
    house = House()
    id = house.offered_score()
    house.ann.send(Server.settling.ask_for_full(id, ""))
    expect house.ann.send(Server.settling.accept(id)) fails e
      and e.message
        == "You can't accept the fee now. The engraver has asked for every page to be graded."
  })
}

test "in a full grading the sample's grades stand, and every other page needs one" {
  play(() => {
    house = House()
    id = house.offered_score()
    house.ann.send(Server.settling.ask_for_full(id, ""))
    expect letters(house.ed, id) == "----"
    grade(house.ed, id, "AAA-")
    expect house.ed.send(finishing_full(house.ed, id)) fails e
      and e.message.ends_with("has no grade yet.")

    house.ed.send(Server.desk.set_grade(id, 1, 6, :open))
    house.ed.send(finishing_full(house.ed, id))
    expect fee(house, id) == 18_00 + 26_00 + 4 * 8_00
    expect house.ed.send(Server.desk.set_grade(id, 1, 6, :crowded)) fails e and e.kind is :forbidden
  })
}

test "only the engraver chooses, once there's an offer, and only the editor grades in full" {
  play(() => {
    house = House()
    expect house.ann.send(Server.settling.accept(house.locked_score())) fails e
      and e.kind is :invalid
    id = house.offered_score()
    for other in [copy house.ed, copy house.office] {
      expect other.send(Server.settling.accept(id)) fails e and e.kind is :forbidden
      expect other.send(Server.settling.ask_for_full(id, "")) fails e and e.kind is :forbidden
    }

    expect house.ed.send(finishing_full(house.ed, id)) fails e and e.kind is :invalid
    house.ann.send(Server.settling.ask_for_full(id, ""))
    grade(house.ed, id, "AAAA")
    for other in [copy house.ann, copy house.office] {
      expect other.send(finishing_full(house.ed, id)) fails e and e.kind is :forbidden
      expect other.send(Server.desk.set_grade(id, 1, 6, :crowded)) fails e and e.kind is :forbidden
    }
  })
}

test "if both choices arrive at the same time, just one is taken" {
  play(() => {
    simulate(only: [], () => {
      house = House()
      id = house.offered_score()
      choices = [Server.settling.accept(id), Server.settling.ask_for_full(id, "")]
      replies = tasks.map_index(2, i => house.ann.post_call(choices[i]))
      expect replies.count(reply => reply.status() == 200) == 1
      expect fee(house, id) == if replies[0].status() == 200 { some(132_00) } else { none }
    })
  })
}

test "a fee is accepted once, even if the server crashes or its disk fails" {
  play(() => {
    house = House()
    id = house.offered_score()
    same_call = house.ann.with_header("idempotency-key", "accepting")
    simulate(() => {
      _ = same_call.post_call(Server.settling.accept(id))
      wait(2s)  // so that faults also strike what the server does in the background
    })

    same_call.send(Server.settling.accept(id))
    expect fee(house, id) == 132_00 and house.deeds(id).count(deed => deed is :accept) == 1
  })
}

test "if every page was drawn, the fee is already exact" {
  play(() => {
    house = House()
    id = house.locked_score("AE", house.trio(page_count: 2))
    grade(house.ed, id, "BC")
    house.ed.send(finishing_sample(house.ed, id))
    expect house.ann.send(Server.scores.one(id)).deeds == [Deed.accept]
    expect house.ann.send(Server.settling.ask_for_full(id, "")) fails e
      and e.message == "Every page was in the sample, so this fee is already the exact sum."
    house.ann.send(Server.settling.accept(id))
    expect fee(house, id) == 30_00
  })
}

// ## Through the page

test "the engraver accepts, and the editor's screen follows" with test_tabs {
  play(() => {
    house = House()
    id = house.offered_score()
    (studio, reading_room) = (house.ann.open_tab("/scores/{id}"), house.ed.open_tab("/scores/{id}"))
    expect not reading_room.is_visible("Accept €132.00")
    studio.click("Accept €132.00")
    studio.click("Not yet")
    expect studio.texts(css("[aria-current=step]")) == ["Fee offered"]
    studio.click("Accept €132.00")
    studio.click("Accept")
    expect becomes_true(5s, () => reading_room.is_visible("Accepted fee"))
    expect reading_room.texts(css(".fee")) == ["€132.00"]
    expect reading_room.texts(css(".reached"))
      == ["With engraver", "Sample check", "Fee offered", "Settled"]
  })
}

test "the engraver is warned, asks for a full grading, and gets the lower sum" with test_tabs {
  play(() => {
    house = House()
    id = house.offered_score()
    studio = house.ann.open_tab("/scores/{id}")
    studio.click("Ask for a full grading")
    expect studio.is_visible("even if that's less than €132.00.")
    expect studio.texts(css(".outcomes dd")) == ["€148.00", "€76.00", "€196.00"]
    studio.type("Remark for the editor (optional)", "See the cadenza.")
    studio.click("Give up the offer and ask")
    expect studio.count(css(".fee")) == 0 and studio.is_visible("Ed is grading the other pages")

    reading_room = house.ed.open_tab("/scores/{id}")
    expect reading_room.is_visible("See the cadenza.")
    expect reading_room.has_text(css(".next-step"), "which leaves 4 pages.")
    reading_room.click("Open the desk")
    for key in ["a", "b", "b", "d"] { reading_room.press(key) }
    reading_room.click("Finish the full grading")
    reading_room.click("Hand in")

    expect becomes_true(5s, () => studio.texts(css(".fee")) == ["€102.00"])
    expect studio.texts(css(".compared")) == ["−€54.00 against the engraver's grades"]
    expect studio.texts(css(".working small"))
      == ["1 × A at €8.00", "2 × B at €12.00", "1 × C at €18.00", "2 × D at €26.00"]
    expect studio.texts(css(".working b")) == ["€8.00", "€24.00", "€18.00", "€52.00"]
    expect studio.texts(css(".reached"))[3..] == ["Full grading", "Settled"]
    expect studio.texts(css(".given-up del")) == ["€132.00"]
    expect studio.texts(css("#others tbody .danger")) == ["−€18.00", "−€14.00", "−€14.00"]
    expect not studio.has_text(css("#others"), "Agreed")
    expect studio.texts(css(".tile:not(.drawn) i")) == ["A", "B", "B", "D"]
  })
}

test "graders who agree on every page are told so, before and after a full grading" with test_tabs {
  play(() => {
    house = House()
    id = house.sampled_score("DD")
    tab = house.ann.open_tab("/scores/{id}")
    expect tab.texts(css(".fee, .compared"))
      == ["€156.00", "Just what the engraver's grades add up to"]
    tab.click("Ask for a full grading")
    tab.click("Give up the offer and ask")
    grade(house.ed, id, "DDDD")
    house.ed.send(finishing_full(house.ed, id))
    wait(2s)
    expect tab.texts(css(".statement h2, .fee, .working small"))
      == ["Fee after a full grading", "€156.00", "6 × D at €26.00"]
    expect tab.texts(css("#others h2")) == ["Other pages that were graded differently"]
    expect tab.has_text(css("#others"), "The two agree on all of them.")
    expect tab.texts(css(".next-step h2, .next-step p, .next-step button"))
      == ["The fee is settled", "The house has yet to record its payment."]
  })
}

test "an acceptance that's overtaken from another device is refused, in words" with test_tabs {
  play(() => {
    house = House()
    id = house.offered_score()
    laptop = house.ann.open_tab("/scores/{id}")
    laptop.click("Accept €132.00")
    laptop.set_network(:late_request(2s))
    laptop.click("Accept")
    house.ann.send(Server.settling.ask_for_full(id, ""))
    wait(5s)
    expect laptop.has_text(css("body"), "You can't accept the fee now.")
    expect fee(house, id) is none
  })
}

// ## What an offer promises

test "an offer on a sample of every page says only that the engraver can accept" with test_tabs {
  (page_count, sample_size, grades, offered, words) = each(
    (3, 3, "DDC", "€70.00", "Only the engraver can accept it."),
    (6, 2, "DC", "€132.00", "Only the engraver can accept it, or ask for every page to be graded."),
  )
  play(() => {
    house = House()
    id = house.sampled_score(grades, house.trio(page_count: page_count, sample_size: sample_size))
    for reader in [copy house.office, copy house.ed] {
      tab = reader.open_tab("/scores/{id}")
      expect tab.texts(css(".fee")) == [offered] and tab.texts(css(".next-step p")) == [words]
    }
  })
}

fn speaks_of_a_full_grading(words: [Text]) -> Bool {
  said = words.join(" ").lower_ascii()
  said.contains("full grading") or (said.contains("every page") and said.contains("graded"))
}

test "whoever reads of an offer hears of a full grading just if the server would grant one"
    with test_tabs {
  set_time_limit(2m)
  (page_count, sample_size) = (each(1, 2, 3), each(1, 2, 50))
  tolerance: Tolerance? = each(none, 0)
  play(() => {
    house = House()
    commission = house.trio(page_count: page_count, sample_size: sample_size, tolerance: tolerance)
    id = house.sampled_score("C", commission)
    _ = house.office.post_call(Server.reviews.release(id, ""))  // in case it's held

    tabs = [copy house.office, copy house.ed, copy house.ann].map(it => it.open_tab("/scores/{id}"))
    var heard = tabs.map(tab => speaks_of_a_full_grading(tab.texts(css(".next-step"))))
    tabs[2].click(css(".next-step .primary"))
    heard.push(speaks_of_a_full_grading(tabs[2].texts(css("dialog"))))

    is_granted = house.ann.post_call(Server.settling.ask_for_full(id, "")).status() == 200
    expect heard == List.filled(4, is_granted)
  })
}

test "a fee on every page is offered as exact, whatever the gap" with test_tabs {
  play(() => {
    house = House()
    id = house.sampled_score("AA", house.trio(page_count: 2, tolerance: 0))
    tab = house.ann.open_tab("/scores/{id}")
    expect tab.texts(css(".next-step h2, .next-step p, .next-step button"))
      == ["Your fee is ready", "Every page was drawn, so this is the exact sum.", "Accept €16.00"]
    expect tab.texts(css("#gap p")) == [
      "225% is over the tolerance of 0%. Every page was drawn, so the fee is exact and is never held.",
    ]
    tab.click("Accept €16.00")
    expect tab.texts(css("dialog h2, dialog p")) == ["Accept €16.00?", "This settles the fee."]
  })
}
