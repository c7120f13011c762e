import calls { Edit }
import tasks
import test_tabs { css }
import server/backend { fake_user }
import server/saved_state { fake_tx }
import server/scenarios { becomes_true, kill, start, wait }
import ../share/grades { Grade }
import ../share/rates { Rates, starting_rates }
import ../share/stages { Deed }
import ./commissions
import ./house { House, finishing_sample, grade, letters, locking }
import ./main { play }
import ./rate_card
import ./score { Details, Terms }
import ./scores { Scaling }

with scenarios

test "locking draws a sample, and puts just those pages on the editor's desk" with test_tabs {
  play(() => {
    house = House()
    id = house.new_score()
    grade(house.ann, id, "ABCDE")
    tab = house.ann.open_tab("/scores/{id}/desk")
    expect tab.is_disabled("Lock my grades")
    tab.press("e")
    tab.click("Lock my grades")
    expect tab.has_text(css("dialog"), "You value these 6 pages at €140.00.")
    expect tab.has_text(css("dialog"), "6 pages with no picture")
    tab.click("Lock and draw")

    drawn = house.drawn(id)
    expect drawn.size == 2 and tab.address() == "/scores/{id}"
    expect tab.count(css(".drawn")) == 0
    expect house.ed.open_tab("/scores/{id}").texts(css(".drawn small"))
      == drawn.map(page => "{page}")
    expect tab.texts(css(".tile b")).join("") == "ABCDEE"
    expect house.ed.send(Server.desk.open(id)).marks
      == drawn.map(page => Mark { page, grade: none })

    undrawn = if drawn.has(1) {
      if drawn.has(2) { 3 } else { 2 }
    } else {
      1
    }

    expect house.ed.send(Server.desk.set_grade(id, undrawn, undrawn, :open)) fails e
      and e.kind is :invalid
  })
}

test "a score of one page is spoken of as one page, whatever sample was agreed" with test_tabs {
  play(() => {
    house = House()
    tab = house.ann.open_tab(
      "/scores/{house.commission(house.trio(page_count: 1, sample_size: 5))}"
    )
    expect tab.texts(css(".terms dd")) == ["Ann", "Ed", "1", "1"]
    expect tab.has_text(
      css(".next-step"),
      "Ed will grade 1 page drawn at random, without seeing yours.",
    )
    tab.click("Open the desk")
    tab.press("e")
    tab.click("Lock my grades")
    expect tab.has_text(css("dialog"), "You value this page at €38.00.")
    expect tab.is_visible("The editor will need your proofs for 1 page with no picture.")
  })
}

test "grades can't be locked while a page has none, or by anyone but the engraver" {
  play(() => {
    house = House()
    id = house.new_score()
    grade(house.ann, id, "ABC-EE")
    expect house.ann.send(locking(house.ann, id)) fails e
      and e.message == "Page 4 has no grade yet."
    grade(house.ann, id, "ABCDEE")
    for other in [copy house.ed, copy house.office] {
      expect other.send(locking(house.ann, id)) fails e
        and e.message == "Only the score's engraver can lock the grades."
    }
  })
}

test "a screen that's out of date can't lock grades that it hasn't shown" {
  play(() => {
    house = House()
    id = house.new_score()
    grade(house.ann, id, "ABCDEE")
    from_old_screen = locking(house.ann, id)
    grade(house.ann, id, "AAAAAA")
    expect house.ann.send(from_old_screen) fails e and e.code == "changed_elsewhere"
  })
}

test "once locked, the grades and the sample stay, and the score can't be withdrawn" {
  play(() => {
    house = House()
    id = house.commission(house.trio(page_count: 200))
    house.ann.send(Server.desk.set_grade(id, 1, 200, :light))
    lock = locking(house.ann, id)
    house.ann.send(lock)
    drawn = house.drawn(id)
    kill()
    start([])
    expect house.ann.send(lock) fails e and e.message.starts_with("You can't lock the grades now.")
    expect house.ann.send(Server.desk.set_grade(id, 1, 200, :crowded)) fails e
      and e.kind is :forbidden
    expect house.office.send(Server.commissions.withdraw(id)) fails e and e.kind is :invalid
    expect house.drawn(id) == drawn
  })
}

test "each score gets a draw of its own" {
  play(() => {
    house = House()
    var draws = Set<List<Int>>()
    for _ in 0..3 {
      draws.add(house.drawn(house.locked_score("B", house.trio(page_count: 200))))
    }

    expect draws.size == 3
  })
}

// Every lock here has the same score, id, grades, people and time, so a draw that could be worked
// out from those would always give one pair. Each of the 15 is expected 100 times, give or take 10.
test "nothing that anyone knows before the lock decides the draw" {
  var db = State {}, tx = fake_tx("ann", Moment.epoch())
  id = tx.new_id()
  db.scores.insert(id, Score {
    details: Details { title: "Trio", composer: "", page_count: 6 },
    terms: Terms { rates: starting_rates, sample_size: 2 },
    engraver_id: "ann",
    editor_id: "ed",
  })

  desk.set_grade(edit db, edit tx, id, 1, 6, :light)
  shown = Seen.of(desk.open(fake_user("ann"), db, id).marks)
  var counts = Map<List<Int>, Int>()
  for _ in 0..1_500 {
    var same_db = copy db, same_tx = fake_tx("ann", Moment.epoch())
    lock(fake_user("ann"), id, shown).value.save(fake_user("ann"), edit same_db, edit same_tx)
    counts.get_or_insert(same_db.scores.get(id)?.pages_to_grade() else [], 0) += 1
  }

  expect counts.size == 15 and counts.all((_, count) => 50 <= count <= 150)
}

test "of several locks at the same time, one draws the sample" {
  play(() => {
    simulate(only: [], () => {
      house = House()
      id = house.new_score()
      grade(house.ann, id, "ABCDEE")
      lock = locking(house.ann, id)
      replies = tasks.map_index(4, _ => house.ann.post_call(lock))
      expect replies.count(reply => reply.status() == 200) == 1
      expect house.deeds(id) == [Deed.commission, Deed.lock]
    })
  })
}

test "a lock whose reply is lost draws one sample" with test_tabs {
  play(() => {
    house = House()
    id = house.new_score()
    grade(house.ann, id, "ABCDEE")
    tab = house.ann.open_tab("/scores/{id}/desk")
    tab.click("Lock my grades")
    tab.set_network(each(:lost_request(1), :lost_reply(1), :repeat(5s)))
    tab.click("Lock and draw")
    wait(45s)
    expect tab.is_visible("Ed is grading the sample")
    expect house.deeds(id) == [Deed.commission, Deed.lock]
  })
}

// ## Finishing the sample

test "the editor sees the engraver's grades only after finishing the sample" with test_tabs {
  play(() => {
    house = House()
    id = house.locked_score("ABCDEE")
    tab = house.ed.open_tab("/scores/{id}")
    expect tab.texts(css(".tile b")).join("") == ""
    tab.click("Open the desk")
    tab.press("c")
    expect tab.is_disabled("Finish the sample")
    tab.press("d")
    expect house.ed.send(Server.scores.one(id)).pages.all(page => page.by_engraver is none)

    tab.click("Finish the sample")
    tab.type("Remark for the engraver (optional)", "Lovely spacing.")
    tab.click("Hand in")
    expect tab.texts(css(".tile b")).join("") == "ABCDEE"
    expect house.ann.open_tab("/scores/{id}").texts(css(".history blockquote"))
      == ["Lovely spacing."]
  })
}

test "the fee is scaled by the very pages that were drawn, at the score's own prices" {
  play(() => {
    house = House()
    id = house.locked_score("ABCDEE")
    raised = Rates { ..starting_rates, crowded: 50.00 }
    _ = house.office.send(Server.rate_card.update(Edit.of(starting_rates, raised)))
    drawn = house.drawn(id)
    house.ed.send(Server.desk.set_grade(id, 1, 6, :crowded))
    house.ed.send(Server.desk.set_grade(id, drawn[1], drawn[1], :open))
    house.ed.send(finishing_sample(house.ed, id))

    prices = [800, 1200, 1800, 2600, 3800, 3800]
    engravers_sample = prices[drawn[0] - 1] + prices[drawn[1] - 1]
    fee = (14_000.0 * 4_600.0 / F64(engravers_sample)).round().to_int() else never
    score = house.ann.send(Server.scores.one(id))
    expect score.scaling
      == Scaling { claimed: 14_000, editors_sample: 4_600, engravers_sample, fee }
    expect score.pages.filter_map(page => page.by_editor) == [Grade.crowded, Grade.open]
    expect house.drawn(id) == drawn
  })
}

test "only the editor finishes the sample, when it's all graded, and then can't change it" {
  play(() => {
    house = House()
    id = house.locked_score()
    grade(house.ed, id, "C-")
    expect house.ed.send(finishing_sample(house.ed, id)) fails e
      and e.message == "Page {house.drawn(id)[1]} has no grade yet."
    grade(house.ed, id, "CD")
    finish = finishing_sample(house.ed, id)
    for other in [copy house.ann, copy house.office] {
      expect other.send(finish) fails e and e.kind is :forbidden
      expect other.send(Server.desk.set_grade(id, 1, 6, :crowded)) fails e and e.kind is :forbidden
    }

    house.ed.send(finish)
    expect house.ed.send(finish) fails e and e.kind is :invalid
    expect house.ed.send(Server.desk.set_grade(id, 1, 6, :open)) fails e and e.kind is :forbidden
  })
}
