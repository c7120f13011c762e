// A lock asks the engraver to look again after someone else's change, and never after their own.
import random { Rng }
import test_tabs { BrowserTab, becomes_true, css }
import server/scenarios { wait }
import ./desk
import ./house { House, grade, letters }
import ./main { play }
import ./scores
import ./uploading { adding_picture, choose, drop, trouble }
import ./pictures

with scenarios, test_tabs

fn wait_until_sent(tab: BrowserTab) {
  expect becomes_true(1m, () => tab.count(css(".upload-queue li:not([data-stage=failed])")) == 0)
  wait(2s)
}

fn is_asked_to_look(tab: BrowserTab) -> Bool {
  tab.has_text(css("dialog"), "changed since you") and tab.has_text(css("dialog"), "try again")
}

// Presses "Lock and draw". Returns whether that locked, and otherwise expects to be asked to look.
fn locks(house: House, id: Str, tab: BrowserTab) -> Bool {
  if not tab.is_visible("Lock and draw") { tab.click("Lock my grades") }
  tab.click("Lock and draw")
  wait(3s)
  if house.office.send(Server.scores.one(id)).stage is :sampling { return true }
  expect is_asked_to_look(tab)
  false
}

type Way = page_button | batch_button | three_dropped | replaced | removed

test "the first press locks after the engraver's own pictures" {
  set_time_limit(5m)
  (way, are_pictures_first, is_slow) =
    (Way.all[each(0..Way.all.size)], each(false, true), each(false, true))
  play(() => {
    house = House()
    id = house.commission(house.trio(page_count: 3))
    tab = house.ann.open_tab("/scores/{id}/desk")
    for is_pictures_turn in [are_pictures_first, not are_pictures_first] {
      for round in 0..3 {
        if is_slow { tab.set_network(:late_reply(1s), optional: true) }
        match (is_pictures_turn, way, round) {
          (false, _, _) => tab.press("c")
          (_, :page_button | :replaced | :removed, 0) => choose(tab, "first.png")
          (_, :batch_button, 0) => choose(tab, "Trio-2.png", is_by_name: true)
          (_, :three_dropped, 0) => drop(tab, ["1.png", "2.png", "3.png"])
          (_, :replaced, 1) => choose(tab, "second.png")
          (_, :removed, 1) => tab.click("Remove picture")
          else => {}
        }

        wait_until_sent(tab)
      }
    }

    expect locks(house, id, tab)
  })
}

test "a picture from another tab, or a manager's correction, stops just the next press" {
  is_correction = each(false, true)
  play(() => {
    house = House()
    id = house.new_score()
    grade(house.ann, id, "DDDDDD")
    tab = house.ann.open_tab("/scores/{id}/desk")
    choose(tab, "first.png")
    wait_until_sent(tab)
    if is_correction {
      house.correct(id, page_count: 5)
    } else {
      choose(house.ann.open_tab("/scores/{id}/desk"), "second.png")
    }

    wait(3s)
    expect not locks(house, id, tab)
    expect locks(house, id, tab)
  })
}

// The engraver does one thing to the first two pages, and doesn't wait for a picture to arrive.
fn work(tab: BrowserTab, id: Str, edit rng: Rng, step: Int) {
  tab.click(css(".tile:nth-child({rng.between(1, 2)})"))
  trouble(tab, edit rng)
  match rng.below(6) {
    0 => tab.press("{rng.between(1, 5)}")
    1 => choose(tab, "refused {step}.txt")
    2 if tab.is_visible("Remove picture") => tab.click("Remove picture")
    3 => drop(tab, ["dropped {step} for 1.png", "dropped {step} for 2.png"])
    else => choose(tab, "chosen {step}.png")
  }

  wait(1s)
}

type Outside = nothing | grade | addition | replacement | removal | correction | several

// Page 3 starts with a picture, and page 4 with none.
fn interfere(house: House, id: Str, change: Outside) {
  if change is :grade | :several { house.ann.send(Server.desk.set_grade(id, 3, 3, :open)) }
  if change is :addition | :several { _ = house.ann.send(adding_picture(id, 4)) }
  if change is :replacement { _ = house.ann.send(adding_picture(id, 3)) }
  if change is :removal { house.ann.send(Server.pictures.remove(id, 3)) }
  if change is :correction | :several { house.correct(id, page_count: 5) }
}

test "whatever the engraver does, they're stopped once if anything else changed, and otherwise never" {
  set_time_limit(10m)
  seed = each(0..4 * Outside.all.size)
  var rng = random.new(seed)
  change = Outside.all[seed % Outside.all.size]
  play(() => {
    house = House()
    id = house.new_score()
    grade(house.ann, id, "DDDDDD")
    tab = house.ann.open_tab("/scores/{id}/desk")
    drop(tab, ["3.png"])
    wait_until_sent(tab)
    if rng.chance(0.5) { tab.reload() }
    for step in 0..rng.below(4) { work(tab, id, edit rng, step) }
    interfere(house, id, change)
    wait(2s)
    for step in 4..4 + rng.below(4) { work(tab, id, edit rng, step) }
    wait(15s)
    wait_until_sent(tab)
    tab.set_network(:ok)
    if change is not :nothing { expect not locks(house, id, tab) }
    expect locks(house, id, tab)
  })
}

type Timing = during_upload | during_late_reply | with_upload | with_press | under_question

test "a change from elsewhere stops one press, whatever the engraver is doing as it comes" {
  set_time_limit(5m)
  (change, timing) = (Outside.all[each(1..Outside.all.size)], Timing.all[each(0..Timing.all.size)])
  play(() => {
    house = House()
    id = house.new_score()
    grade(house.ann, id, "DDDDDD")
    tab = house.ann.open_tab("/scores/{id}/desk")
    choose(tab, "3.png", is_by_name: true)
    wait_until_sent(tab)
    if timing is :during_upload { tab.set_network(:late_request(3s)) }
    if timing is :during_late_reply { tab.set_network(:late_reply(3s)) }
    if timing is :during_upload | :during_late_reply { choose(tab, "slow.png") }
    if timing is :with_press | :under_question { tab.click("Lock my grades") }
    if timing is :with_press {
      tab.set_network(:late_request(1s))
      tab.click("Lock and draw")
    }

    interfere(house, id, change)
    if timing is :with_upload { choose(tab, "quick.png") }
    wait_until_sent(tab)
    if timing is :with_press {
      expect is_asked_to_look(tab)
    } else {
      expect not locks(house, id, tab)
    }

    expect locks(house, id, tab)
  })
}

test "a change from elsewhere stops one press, even if it has been undone" {
  is_picture = each(false, true)
  play(() => {
    house = House()
    id = house.new_score()
    grade(house.ann, id, "DDDDDD")
    tab = house.ann.open_tab("/scores/{id}/desk")
    interfere(house, id, if is_picture { :addition } else { :grade })
    wait(3s)
    if is_picture {
      house.ann.send(Server.pictures.remove(id, 4))
    } else {
      grade(house.ann, id, "DDD")
    }

    wait(3s)
    expect not locks(house, id, tab)
    expect locks(house, id, tab)
  })
}

test "the first press locks after a run of grades, and a visit to another screen during an upload" {
  away = each(1s, 10s)
  play(() => {
    house = House()
    id = house.new_score()
    tab = house.ann.open_tab("/scores/{id}/desk")
    tab.set_network(:late_request(8s))
    choose(tab, "slow.png")
    tab.click("Trio")
    wait(away)
    tab.back()
    tab.click("Grade a run of pages")
    tab.type("From page", "1")
    tab.type("To page", "9")
    tab.click("Apply")
    wait_until_sent(tab)
    expect locks(house, id, tab)
  })
}

test "the first press locks after a page is regraded while its run is being saved" {
  play(() => {
    house = House()
    id = house.new_score()
    tab = house.ann.open_tab("/scores/{id}/desk")
    tab.click("Grade a run of pages")
    tab.type("From page", "1")
    tab.type("To page", "6")
    tab.set_network(:late_reply(1s))
    tab.click("Apply")
    tab.click("E · Crowded")
    wait(3s)
    expect letters(house.ann, id) == "ECCCCC" and locks(house, id, tab)
  })
}

test "a grade that couldn't be saved stops just the next hand-in" {
  play(() => {
    house = House()
    id = house.locked_score()
    grade(house.ed, id, "CD")
    tab = house.ed.open_tab("/scores/{id}/desk")
    tab.set_network(:offline)
    tab.press("e")
    expect tab.texts(css(".tile b")) == ["E", "D"] and tab.is_disabled("Finish the sample")
    wait(1m)
    expect tab.texts(css(".tile b")) == ["C", "D"]

    tab.set_network(:ok)
    tab.click("Finish the sample")
    tab.click("Hand in")
    expect tab.texts(css("dialog form [role=alert]"))
      == ["These pages have changed since you saw them. Look them over, and try again."]
    tab.click("Hand in")
    expect tab.texts(css(".statement h2, .fee")) == ["Fee on offer", "€132.00"]
  })
}
