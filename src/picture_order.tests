// Pictures are sent in the background, so they can reach the server in any order.
import random { Rng }
import test_tabs { BrowserTab, css }
import server/scenarios { kill, start, wait }
import ./house { House, grade, letters, locking }
import ./main { play }
import ./uploading { adding_picture, choose, drop, picture_named, picture_on, trouble }

with scenarios, test_tabs

test "a slow picture doesn't undo what was chosen after it, unless that was refused" {
  (second, kept) =
    each(("right.png", "right.png"), ("notes.txt", "wrong.png"), ("Remove picture", "none"))
  play(() => {
    house = House()
    id = house.new_score()
    if second == "Remove picture" { _ = house.ann.send(adding_picture(id, 1)) }
    tab = house.ann.open_tab("/scores/{id}/desk")
    tab.set_network(:late_request(8s))
    choose(tab, "wrong.png")
    wait(1s)
    if second == "Remove picture" { tab.click(second) } else { choose(tab, second) }
    wait(20s)
    expect tab.has_text(css("body"), "That isn't a PNG") == (second == "notes.txt")
    grade(house.ann, id, "DDDDDD")
    house.ann.send(locking(house.ann, id))
    expect picture_on(house.ed, id, 1) == kept
  })
}

test "grading and other pages' pictures go on while a slow picture is sent" {
  play(() => {
    house = House()
    id = house.new_score()
    tab = house.ann.open_tab("/scores/{id}/desk")
    tab.set_network(:late_request(8s))
    choose(tab, "slow.png")
    tab.press("c")
    choose(tab, "quick.png")
    wait(1s)
    expect letters(house.ann, id) == "C-----" and picture_on(house.ann, id, 2) == "quick.png"
    expect picture_on(house.ann, id, 1) == "none"
    wait(10s)
    expect picture_on(house.ann, id, 1) == "slow.png"
  })
}

test "between two tabs the last to arrive stands, but never one that its own tab has replaced" {
  is_replaced = each(false, true)
  play(() => {
    house = House()
    id = house.new_score()
    (first, second) =
      (house.ann.open_tab("/scores/{id}/desk"), house.ann.open_tab("/scores/{id}/desk"))
    first.set_network(:late_request(8s))
    choose(first, "slow.png")
    if is_replaced { choose(first, "quick.png") }
    wait(2s)
    choose(second, "other tab.png")
    wait(20s)
    expect picture_on(house.ann, id, 1) == if is_replaced { "other tab.png" } else { "slow.png" }
  })
}

type Mishap = reload | restart | full_storage | second_try

test "the later picture stands through a reload, a restart, full storage or a second try" {
  set_time_limit(2m)
  mishap = Mishap.all[each(0..Mishap.all.size)]
  play(() => {
    house = House()
    id = house.new_score()
    tab = house.ann.open_tab("/scores/{id}/desk")
    tab.set_storage_full(mishap is :full_storage)
    if mishap is :second_try {
      tab.set_network(:offline)
    } else {
      tab.set_network(:late_request(20s))
    }

    choose(tab, "wrong.png")
    if mishap is :reload { tab.reload() }
    if mishap is :second_try {
      wait(2m)
      tab.set_network(:ok)
    }

    wait(1s)
    choose(tab, "right.png")
    wait(1s)
    if mishap is :second_try { tab.click(css(".upload-queue button", text: "Try again")) }
    if mishap is :restart {
      kill()
      start([])
    }

    wait(2m)
    expect picture_on(house.ann, id, 1) == "right.png"
  })
}

test "files that are chosen together for one page aren't sent, and the desk says which and why" {
  play(() => {
    house = House()
    id = house.new_score()
    _ = house.ann.send(adding_picture(id, 2, bytes: picture_named("old.png")))
    tab = house.ann.open_tab("/scores/{id}/desk")
    drop(tab, ["Trio-01 v2.png", "Trio-03 v2.png", "Trio-05.png"])
    wait(5s)
    expect picture_on(house.ann, id, 2) == "old.png"
    expect picture_on(house.ann, id, 5) == "Trio-05.png"
    refused = tab.texts(css(".upload-queue li"))
    why = "Trio-01 v2.png and Trio-03 v2.png are both for page 2, so neither was sent."
    expect refused == ["Trio-01 v2.png {why} Remove", "Trio-03 v2.png {why} Remove"]

    choose(tab, "Trio-03 v2.png", is_by_name: true)
    wait(5s)
    expect picture_on(house.ann, id, 2) == "Trio-03 v2.png"

    drop(tab, ["a 4.png", "b 04.png", "c 004.png"])
    wait(5s)
    expect tab.count(css(".upload-queue li"), showing: "one of 3 files for page 4") == 3
    expect picture_on(house.ann, id, 4) == "none"
  })
}

// Does one thing to the pictures of the first three pages, and notes in `due` what they should be.
fn change_pictures(tab: BrowserTab, edit rng: Rng, step: Int, edit due: List<Text>) {
  page = rng.between(1, 3)
  tab.click("Page {page}, Dense")
  match rng.below(5) {
    0 => choose(tab, "refused {step}.txt")
    1 if tab.is_visible("Remove picture") => {
      tab.click("Remove picture")
      due[page - 1] = "none"
    }
    2 => {
      pages = [page, rng.between(1, 3), rng.between(1, 3)]
      names = List.filled_by(3, i => Text("dropped {step} {i} for {pages[i]}.png"))
      drop(tab, names.map(name => name[..]))
      for i, named in pages {
        if pages.count(other => other == named) == 1 { due[named - 1] = names[i] }
      }
    }
    else => {
      choose(tab, "chosen {step}.png")
      due[page - 1] = "chosen {step}.png"
    }
  }
}

test "however the network orders them, each page is locked with its engraver's last good choice" {
  set_time_limit(5m)
  var rng = random.new(each(0..20))
  play(() => {
    house = House()
    id = house.new_score()
    grade(house.ann, id, "DDDDDD")
    tab = house.ann.open_tab("/scores/{id}/desk")
    var due = List.filled(3, Text("none"))
    for step in 0..8 {
      trouble(tab, edit rng)
      change_pictures(tab, edit rng, step, edit due)
      wait(1s)
      while tab.count(css("button[aria-busy=true]")) > 0 { wait(1s) }
    }

    wait(3m)
    house.ann.send(locking(house.ann, id))
    expect List.filled_by(3, i => picture_on(house.ed, id, i + 1)) == due
  })
}
