import tasks
import test_tabs { BrowserTab, css }
import server/scenarios { kill, start, wait }
import ../share/stages { Stage }
import ./account { joined }
import ./commissions
import ./house { House, grade, letters }
import ./main { play }
import ./uploading { adding_picture }

with scenarios

test "an engraver's grades are kept, through second thoughts and a restart" {
  play(() => {
    house = House()
    id = house.new_score()
    house.ann.send(Server.desk.set_grade(id, 2, 5, :light))
    house.ann.send(Server.desk.set_grade(id, 3, 3, :crowded))
    kill()
    start([])
    expect letters(house.ann, id) == "-BEBB-"
  })
}

test "grades that are sent at the same time from several devices are all kept" {
  play(() => {
    simulate(only: [], () => {
      house = House()
      id = house.new_score()
      _ = tasks.map_index(
        5,
        i => house.ann.post_call(Server.desk.set_grade(id, i + 1, i + 1, Grade.all[i])),
      )
      expect letters(house.ann, id) == "ABCDE-"
    })
  })
}

test "only a score's own pages can be graded" {
  play(() => {
    house = House()
    id = house.new_score()
    for (first, last) in [(0, 0), (7, 9), (4, 3)] {
      expect house.ann.send(Server.desk.set_grade(id, first, last, :open)) fails e
        and e.message == "None of those pages is yours to grade."
    }
  })
}

test "nobody else grades for the engraver, and nor can they once it's withdrawn" {
  play(() => {
    house = House()
    id = house.new_score()
    grading = Server.desk.set_grade(id, 1, 6, :open)
    expect joined("bo").send(grading) fails e and e.kind is :not_found
    for other in [copy house.ed, copy house.office] {
      expect other.send(grading) fails e and e.kind is :forbidden
      expect letters(other, id) == ""
    }

    house.office.send(Server.commissions.withdraw(id))
    expect house.ann.send(grading) fails e
      and e.message == "It isn't your turn to grade. This commission has been withdrawn."
  })
}

// ## Through the page

test "an engraver grades by button, by key and by the run, and sees what it's worth"
    with test_tabs {
  play(() => {
    house = House()
    id = house.new_score()
    tab = house.ann.open_tab("/scores/{id}")
    tab.click("Open the desk")
    expect tab.texts(css(".tally p")) == ["0 of 6 graded", "Worth €0.00"]
    tab.click("B · Light")
    tab.press("e")
    tab.press("left")
    expect tab.is_visible("Page 2") and tab.attribute("E · Crowded", "aria-pressed") == "true"
    tab.press("4")
    tab.click("Grade a run of pages")
    tab.type("From page", "4")
    tab.type("To page", "5")
    tab.type("Grade", "open")
    tab.click("Apply")

    expect letters(house.ann, id) == "BD-AA-"
    expect tab.texts(css(".tile b")).join("") == "BDAA"
    expect tab.texts(css(".tally p")) == ["4 of 6 graded", "Worth €54.00"]
    tab.click("Page 6, not graded")
    expect tab.is_visible("Page 6") and tab.is_disabled("Next page")
    tab.press("b")
    expect tab.is_visible("Page 3")
    tab.reload()
    expect tab.is_visible("Page 3")
  })
}

test "a grade shows at once, and goes back if it can't be saved" with test_tabs {
  play(() => {
    house = House()
    tab = house.ann.open_tab("/scores/{house.new_score()}/desk")
    tab.set_network(:offline)
    tab.press("c")
    expect tab.is_visible("Page 1, Moderate")
    wait(1m)
    expect tab.is_visible("Page 1, not graded")
    expect tab.has_text(css("body"), "The server can't be reached")
  })
}

test "the desk explains when it isn't someone's turn" with test_tabs {
  play(() => {
    house = House()
    tab = house.ed.open_tab("/scores/{house.new_score()}/desk")
    expect tab.is_visible("The engraver hasn't locked their grades yet.")
    expect not tab.is_visible("A · Open")
  })
}

test "keys that are meant for something else don't grade or turn a page" with test_tabs {
  play(() => {
    house = House()
    id = house.new_score()
    _ = house.ann.send(adding_picture(id, 2))
    tab = house.ann.open_tab("/scores/{id}/desk")
    tab.key_down("a")
    tab.key_repeat("a")
    tab.key_up("a")
    tab.press("ctrl+c")
    expect letters(house.ann, id) == "A-----"

    tab.click("Grade a run of pages")
    tab.press_in("From page", "3")
    tab.press_in("Grade", "b")
    expect letters(house.ann, id) == "A-----"

    tab.click("Zoom in")
    tab.press_in(css(".zoomable-frame"), "right")
    expect tab.is_visible("Page 2")
  })
}

// The ways in which someone may choose a grade once.
type Gesture =
  | click
  | double_click
  | double_tap
  | held_letter
  | held_digit
  | held_enter
  | held_space

fn choose_light(tab: BrowserTab, gesture: Gesture) {
  match gesture {
    :click => tab.click("B · Light")
    :double_click => tab.double_click("B · Light")
    :double_tap => for _ in 0..2 { tab.tap("B · Light") }
    :held_letter => hold(tab, "b")
    :held_digit => hold(tab, "2")
    :held_enter => hold(tab, "enter")
    :held_space => hold(tab, "space")
  }
}

fn hold(tab: BrowserTab, key: Str) {
  tab.focus("B · Light")
  tab.key_down(key)
  for _ in 0..3 { tab.key_repeat(key) }
  tab.key_up(key)
}

test "however a grade is chosen, it goes to just the page that was on show" with test_tabs {
  set_time_limit(2m)
  gesture = Gesture.all[each(0..Gesture.all.size)]
  play(() => {
    house = House()
    id = house.new_score()
    grade(house.ann, id, "E--E-E")
    tab = house.ann.open_tab("/scores/{id}/desk")
    for after in ["EB-E-E", "EBBE-E", "EBBB-E"] {
      choose_light(tab, gesture)
      wait(1s)
      expect (gesture, letters(house.ann, id)) == (gesture, after)
    }

    // The last page leads back to the one that was skipped.
    tab.click("Page 6, Crowded")
    choose_light(tab, gesture)
    expect (gesture, letters(house.ann, id)) == (gesture, "EBBB-B")

    sampled = house.locked_score()
    choose_light(house.ed.open_tab("/scores/{sampled}/desk"), gesture)
    expect (gesture, letters(house.ed, sampled)) == (gesture, "B-")
  })
}

// ## Reading the desk

// The desk changes its layout at 640 and at 896 pixels.
test "at any width, every grader can read each meaning once, and nothing scrolls sideways"
    with test_tabs {
  set_time_limit(2m)
  (stage, is_blank) = each<(Stage, Bool)>(
    (:grading, true),
    (:grading, false),
    (:sampling, false),
    (:full_grading, false),
  )
  play(() => {
    house = House()
    id = if is_blank { house.new_score() } else { house.score_at(stage) }
    if stage is :grading { _ = house.ann.send(adding_picture(id, 2)) }
    grader = if stage is :grading { copy house.ann } else { copy house.ed }
    tab = grader.open_tab("/scores/{id}/desk")
    for turn in ["right", "left"] {
      tab.press(turn)
      for width in [320, 390, 640, 641, 896, 897, 1280] {
        tab.resize(width, 800)
        shown = tab.screen()
        times = Grade.all.map(it => shown.split_text(it.description).list().size - 1)
        expect (width, times) == (width, List.filled(5, 1))
        expect shown.contains("Many voices at once, with collisions to resolve by hand.")
        expect (width, tab.overflows_horizontally(css("html"))) == (width, false)
      }
    }
  })
}

test "the button for one page's picture has a whole phrase" with test_tabs {
  play(() => {
    house = House()
    tab = house.ann.open_tab("/scores/{house.new_score()}/desk")
    expect tab.is_visible("Add this page's picture")
  })
}
