// What someone types for a score's history isn't lost on its way there.
import json
import test_tabs { BrowserTab, css }
import server/scenarios { wait }
import ../share/stages { Stage }
import ./house { House, grade }
import ./main { play }
import ./reviews
import ./scores
import ./settling

// The steps that take a remark.
table Step      | stage: Stage  | opener: Str               | reader: Str | sender: Str {
  finish_sample | :sampling     | "Finish the sample"       | "engraver"  | "Hand in"
  release       | :held         | "Release the fee"         | "engraver"  | "Release it"
  ask_for_full  | :offered      | "Ask for a full grading"  | "editor"    | "Give up the offer and ask"
  finish_full   | :full_grading | "Finish the full grading" | "engraver"  | "Hand in"
  pay           | :settled      | "Record the payment"      | "engraver"  | "Mark as paid"
}

// Returns a new score's id, and the screen on which this step is taken.
fn Step.open(self, house: House) -> (Text, BrowserTab) {
  id = house.score_at(@stage)
  tab = match self {
    :finish_sample | :finish_full => house.ed.open_tab("/scores/{id}/desk")
    :ask_for_full => house.ann.open_tab("/scores/{id}")
    :release | :pay => house.office.open_tab("/scores/{id}")
  }

  (id, tab)
}

type Interruption = not_yet | escape | other_screen | look_at_page | reload

// They look at a page as soon as they've typed, and do the rest after a pause.
fn interrupt(tab: BrowserTab, interruption: Interruption) {
  if interruption is not :look_at_page { wait(2s) }
  match interruption {
    :not_yet => tab.click("Not yet")
    :escape => tab.press("escape")
    :reload => tab.reload()
    :other_screen => {
      tab.press("escape")
      tab.click("Rate card")
      tab.back()
    }
    :look_at_page => {
      is_at_desk = tab.address().ends_with("/desk")
      tab.click("Not yet")
      if is_at_desk { tab.click("Trio") }
      tab.click(css("a.tile[href$='/pages/1']"))
      tab.back()
      if is_at_desk { tab.back() }
    }
  }
}

test "a remark outlasts any interruption, and goes to just its own score"
    with scenarios, test_tabs {
  set_time_limit(2m)
  step = Step.all[each(0..Step.all.size)]
  interruption = Interruption.all[each(0..Interruption.all.size)]
  field: Text = "Remark for the {step.reader} (optional)"
  play(() => {
    house = House()
    (id, tab) = step.open(house)
    tab.click(step.opener)
    tab.type(field, "See page 4.")
    interrupt(tab, interruption)
    expect tab.stored_keys(:unsent) != []

    (_, other_tab) = step.open(house)
    other_tab.click(step.opener)
    expect other_tab.value(field) == ""

    tab.click(step.opener)
    expect tab.value(field) == "See page 4."
    tab.click(step.sender)
    wait(2s)
    expect house.office.send(Server.scores.one(id)).history.last()?.remark == "See page 4."
    expect tab.stored_keys(:unsent) == []
  })
}

test "the editor's remark on the sample doesn't come back for the full grading"
    with scenarios, test_tabs {
  play(() => {
    house = House()
    (id, tab) = Step.finish_sample.open(house)
    tab.click("Finish the sample")
    tab.type("Remark for the engraver (optional)", "Lovely spacing.")
    tab.click("Hand in")
    house.ann.send(Server.settling.ask_for_full(id, ""))
    grade(house.ed, id, "CDCD")
    tab.visit("/scores/{id}/desk")
    expect not tab.screen().contains("Lovely spacing.")
    tab.click("Finish the full grading")
    expect tab.value("Remark for the engraver (optional)") == ""
  })
}

test "a remark that's too long is refused, and kept for shortening" with scenarios, test_tabs {
  play(() => {
    (_, tab) = Step.pay.open(House())
    tab.click("Record the payment")
    tab.type("Remark for the engraver (optional)", "x".repeat(1_001))
    tab.click("Mark as paid")
    expect tab.is_visible("Keep the remark to 1,000 characters.")
    expect tab.value("Remark for the engraver (optional)").size == 1_001
  })
}

test "a hand-in that's refused keeps its remark for the next try" with scenarios, test_tabs {
  play(() => {
    house = House()
    (id, tab) = Step.finish_sample.open(house)
    tab.click("Finish the sample")
    tab.type("Remark for the engraver (optional)", "See page 4.")
    grade(house.ed, id, "EE")
    wait(5s)
    tab.click("Hand in")
    expect tab.count(css("dialog [role=alert]")) == 1 and house.deeds(id).last() == :lock
    wait(1s)
    tab.click("Hand in")
    expect house.office.send(Server.scores.one(id)).history.last()?.remark == "See page 4."
  })
}

test "an engraver's remark on a held fee outlasts its release" with scenarios, test_tabs {
  play(() => {
    house = House()
    id = house.held_score()
    tab = house.ann.open_tab("/scores/{id}")
    tab.click("Ask for a full grading")
    tab.type("Remark for the editor (optional)", "See page 4.")
    house.office.send(Server.reviews.release(id, ""))
    wait(5s)
    tab.click("Give up the offer and ask")
    expect house.office.send(Server.scores.one(id)).history.last()?.remark == "See page 4."
    expect tab.texts(css(".reached"))[2..] == ["Fee held", "Fee offered", "Full grading"]
  })
}

test "a reason for a full grading isn't sent with a release" with scenarios, test_tabs {
  play(() => {
    (_, tab) = Step.release.open(House())
    tab.click("Order a full grading")
    tab.type("Reason, for everyone on the score", "Too far apart.")
    tab.click("Not yet")
    tab.click("Release the fee")
    expect tab.value("Remark for the engraver (optional)") == ""
    tab.click("Not yet")
    tab.click("Order a full grading")
    expect tab.value("Reason, for everyone on the score") == "Too far apart."
  })
}

// A draft comes back only to a form with the same name and key, so these can never change.
test "each remark is kept under the name that earlier releases gave it" with scenarios, test_tabs {
  (step, opener, name) = each<(Step, Str, Str)>(
    (:finish_sample, "Finish the sample", "sampling"),
    (:release, "Release the fee", "release"),
    (:release, "Order a full grading", "order"),
    (:ask_for_full, "Ask for a full grading", "offered"),
    (:finish_full, "Finish the full grading", "full_grading"),
    (:pay, "Record the payment", "settled"),
  )
  play(() => {
    (_, tab) = step.open(House())
    tab.click(opener)
    tab.type(css("textarea"), "See page 4.")
    wait(2s)
    draft = json.parse(tab.stored(:unsent, tab.stored_keys(:unsent)[0]) else "")
    expect draft.at("place").text() == "{tab.address()}#remark {name}"
    expect draft.at("key").text() == "{name}[]"
  })
}
