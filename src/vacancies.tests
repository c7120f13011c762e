import test_tabs { css }
import server/scenarios { TestClient, becomes_true, checkpoint, kill, start, wait }
import ../share/stages { Stage }
import ./house { House, finishing_sample, grade, turns }
import ./main { play }
import ./people { invited }
import ./roles { Role }
import ./commissions { Commission }
import ./desk

with scenarios

test "a sample whose editor is disabled is a manager's turn, until it has another" with test_tabs {
  set_time_limit(2m)
  play(() => {
    house = House()
    ((mo, _), (flo, _)) = (invited("Mo", :manager), invited("Flo", :editor))
    id = house.locked_score()
    drawn = house.drawn(id)
    mo.send(Server.people.set_disabled(house.ed_id, true))
    expect turns(mo) == ["Choose a new editor"] and turns(house.ann) == []
    expect house.ann.open_tab("/scores/{id}").texts(css(".next-step h2"))
      == ["This score is waiting for a new editor"]

    tab = mo.open_tab("/")
    tab.click(css(".errands a"))
    expect tab.has_text(css(".next-step"), "Ed's account is disabled")
    tab.click("Choose an editor")
    tab.type("New editor", "flo@example.com")
    tab.click("Hand it over")
    expect tab.texts(css(".next-step h2")) == ["Flo is grading the sample"] and turns(mo) == []

    expect flo.send(Server.desk.open(id)).marks.map(mark => mark.page) == drawn
    grade(flo, id, "CD")
    flo.send(finishing_sample(flo, id))
    expect house.ann.open_tab("/scores/{id}").texts(css(".fee")) == ["€132.00"]
  })
}

test "before the lock, the engraver goes on, and the turn ends when the editor is restored"
    with test_tabs {
  play(() => {
    house = House()
    id = house.new_score()
    (list, screen) = (house.office.open_tab("/"), house.office.open_tab("/scores/{id}"))
    house.office.send(Server.people.set_role(house.ed_id, :engraver))
    expect becomes_true(5s, () => list.texts(css(".errands strong")) == ["Choose a new editor"])
    expect becomes_true(5s, () => screen.has_text(css(".next-step"), "Ed has become an engraver"))
    expect turns(house.ann) == ["Grade your pages"]

    house.office.send(Server.people.set_role(house.ed_id, :editor))
    expect becomes_true(5s, () => list.count(css(".errands a")) == 0)
    expect becomes_true(5s, () => screen.is_visible("Ann is grading the pages"))
  })
}

test "an offer stands without an editor, and a manager's only card is to choose one"
    with test_tabs {
  cards = css(".next-step h2")
  play(() => {
    house = House()
    ((mo, _), id) = (invited("Mo", :manager), house.offered_score())
    house.office.send(Server.people.set_disabled(house.ed_id, true))
    (office, studio) = (mo.open_tab("/scores/{id}"), house.ann.open_tab("/scores/{id}"))
    expect office.texts(cards) == ["Choose a new editor"]
    expect office.is_visible("Ed's account is disabled, so this score has nobody to check it.")
    expect studio.texts(cards) == ["The choice is yours"]
    expect studio.texts(css(".next-step button")) == ["Ask for a full grading", "Accept €132.00"]

    office.click("People")
    office.click("Enable ed@example.com")
    office.back()
    expect office.texts(cards) == ["Ann is considering the fee"]
  })
}

test "an engraver who is promoted and disables their editor leaves the choice to the others"
    with test_tabs {
  play(() => {
    house = House()
    id = house.locked_score()
    house.office.send(Server.people.set_role(house.ann_id, :manager))
    house.ann.send(Server.people.set_disabled(house.ed_id, true))
    expect turns(house.office) == ["Choose a new editor"] and turns(house.ann) == []
    tab = house.ann.open_tab("/scores/{id}")
    expect tab.texts(css(".next-step h2")) == ["This score is waiting for a new editor"]
    expect not tab.is_visible("Choose an editor") and tab.count(css(".drawn")) == 0
  })
}

// ## Every stage, and all that can become of an editor

// The ids of the scores that are someone's turn, and of those that they're to find an editor for.
fn errands(client: TestClient, ids: [Text]) -> (List<Text>, List<Text>) {
  tab = client.open_tab("/")
  var shown = List<Text>(), unstaffed = List<Text>(), card_count = 0
  for id in ids {
    cards = tab.texts(css(".errands a[href$='/{id}'] strong"))
    expect cards.size <= 1 or cards == ["Review the fee", "Choose a new editor"]
    if not cards.is_empty() { shown.push(id) }
    if cards.has("Choose a new editor") { unstaffed.push(id) }
    card_count += cards.size
  }

  expect tab.count(css(".errands a")) == card_count
  tab.close()
  (shown, unstaffed)
}

fn next_step(client: TestClient, id: Str) -> Text {
  tab = client.open_tab("/scores/{id}")
  words = tab.texts(css(".next-step")).join("")
  tab.close()
  words
}

test "just the scores that need an editor are shown so, to just those who can choose one"
    with test_tabs {
  set_time_limit(5m)
  (eds_role, is_disabled) = (Role.all[each(0..4)], each(false, true))
  anns_role = each(Role.engraver, Role.admin)
  play(() => {
    house = House()
    ((mo, _), (flo, flo_id)) = (invited("Mo", :manager), invited("Flo", :editor))
    ids = Stage.all.map(stage => house.score_at(stage))
    flos = house.commission(Commission { ..house.trio(), editor_id: flo_id })
    everything = ids + [flos]
    house.office.send(Server.people.set_role(house.ann_id, anns_role))
    anns_errands = errands(house.ann, everything)

    wait(10s)
    since = checkpoint()
    house.office.send(Server.people.set_role(house.ed_id, eds_role))
    house.office.send(Server.people.set_disabled(house.ed_id, is_disabled))
    wait(10s)
    kill()
    start([])

    has_gone = is_disabled or eds_role is :engraver
    needy = Stage.all.filter(stage => has_gone and stage is not :settled | :paid | :withdrawn)
    for manager in [copy house.office, copy mo] {
      expect errands(manager, everything).1 == needy.map(stage => copy ids[Int(stage)])
    }

    expect errands(house.ann, everything) == anns_errands and anns_errands.1 == []
    expect errands(flo, everything).0 == []
    if not is_disabled { expect errands(house.ed, everything).1 == [] }

    reason = if is_disabled { "Ed's account is disabled" } else { "Ed has become an engraver" }
    for stage in Stage.all {
      (for_mo, for_ann) = (next_step(mo, ids[Int(stage)]), next_step(house.ann, ids[Int(stage)]))
      is_stopped = needy.has(stage) and stage is :sampling | :full_grading
      expect (stage, for_mo.contains("Choose a new editor")) == (stage, needy.has(stage))
      expect (stage, for_mo.contains(reason)) == (stage, needy.has(stage))
      expect not for_ann.contains("Choose a new editor") and not for_ann.contains(reason)
      for words in [for_mo, for_ann] {
        expect (stage, words.contains("waiting for a new editor")) == (stage, is_stopped)
        expect not (is_stopped and words.contains("Ed is grading"))
      }
    }

    expect since.outgoing_calls("MAIL").is_empty()
  })
}

// This is the harm itself, and doesn't go by who needs an editor.
test "whatever becomes of its editor, an unpaid score is the turn of someone who can sign in"
    with test_tabs {
  set_time_limit(2m)
  (eds_role, is_disabled) = (Role.all[each(0..4)], each(false, true))
  play(() => {
    house = House()
    unpaid =
      Stage.all.filter(stage => stage is not :paid | :withdrawn).map(it => house.score_at(it))
    house.office.send(Server.people.set_role(house.ed_id, eds_role))
    house.office.send(Server.people.set_disabled(house.ed_id, is_disabled))
    var noticed = errands(house.ann, unpaid).0 + errands(house.office, unpaid).0
    if not is_disabled { noticed += errands(house.ed, unpaid).0 }
    expect unpaid.filter(id => not noticed.has(id)) == []
  })
}

test "a stranger is told nothing of a score that needs an editor, and nor is its old editor" {
  play(() => {
    house = House()
    id = house.locked_score()
    house.office.send(Server.people.set_role(house.ed_id, :engraver))
    for stranger in [invited("Bo").0, invited("Cy", :editor).0, copy house.ed] {
      expect stranger.send(Server.vacancies.on_score(id)) fails e and e.kind is :not_found
      expect stranger.send(Server.vacancies.to_fill()).is_empty()
    }

    expect house.ann.send(Server.vacancies.on_score(id)) == :held_up
  })
}
