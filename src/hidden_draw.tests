import calls { Seen }
import test_tabs { css }
import server/scenarios { Reply, TestClient, kill, start, wait }
import server/two_worlds
import ./account { signed_in }
import ./house { House, finishing_sample, grade, locking }
import ./main { play }
import ./people
import ./roles { Role }
import ./sampling
import ./secrecy { pry, working_house }

with scenarios

// The pages that are ringed on the score's screen, which have to be those whose own screens say so.
fn shown_as_drawn(client: TestClient, id: Str) -> List<Int> {
  tab = client.open_tab("/scores/{id}")
  ringed = tab.texts(css(".drawn small")).filter_map(number => number.to_int())
  for page in 1..=6 {
    tab.visit("/scores/{id}/pages/{page}")
    expect tab.is_visible("Page {page} of 6")
    expect tab.has_text(css("main"), "drawn") == ringed.has(page)
  }

  tab.close()
  ringed
}

test "the engraver sees which pages were drawn only once the sample is finished" with test_tabs {
  set_time_limit(2m)
  anns_role = Role.all[each(0..4)]
  play(() => {
    house = House()
    id = house.locked_score()
    house.office.send(Server.people.set_role(house.ann_id, anns_role))
    drawn = shown_as_drawn(house.ed, id)
    expect drawn.size == 2 and shown_as_drawn(house.office, id) == drawn
    expect shown_as_drawn(house.ann, id) == []
    tab = house.ann.open_tab("/scores/{id}")
    expect tab.texts(css(".legend")) == [
      "The engraver's grades add up to €156.00. 2 pages were drawn. You'll see which once the sample is finished.",
    ]

    grade(house.ed, id, "CD")
    house.ed.send(finishing_sample(house.ed, id))
    expect shown_as_drawn(house.ann, id) == drawn
    expect not tab.has_text(css(".legend"), "You'll see which")
  })
}

test "the engraver is told how many pages were drawn, if that's one or all of them" with test_tabs {
  (sample_size, words) = each(
    (1, "1 page was drawn. You'll see which once the sample is finished."),
    (9, "Every page was drawn."),
  )
  play(() => {
    house = House()
    id = house.commission(house.trio(sample_size: sample_size))
    grade(house.ann, id, "DDDDDD")
    tab = house.ann.open_tab("/scores/{id}")
    expect not tab.has_text(css(".legend"), "drawn")
    house.ann.send(locking(house.ann, id))
    tab.reload()
    expect tab.has_text(css(".legend"), words)
  })
}

// Each lock that's refused uses up a seed, which changes the draw. The wait keeps it from changing
// the time in the history too.
fn lock_after(refusals: Int, engraver: TestClient, id: Str) -> Reply {
  due_ms = scenarios.now() + 1_000
  for _ in 0..refusals {
    expect engraver.send(Server.sampling.lock(id, Seen.of([]))) fails _
  }

  wait(Duration.from_ms(due_ms - scenarios.now()))
  engraver.post_call(locking(engraver, id))
}

// This also fails if the office can't tell the two draws apart.
test "every route tells the engraver the same, whichever pages were drawn" {
  set_time_limit(10m)
  (anns_role, is_restarted) = each((Role.engraver, true), (Role.admin, false))
  two_worlds.run(play, worlds => {
    house = working_house()
    id = house.new_score()
    grade(house.ann, id, "DDDDDD")
    house.office.send(Server.people.set_role(house.ann_id, anns_role))
    other_device = signed_in("ann")
    _ = worlds.secretly_either(
      owner: house.office,
      outsiders: [copy house.ann],
      () => lock_after(0, other_device, id),
      () => lock_after(1, other_device, id),
    )

    house.ed.send(Server.desk.set_grade(id, 1, 6, :moderate))
    if is_restarted {
      kill()
      start([])
    }

    pry(house.ann, id)
    for page in 1..=6 {
      _ = house.ann.post_call(Server.desk.set_grade(id, page, page, :open))
      _ = house.ann.get("/pictures/{id}/{page}")
      _ = house.ann.get("/scores/{id}/pages/{page}")
    }
  })
}
