// Each of these plays a scene twice, changing only some grades, and fails if any route then sends
// an outsider something different.
import calls { Edit, Seen }
import server/scenarios { TestClient, anonymous }
import server/two_worlds
import ./access { settle_scores }
import ./commissions
import ./house { House, finishing_sample, grade, locking }
import ./main { play }
import ./payments
import ./people { invite_and_delete, invited }
import ./reviews
import ./score { Details }
import ./settling
import ./uploading { adding_picture }

with scenarios

// The test can't make these calls up by itself. Each is refused, or changes nothing, and it
// compares the replies.
pub fn pry(outsider: TestClient, id: Str) {
  details = Details { title: "Trio", composer: "Farrenc", page_count: 6 }
  _ = outsider.post_call(adding_picture(id, 1))
  _ = outsider.post_call(Server.commissions.amend(id, Edit.of(details, details)))
  _ = outsider.post_call(Server.reviews.release(id, ""))
  _ = outsider.post_call(Server.reviews.order_full(id, "Too far apart."))
  _ = outsider.post_call(Server.settling.accept(id))
  _ = outsider.post_call(Server.settling.ask_for_full(id, ""))
  _ = outsider.post_call(Server.settling.finish_full(id, Seen.of([]), ""))
  _ = outsider.post_call(Server.payments.record(id, ""))
}

// The test learns how to send each write from one that has worked, so these are all sent first, for
// other scores.
pub fn working_house() -> House {
  house = House()
  settle_scores(house, house.trio(page_count: 3, sample_size: 1))
  invite_and_delete(house.office, "typo")
  house
}

test "until the sample is finished, only the engraver can tell what their grades are" {
  set_time_limit(10m)
  is_locked = each(false, true)
  two_worlds.run(play, except: ["POST /_calls/sampling/finish"], worlds => {
    house = working_house()
    id = house.new_score()
    _ = worlds.secretly_either(
      owner: house.ann,
      outsiders: [copy house.ed, copy house.office, anonymous()],
      () => house.ann.post_call(Server.desk.set_grade(id, 1, 6, :open)),
      () => house.ann.post_call(Server.desk.set_grade(id, 1, 6, :crowded)),
    )

    if is_locked { house.ann.send(locking(house.ann, id)) }
    for outsider in [copy house.ed, copy house.office] { pry(outsider, id) }
    if not is_locked { return }
    grade(house.ed, id, "C-")
    expect house.ed.send(finishing_sample(house.ed, id)) fails _
    grade(house.ed, id, "CD")
  })
}

test "until they're handed in, only the editor can tell what their grades are" {
  set_time_limit(10m)
  is_full_grading = each(false, true)
  two_worlds.run(play, worlds => {
    house = working_house()
    id = if is_full_grading { house.offered_score() } else { house.locked_score() }
    if is_full_grading { house.ann.send(Server.settling.ask_for_full(id, "")) }
    _ = worlds.secretly_either(
      owner: house.ed,
      outsiders: [copy house.ann, copy house.office],
      () => house.ed.post_call(Server.desk.set_grade(id, 1, 6, :open)),
      () => house.ed.post_call(Server.desk.set_grade(id, 1, 6, :crowded)),
    )

    for outsider in [copy house.ann, copy house.office] { pry(outsider, id) }
  })
}

test "a change of editor gives nobody the engraver's grades, or the last editor's" {
  set_time_limit(10m)
  (is_anns_secret, is_flo_a_manager) = (each(false, true), each(false, true))
  two_worlds.run(play, worlds => {
    house = working_house()
    (flo, flo_id) = invited("Flo", if is_flo_a_manager { :manager } else { :editor })
    id = if is_anns_secret { house.new_score() } else { house.locked_score() }
    (owner, other) = if is_anns_secret {
      (copy house.ann, copy house.ed)
    } else {
      (copy house.ed, copy house.ann)
    }

    _ = worlds.secretly_either(
      owner: owner,
      outsiders: [copy flo, copy other],
      () => owner.post_call(Server.desk.set_grade(id, 1, 6, :open)),
      () => owner.post_call(Server.desk.set_grade(id, 1, 6, :crowded)),
    )

    _ = owner.send(Server.desk.open(id))  // Ed can't look once he has been replaced.
    if is_anns_secret { house.ann.send(locking(house.ann, id)) }
    house.office.send(Server.commissions.change_editor(id, flo_id))
    for editor in [copy flo, copy house.ed] {
      pry(editor, id)
      expect editor.send(Server.people.withdraw(house.ann_id)) fails _
      expect editor.send(finishing_sample(flo, id)) fails _
    }

    // The scene has too many ids and numbers for the test to try every pair of them here.
    for outsider in [flo, other] {
      for page in 1..=6 { _ = outsider.get("/pictures/{id}/{page}") }
    }
  })
}
