import calls { Edit, Seen }
import server/access_test { Customer }
import server/request_search
import server/scenarios { anonymous }
import server/two_worlds
import ../share/rates { Rates, starting_rates }
import ../share/stages { Stage }
import ./account { joined, signed_in }
import ./commissions { Commission }
import ./desk
import ./house { House, finishing_full, finishing_sample, grade }
import ./main { play }
import ./payments
import ./people { invited }
import ./pictures { ChoiceStamp }
import ./rate_card
import ./reviews
import ./settling
import ./uploading { adding_picture }

// This fails if a user can see or change what's another's, or use what's only for staff. It finds
// each export by itself.
test "each route keeps users apart" with scenarios {
  set_time_limit(5m)
  access_test.run(play, name => set_up_users(name), [
    :shared("/_calls/account/join"),
    :shared("/_calls/reset/*"),
    :shared("/_calls/rate_card/current"),
  ])
}

// The test above lets a `:shared` route send anything. This one plays a scene twice, changing only
// a secret, and fails if any route then sends an outsider something different.
test "only staff can tell what a member's email address is" with scenarios {
  set_time_limit(5m)
  two_worlds.run(play, worlds => {
    (admin, (bo, _)) = (signed_in("admin"), invited("bo"))
    house = House()
    settle_scores(house, house.trio(page_count: 3, sample_size: 1))
    _ = worlds.secretly_either(
      owner: admin,
      outsiders: [bo, anonymous()],
      () => admin.post_call(Server.people.invite("Cy", "cy@example.com", :engraver)),
      () => admin.post_call(Server.people.invite("Cy", "di@example.com", :engraver)),
    )
  })
}

// This sends generated calls as all of those people, and fails if one panics or gets a 500. Each
// seed takes some twenty seconds, so there are only six. The full gradings in the last two crowd
// out the other routes, so the rest do without them.
test "no request breaks a rule" with scenarios {
  set_time_limit(10m)
  seed = each(1, 2, 3, 4, 5, 6)
  request_search.run(play, u8(seed), name => set_up_users(name, has_full_gradings: seed > 4))
}

// List what a lower role may use after `except`, so that a route that's added later is refused too.
const only_for_admins = """
  /_calls/people/* except /_calls/people/list /_calls/people/invite /_calls/people/withdraw
  /_calls/people/set_disabled
  """

// This is called for each of two users, on one server. If the test can't make an export work, it
// prints a line to add here, and a release waits for that.
fn set_up_users(name: Str, has_full_gradings: Bool = false) -> Customer {
  (signed_out, admin) = (joined("old-{name}"), signed_in("admin"))
  expect signed_out.post("/_calls/sign_out", "").status() == 204

  // A manager is mailed about anyone's held fee, so their address mustn't mark them as one user's.
  initial = name.first_bytes(1)
  ((clerk, _), (leaver, leaver_id)) =
    (invited("clerk-{initial}", :manager), invited("left-{initial}", :manager))
  idle_id = invited("idle-{initial}").1
  for is_disabled in [true, false] { admin.send(Server.people.set_disabled(idle_id, is_disabled)) }

  ((engraver, engraver_id), (editor, editor_id)) =
    (invited(name), invited("editor-{name}", :editor))
  commission = Commission {
    title: "Trio by {name}",
    composer: name,
    page_count: 3,
    sample_size: 1,
    engraver_id,
    editor_id,
  }

  house = House {
    office: copy admin,
    ann: copy engraver,
    ann_id: engraver_id,
    ed: copy editor,
    ed_id: editor_id,
  }

  settle_scores(house, commission)
  if has_full_gradings {
    for (stage, count) in [(Stage.settled, 4), (Stage.offered, 2), (Stage.full_grading, 4)] {
      for _ in 0..count { take_toward_full_grading(house, commission, stage) }
    }

    for is_ordered in [true, true, false, false] {
      id = hold_fee(house, commission)
      if is_ordered { admin.send(Server.reviews.order_full(id, "Too far apart.")) }
    }
  }

  raised = Rates { ..starting_rates, crowded: 50.00 }
  for (was, now) in [(starting_rates, raised), (raised, starting_rates)] {
    _ = admin.send(Server.rate_card.update(Edit.of(was, now)))
  }

  admin.send(Server.people.set_role(editor_id, :editor))
  admin.send(Server.people.invite("late-{name}", "late-{name}@example.com", :engraver))
  Customer {
    people: [engraver, editor],
    staff: [copy admin, copy clerk],  // They may see every user's data.
    staff_only: [
      "/_calls/people/*", "/_calls/commissions/*", "/_calls/payments/*", "/_calls/rate_card/update",
      "/_calls/reviews/*",
    ],
    refused: [(signed_out, "/_calls/account/me"), (clerk, only_for_admins)],
    leavers: [(leaver, admin.new_call(Server.people.set_disabled(leaver_id, true)))],
  }
}

// Sends every call that the test couldn't make up by itself, and leaves one score to be graded and
// one fee held.
pub fn settle_scores(house: House, commission: Commission) {
  unlocked = house.commission(commission)
  house.correct(unlocked, composer: "")
  grade(house.ann, unlocked, "ABC")
  for page in 1..=3 {
    _ = house.ann.send(adding_picture(unlocked, page, choice: ChoiceStamp { tab: 1, number: page }))
  }

  expect house.ann.get("/pictures/{unlocked}/1").status() == 200
  for wants_full in [false, true] {
    id = house.locked_score("ABC", commission)
    grade(house.ed, id, "D")
    house.ed.send(finishing_sample(house.ed, id))
    if wants_full {
      house.ann.send(Server.settling.ask_for_full(id, ""))
      grade(house.ed, id, "AA")
      house.ed.send(finishing_full(house.ed, id))
    } else {
      house.ann.send(Server.settling.accept(id))
      house.office.send(Server.payments.record(id, ""))
    }
  }

  house.office.send(Server.reviews.release(hold_fee(house, commission), ""))
  house.office.send(Server.reviews.order_full(hold_fee(house, commission), "Too far apart."))
  _ = hold_fee(house, commission)
}

fn hold_fee(house: House, commission: Commission) -> Text {
  house.sampled_score("B", Commission { ..of_two_pages(commission), tolerance: 0 })
}

fn of_two_pages(commission: Commission) -> Commission {
  Commission { ..commission, page_count: 2, sample_size: 1 }
}

// The search replays these calls, but each replayed lock has a new draw, and a hand-in has to name
// the very pages that are on the desk. With two pages that's so half of the time, and it can also
// go on from the scores that are left waiting.
fn take_toward_full_grading(house: House, commission: Commission, last_stage: Stage) {
  id = house.sampled_score("B", of_two_pages(commission))
  if last_stage is :offered { return }
  house.ann.send(Server.settling.ask_for_full(id, ""))
  house.ed.send(Server.desk.set_grade(id, 1, 2, :dense))
  if last_stage is :settled { house.ed.send(finishing_full(house.ed, id)) }
}
