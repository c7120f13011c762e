import server/scenarios { checkpoint, kill, set_peer, start, wait }
import ./commissions
import ./house { House, finishing_full, finishing_sample, grade, locking, on_desk }
import ./mailbox { mail_to, whole_mail, whole_mail_to }
import ./main { play }
import ./payments
import ./people { invited }
import ./reviews
import ./roles { Role }
import ./sampling
import ./settling

with scenarios

test "each step is mailed to the person who was waiting for it" {
  play(() => {
    house = House()
    since = checkpoint()
    id = house.new_score()
    expect mail_to("ann", since) == ["You have a new commission: Trio"]
    expect since.outgoing_calls("MAIL ann@example.com")[0]
      .contains("https://app.example/scores/{id}")

    grade(house.ann, id, "DDDDDD")
    house.ann.send(locking(house.ann, id))
    expect mail_to("ed", since) == ["A sample is ready for you to grade: Trio"]
    grade(house.ed, id, "CD")
    house.ed.send(finishing_sample(house.ed, id))
    wait(10s)
    house.ann.send(Server.settling.ask_for_full(id, ""))
    expect mail_to("ed", since)[1..] == ["The engraver has asked for a full grading: Trio"]
    grade(house.ed, id, "AAAA")
    house.ed.send(finishing_full(house.ed, id))
    wait(10s)
    house.office.send(Server.payments.record(id, ""))
    expect mail_to("ann", since)[1..] == [
      "Your fee is ready for your decision: Trio",
      "The full grading has settled your fee: Trio",
      "Your fee has been paid: Trio",
    ]
  })
}

test "every mail has just its news, the title and the link" {
  play(() => {
    house = House()
    (ann, ed, since) = (copy house.ann, copy house.ed, checkpoint())
    id = house.new_score()
    wait(10s)
    grade(ann, id, "DDDDDD")
    ann.send(locking(ann, id))
    wait(10s)
    grade(ed, id, "CD")
    ed.send(Server.sampling.finish(id, on_desk(ed, id), "Lovely spacing."))
    wait(10s)
    ann.send(Server.settling.ask_for_full(id, "See page 4."))
    wait(10s)
    grade(ed, id, "AAAA")
    ed.send(Server.settling.finish_full(id, on_desk(ed, id), "The rest are open."))
    wait(10s)
    house.office.send(Server.payments.record(id, "Transfer 81."))
    wait(10s)
    withdrawn = house.new_score()
    wait(10s)
    house.office.send(Server.commissions.withdraw(withdrawn))
    wait(10s)

    expect since.outgoing_calls("MAIL").map(call => (call.header("Subject"), copy call.body)) == [
      whole_mail("You have a new commission", id),
      whole_mail("A sample is ready for you to grade", id),
      whole_mail("Your fee is ready for your decision", id),
      whole_mail("The engraver has asked for a full grading", id),
      whole_mail("The full grading has settled your fee", id),
      whole_mail("Your fee has been paid", id),
      whole_mail("You have a new commission", withdrawn),
      whole_mail("Your commission has been withdrawn", withdrawn),
    ]
  })
}

test "a new editor is told of a waiting sample, and nobody of what doesn't concern them" {
  play(() => {
    house = House()
    ((_, flo_id), sampled, offered) =
      (invited("Flo", :editor), house.locked_score(), house.offered_score())
    wait(10s)
    since = checkpoint()
    house.office.send(Server.commissions.change_editor(sampled, flo_id))
    house.office.send(Server.commissions.change_editor(offered, flo_id))
    house.ann.send(Server.settling.accept(offered))
    expect mail_to("flo", since) == ["A sample is ready for you to grade: Trio"]
    expect mail_to("ann", since).is_empty() and mail_to("ed", since).is_empty()
  })
}

test "an editor who has been demoted is told nothing more of their scores" {
  play(() => {
    house = House()
    (unlocked, offered) = (house.new_score(), house.offered_score())
    grade(house.ann, unlocked, "DDDDDD")
    wait(10s)
    house.office.send(Server.people.set_role(house.ed_id, :engraver))
    since = checkpoint()
    house.ann.send(locking(house.ann, unlocked))
    house.ann.send(Server.settling.ask_for_full(offered, ""))
    expect mail_to("ed", since) == []
  })
}

test "mail that the relay held up goes only to someone who may still see the score" {
  (role, news) = each((Role.manager, 1), (Role.engraver, 0))
  play(() => {
    house = House()
    set_peer("smtp", :down)
    _ = house.locked_score()
    wait(10s)
    house.office.send(Server.people.set_role(house.ed_id, role))
    since = checkpoint()
    set_peer("smtp", :ok)
    wait(15m)
    expect mail_to("ed", since).size == news
  })
}

test "a notice from before page counts were mailed is news of its stage" {
  stage = Stage.all[each(0..Stage.all.size)]
  queued = json.fill(`{"score_id": "trio", "reader_id": "ann", "stage": ?}`, stage.name)
  expect json.decode_saved<Notice>(queued)
    == Notice { score_id: "trio", reader_id: "ann", news: :reached(stage) }
}

// ## Held fees

test "a hold is mailed once to the engraver, and to each manager who may review it and didn't cause it" {
  (anns_role, eds_role) = (each(Role.engraver, Role.manager), each(Role.editor, Role.manager))
  play(() => {
    house = House()
    (_, (_, gone_id), (_, flo_id)) =
      (invited("Mo", :manager), invited("Gone", :manager), invited("Flo", :editor))
    id = house.locked_score(commission: house.trio(tolerance: 25))
    grade(house.ed, id, "EE")
    wait(10s)
    house.office.send(Server.people.set_disabled(gone_id, true))
    house.office.send(Server.people.set_role(house.ann_id, anns_role))
    house.office.send(Server.people.set_role(house.ed_id, eds_role))
    since = checkpoint()
    house.ed.send(finishing_sample(house.ed, id))
    wait(10s)
    house.office.send(Server.commissions.change_editor(id, flo_id))
    kill()
    start([])
    expect whole_mail_to("ann", since) == [whole_mail("Your fee is held for review", id)]
    for name in ["admin", "mo"] {
      expect whole_mail_to(name, since) == [whole_mail("A fee is held for your review", id)]
    }

    expect since.outgoing_calls("MAIL").size == 3
  })
}

test "a gap that's within the tolerance is no manager's mail" {
  play(() => {
    house = House()
    since = checkpoint()
    _ = house.sampled_score("CD", house.trio(tolerance: 19))
    expect mail_to("ann", since).last() == "Your fee is ready for your decision: Trio"
    expect mail_to("admin", since) == []
  })
}

test "an order is mailed to the engraver and to a later editor, but not to an editor who gave it" {
  play(() => {
    house = House()
    ((_, flo_id), id) = (invited("Flo", :editor), house.held_score())
    house.office.send(Server.people.set_role(house.ed_id, :manager))
    wait(10s)
    since = checkpoint()
    house.ed.send(Server.reviews.order_full(id, "Too far apart."))
    wait(10s)
    house.office.send(Server.commissions.change_editor(id, flo_id))
    for name in ["ann", "flo"] {
      expect whole_mail_to(name, since) == [whole_mail("The house has ordered a full grading", id)]
    }

    expect since.outgoing_calls("MAIL").size == 2
  })
}

test "a hold's mail that the relay held up goes only to those who may still review it" {
  is_released = each(false, true)
  play(() => {
    house = House()
    (_, mo_id) = invited("Mo", :manager)
    id = house.locked_score(commission: house.trio(tolerance: 25))
    grade(house.ed, id, "EE")
    wait(10s)
    set_peer("smtp", :down)
    house.ed.send(finishing_sample(house.ed, id))
    house.office.send(Server.commissions.change_editor(id, mo_id))
    house.office.send(Server.people.set_role(mo_id, :editor))
    if is_released { house.office.send(Server.reviews.release(id, "")) }
    wait(10s)
    since = checkpoint()
    set_peer("smtp", :ok)
    wait(15m)
    expect mail_to("mo", since) == []
    expect mail_to("admin", since).size == if is_released { 0 } else { 1 }
    expect mail_to("ann", since) == [
      if is_released {
        "Your fee is ready for your decision: Trio"
      } else {
        "Your fee is held for review: Trio"
      },
    ]
  })
}
