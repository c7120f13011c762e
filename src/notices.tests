import server/scenarios { Checkpoint, checkpoint, set_peer, wait }
import ./commissions
import ./house { House, finishing_full, finishing_sample, grade, locking, on_desk }
import ./main { play }
import ./payments
import ./people { invited }
import ./roles { Role }
import ./sampling
import ./settling

with scenarios

// The first line of each mail that someone has been sent.
pub fn mail_to(name: Str, since: Checkpoint) -> List<Text> {
  wait(10s)
  since.outgoing_calls("MAIL {name}@example.com").map(call => Text(call.body.lines()[0]))
}

test "each step is mailed to the person who was waiting for it" {
  play(() => {
    house = House()
    since = checkpoint()
    id = house.new_score()
    expect mail_to("ann", since) == ["You have a new commission: Trio"]
    expect since.outgoing_calls("MAIL ann@example.com")[0]
      .contains("https://app.example/scores/{id}")

    grade(house.ann, id, "DDDDDD")
    house.ann.send(locking(house.ann, id))
    expect mail_to("ed", since) == ["A sample is ready for you to grade: Trio"]
    grade(house.ed, id, "CD")
    house.ed.send(finishing_sample(house.ed, id))
    wait(10s)
    house.ann.send(Server.settling.ask_for_full(id, ""))
    expect mail_to("ed", since)[1..] == ["The engraver has asked for a full grading: Trio"]
    grade(house.ed, id, "AAAA")
    house.ed.send(finishing_full(house.ed, id))
    wait(10s)
    house.office.send(Server.payments.record(id, ""))
    expect mail_to("ann", since)[1..] == [
      "Your fee is ready for your decision: Trio",
      "The full grading has settled your fee: Trio",
      "Your fee has been paid: Trio",
    ]
  })
}

// The subject and the text.
fn whole_mail(news: Str, score_id: Str) -> (Text, Text) {
  (news, "{news}: Trio\n\nhttps://app.example/scores/{score_id}\n")
}

test "every mail has just its news, the title and the link" {
  play(() => {
    house = House()
    (ann, ed, since) = (copy house.ann, copy house.ed, checkpoint())
    id = house.new_score()
    wait(10s)
    grade(ann, id, "DDDDDD")
    ann.send(locking(ann, id))
    wait(10s)
    grade(ed, id, "CD")
    ed.send(Server.sampling.finish(id, on_desk(ed, id), "Lovely spacing."))
    wait(10s)
    ann.send(Server.settling.ask_for_full(id, "See page 4."))
    wait(10s)
    grade(ed, id, "AAAA")
    ed.send(Server.settling.finish_full(id, on_desk(ed, id), "The rest are open."))
    wait(10s)
    house.office.send(Server.payments.record(id, "Transfer 81."))
    wait(10s)
    withdrawn = house.new_score()
    wait(10s)
    house.office.send(Server.commissions.withdraw(withdrawn))
    wait(10s)

    expect since.outgoing_calls("MAIL").map(call => (call.header("Subject"), copy call.body)) == [
      whole_mail("You have a new commission", id),
      whole_mail("A sample is ready for you to grade", id),
      whole_mail("Your fee is ready for your decision", id),
      whole_mail("The engraver has asked for a full grading", id),
      whole_mail("The full grading has settled your fee", id),
      whole_mail("Your fee has been paid", id),
      whole_mail("You have a new commission", withdrawn),
      whole_mail("Your commission has been withdrawn", withdrawn),
    ]
  })
}

test "a new editor is told of a waiting sample, and nobody of what doesn't concern them" {
  play(() => {
    house = House()
    ((_, flo_id), sampled, offered) =
      (invited("Flo", :editor), house.locked_score(), house.offered_score())
    wait(10s)
    since = checkpoint()
    house.office.send(Server.commissions.change_editor(sampled, flo_id))
    house.office.send(Server.commissions.change_editor(offered, flo_id))
    house.ann.send(Server.settling.accept(offered))
    expect mail_to("flo", since) == ["A sample is ready for you to grade: Trio"]
    expect mail_to("ann", since).is_empty() and mail_to("ed", since).is_empty()
  })
}

test "an editor who has been demoted is told nothing more of their scores" {
  play(() => {
    house = House()
    (unlocked, offered) = (house.new_score(), house.offered_score())
    grade(house.ann, unlocked, "DDDDDD")
    wait(10s)
    house.office.send(Server.people.set_role(house.ed_id, :engraver))
    since = checkpoint()
    house.ann.send(locking(house.ann, unlocked))
    house.ann.send(Server.settling.ask_for_full(offered, ""))
    expect mail_to("ed", since) == []
  })
}

test "mail that the relay held up goes only to someone who may still see the score" {
  (role, news) = each((Role.manager, 1), (Role.engraver, 0))
  play(() => {
    house = House()
    set_peer("smtp", :down)
    _ = house.locked_score()
    wait(10s)
    house.office.send(Server.people.set_role(house.ed_id, role))
    since = checkpoint()
    set_peer("smtp", :ok)
    wait(15m)
    expect mail_to("ed", since).size == news
  })
}
