import tasks
import test_tabs { css }
import server/scenarios
import ./house { House }
import ./main { play }
import ./people { invited }

with scenarios

test "a manager records a payment, and the engraver sees it" with test_tabs {
  play(() => {
    house = House()
    id = house.accepted_score()
    expect not house.ann.open_tab("/scores/{id}").is_visible("Record the payment")
    office = house.office.open_tab("/scores/{id}")
    office.click("Record the payment")
    expect office.is_visible("Has this engraver been paid €132.00?")
    expect office.texts(css("dialog .identity")) == ["ann@example.com Ann"]
    office.type("Remark for the engraver (optional)", "Transfer 0412")
    office.click("Mark as paid")

    studio = house.ann.open_tab("/scores/{id}")
    expect studio.texts(css("[aria-current=step]")) == ["Paid"]
      and studio.is_visible("Transfer 0412")
    expect studio.texts(css(".fee")) == ["€132.00"]
  })
}

test "only a settled fee is paid, and only by a manager who didn't earn it" {
  play(() => {
    house = House()
    expect house.office.send(Server.payments.record(house.offered_score(), "")) fails e
      and e.kind is :invalid
    paying = Server.payments.record(house.accepted_score(), "")
    expect house.ed.send(paying) fails e and e.kind is :forbidden
    house.office.send(Server.people.set_role(house.ann_id, each(:engraver, :manager)))
    expect house.ann.send(paying) fails e and e.kind is :forbidden
  })
}

test "of two managers who record a payment at the same time, one is told that it's paid" {
  play(() => {
    simulate(only: [], () => {
      house = House()
      paying = Server.payments.record(house.accepted_score(), "")
      managers = [copy house.office, invited("Mo", :manager).0]
      replies = tasks.map_index(2, i => managers[i].post_call(paying))
      expect replies.count(reply => reply.status() == 200) == 1
      expect replies.count(reply => reply.contains("The fee has been paid.")) == 1
    })
  })
}
