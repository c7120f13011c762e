import tasks
import server/scenarios { kill, start }
import ./account { joined }
import ./commissions
import ./house { House, letters }
import ./main { play }

with scenarios

test "an engraver's grades are kept, through second thoughts and a restart" {
  play(() => {
    house = House()
    id = house.new_score()
    house.ann.send(Server.desk.set_grade(id, 2, 5, :light))
    house.ann.send(Server.desk.set_grade(id, 3, 3, :crowded))
    kill()
    start([])
    expect letters(house.ann, id) == "-BEBB-"
  })
}

test "grades that are sent at the same time from several devices are all kept" {
  play(() => {
    simulate(only: [], () => {
      house = House()
      id = house.new_score()
      _ = tasks.map_index(
        5,
        i => house.ann.post_call(Server.desk.set_grade(id, i + 1, i + 1, Grade.all[i])),
      )
      expect letters(house.ann, id) == "ABCDE-"
    })
  })
}

test "only a score's own pages can be graded" {
  play(() => {
    house = House()
    id = house.new_score()
    for (first, last) in [(0, 0), (7, 9), (4, 3)] {
      expect house.ann.send(Server.desk.set_grade(id, first, last, :open)) fails e
        and e.message == "None of those pages is yours to grade."
    }
  })
}

test "nobody else grades for the engraver, and nor can they once it's withdrawn" {
  play(() => {
    house = House()
    id = house.new_score()
    grading = Server.desk.set_grade(id, 1, 6, :open)
    expect joined("bo").send(grading) fails e and e.kind is :not_found
    for other in [copy house.ed, copy house.office] {
      expect other.send(grading) fails e and e.kind is :forbidden
      expect letters(other, id) == ""
    }

    house.office.send(Server.commissions.withdraw(id))
    expect house.ann.send(grading) fails e
      and e.message == "It isn't your turn to grade. This commission has been withdrawn."
  })
}
