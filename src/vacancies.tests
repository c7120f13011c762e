import test_tabs { css }
import server/scenarios { TestClient }
import ./house { House, finishing_sample, grade }
import ./main { play }
import ./people { invited }
import ./scores
import ./desk

with scenarios

fn turns(client: TestClient) -> List<Text> { client.open_tab("/").texts(css(".errands strong")) }

test "a sample whose editor is disabled is a manager's turn, until it has another" with test_tabs {
  play(() => {
    house = House()
    ((mo, _), (flo, _)) = (invited("Mo", :manager), invited("Flo", :editor))
    id = house.locked_score()
    drawn = house.drawn(id)
    mo.send(Server.people.set_disabled(house.ed_id, true))
    expect turns(mo) == ["Choose a new editor"] and turns(house.ann) == []
    expect house.ann.open_tab("/scores/{id}").texts(css(".next-step h2"))
      == ["This score is waiting for a new editor"]

    tab = mo.open_tab("/")
    tab.click(css(".errands a"))
    expect tab.has_text(css(".next-step"), "Ed's account is disabled")
    tab.click("Choose an editor")
    tab.type("New editor", "Flo (flo@example.com)")
    tab.click("Hand it over")
    expect tab.texts(css(".next-step h2")) == ["Flo is grading the sample"] and turns(mo) == []

    expect flo.send(Server.desk.open(id)).marks.map(mark => mark.page) == drawn
    grade(flo, id, "CD")
    flo.send(finishing_sample(flo, id))
    expect house.ann.open_tab("/scores/{id}").texts(css(".fee")) == ["€132.00"]
  })
}
