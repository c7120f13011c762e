// This sends every call, as every kind of person, at every stage. The proof stops at access.stet,
// and wouldn't notice a mutation that asked it the wrong question, or refused for its own reasons.
import calls { Edit }
import server/scenarios { Reply, TestClient }
import ../share/stages { Stage }
import ./commissions
import ./desk
import ./house { House, finishing_full, finishing_sample, locking }
import ./main { play }
import ./payments
import ./people { invited }
import ./reviews
import ./score { Details }
import ./settling
import ./uploading { adding_picture }
import ./pictures

type Person = engraver | editor | manager | stranger

type Request =
  | grade
  | lock
  | add_picture
  | remove_picture
  | amend
  | withdraw
  | change_editor
  | finish_sample
  | release
  | order_full
  | accept
  | ask_for_full
  | finish_full
  | pay

table is_fair(person: Person, stage: Stage, request: Request) -> Bool {
  :engraver | :grading                  | :grade or :lock                 => true
  :engraver | :grading                  | :add_picture or :remove_picture => true
  :engraver | :offered                  | :accept or :ask_for_full        => true
  :engraver | :held                     | :ask_for_full                   => true
  :editor   | :sampling                 | :grade or :finish_sample        => true
  :editor   | :full_grading             | :grade or :finish_full          => true
  :manager  | :grading                  | :amend or :withdraw             => true
  :manager  | :grading or :sampling     | :change_editor                  => true
  :manager  | :offered or :full_grading | :change_editor                  => true
  :manager  | :held                     | :change_editor                  => true
  :manager  | :held                     | :release or :order_full         => true
  :manager  | :settled                  | :pay                            => true
  _         | _                         | _                               => false
}

fn reply_to(request: Request, client: TestClient, house: House, id: Str, spare_id: Str) -> Reply {
  details = Details { title: "Trio", composer: "Farrenc", page_count: 6 }
  retitling = Edit.of(details, Details { ..details, title: "Duo" })
  match request {
    :grade => client.post_call(Server.desk.set_grade(id, 1, 6, :dense))
    :lock => client.post_call(locking(house.ann, id))
    :add_picture => client.post_call(adding_picture(id, 6))
    :remove_picture => client.post_call(Server.pictures.remove(id, 6))
    :amend => client.post_call(Server.commissions.amend(id, retitling))
    :withdraw => client.post_call(Server.commissions.withdraw(id))
    :change_editor => client.post_call(Server.commissions.change_editor(id, spare_id))
    :finish_sample => client.post_call(finishing_sample(house.ed, id))
    :release => client.post_call(Server.reviews.release(id, ""))
    :order_full => client.post_call(Server.reviews.order_full(id, "Too far apart."))
    :accept => client.post_call(Server.settling.accept(id))
    :ask_for_full => client.post_call(Server.settling.ask_for_full(id, ""))
    :finish_full => client.post_call(finishing_full(house.ed, id))
    :pay => client.post_call(Server.payments.record(id, ""))
  }
}

test "every fair request is accepted, and every other is refused" with scenarios {
  set_time_limit(5m)
  stage = Stage.all[each(0..Stage.all.size)]
  (anns_role, eds_role) =
    each((Role.engraver, Role.editor), (Role.editor, Role.manager), (Role.manager, Role.admin))
  play(() => {
    house = House()
    ((mo, _), (flo, flo_id)) = (invited("Mo", :manager), invited("Flo", :editor))
    house.office.send(Server.people.set_role(house.ed_id, eds_role))
    clients = [copy house.ann, copy house.ed, mo, flo]
    var id = promoted_after(house, stage, anns_role)
    for person in Person.all {
      is_also_manager = person is :editor and eds_role is not :editor
      for request in Request.all {
        is_due =
          is_fair(person, stage, request) or (is_also_manager and is_fair(:manager, stage, request))
        status = reply_to(request, clients[Int(person)], house, id, flo_id).status()
        expect (person, request, status / 100) == (person, request, if is_due { 2 } else { 4 })
        if is_due { id = promoted_after(house, stage, anns_role) }
      }
    }
  })
}

// Ann can only be commissioned as an engraver, so she gets her role once the score is made.
fn promoted_after(house: House, stage: Stage, role: Role) -> Text {
  house.office.send(Server.people.set_role(house.ann_id, :engraver))
  id = house.score_at(stage)
  house.office.send(Server.people.set_role(house.ann_id, role))
  id
}
