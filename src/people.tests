import test_tabs { open_tab }
import server/scenarios { TestClient, anonymous, checkpoint }
import ./account { address_of, mailed_code, signed_in }
import ./commissions { Commission }
import ./house { House }
import ./main { play }
import ./people
import ./reset
import ./roles { Role }

// Returns someone whom the admin has invited, and their account's id.
pub fn invited(name: Str, role: Role = :engraver, address: Text? = none) -> (TestClient, Text) {
  (admin, since, who) = (signed_in("admin"), checkpoint(), address else Text(name))
  admin.send(Server.people.invite(name, address_of(who), role))
  anonymous().send(Server.reset.set_password(mailed_code(who, since), "a-password"))
  (signed_in(who), id_of(admin, who))
}

pub fn invite_and_delete(staff: TestClient, name: Str) {
  staff.send(Server.people.invite(name, "{name}@example.com", :engraver))
  staff.send(Server.people.withdraw(id_of(staff, name)))
}

fn id_of(staff: TestClient, name: Str) -> Text {
  everyone = staff.send(Server.people.list())
  copy (everyone.first_where(it => it.email == address_of(name)) else panic("not listed")).id
}

test "an admin invites someone as a manager, demotes them, and disables them"
    with scenarios, test_tabs {
  play(() => {
    (office, since) = (signed_in("admin").open_tab("/"), checkpoint())
    office.click("People")
    office.type("Their name", "ann")
    office.type("Their email", "ann@example.com")
    office.type("Their role", "manager")
    office.click("Invite")
    anonymous().send(Server.reset.set_password(mailed_code("ann", since), "a-password"))

    ann = signed_in("ann")
    expect ann.send(Server.people.list()).size == 2
    office.click("Make ann@example.com engraver")
    expect ann.send(Server.people.list()) fails e and e.kind is :forbidden
    office.click("Disable ann@example.com")
    expect ann.send(Server.people.list()) fails e and e.kind is :signed_out
  })
}

test "a manager can't give a role, or change their equals or an admin" with scenarios {
  play(() => {
    ((ann, _), _) = (invited("ann", :manager), invited("bo", :manager))
    inviting = Server.people.invite("cy", "cy@example.com", :manager)
    expect ann.send(inviting) fails e and e.kind is :forbidden
    for person in ann.send(Server.people.list()) {
      expect ann.send(Server.people.set_disabled(person.id, true)) fails e and e.kind is :forbidden
    }
  })
}

test "an admin can disable another, even the first, but not themselves" with scenarios {
  play(() => {
    ((ann, ann_id), first) = (invited("ann", :admin), signed_in("admin"))
    ann.send(Server.people.set_disabled(id_of(ann, "admin"), true))
    expect first.send(Server.people.list()) fails e and e.kind is :signed_out
    expect ann.send(Server.people.set_disabled(ann_id, true)) fails e and e.kind is :forbidden
  })
}

test "someone who was invited can be deleted, unless they've been given a score" with scenarios {
  play(() => {
    house = House()
    for name in ["bo", "cy"] {
      house.office.send(Server.people.invite(name, "{name}@example.com", :engraver))
    }

    (bo_id, cy_id) = (id_of(house.office, "bo"), id_of(house.office, "cy"))
    _ = house.commission(Commission { ..house.trio(), engraver_id: bo_id })
    house.office.send(Server.people.withdraw(cy_id))
    expect house.office.send(Server.people.withdraw(bo_id)) fails e
      and e.message.ends_with("Disable them instead.")
    expect house.office.send(Server.people.list()).map(it => it.name).sorted()
      == ["Admin", "Ann", "Ed", "bo"]
  })
}

test "a manager can't take away an invited editor's role by inviting them again" with scenarios {
  play(() => {
    ((mo, _), admin) = (invited("mo", :manager), signed_in("admin"))
    admin.send(Server.people.invite("flo", "flo@example.com", :editor))
    again = Server.people.invite("flo", "flo@example.com", :engraver)
    expect mo.send(again) fails e and e.kind is :forbidden
    admin.send(again)
    mo.send(again)
  })
}

test "a manager deletes only an engraver's invitation, and an admin any" with scenarios, test_tabs {
  play(() => {
    ((mo, _), admin) = (invited("mo", :manager), signed_in("admin"))
    admin.send(Server.people.invite("flo", "flo@example.com", :editor))
    mo.send(Server.people.invite("bo", "bo@example.com", :engraver))
    expect mo.send(Server.people.withdraw(id_of(mo, "flo"))) fails e and e.kind is :forbidden

    (managers_tab, admins_tab) = (mo.open_tab("/people"), admin.open_tab("/people"))
    expect not managers_tab.is_visible("Delete flo@example.com")
    managers_tab.click("Delete bo@example.com")
    admins_tab.click("Delete flo@example.com")
    expect admin.send(Server.people.list()).map(it => it.name).sorted() == ["Admin", "mo"]
  })
}

// Everything that staff can ask to have done to someone else's account.
type Request = invite(Role) | delete | set_role(Role) | set_disabled(Bool)

fn role_holders(staff: TestClient) -> List<(Text, Role)> {
  staff.send(Server.people.list())
    .filter(person => person.role is not :engraver)
    .map(person => (copy person.email, person.role))
}

fn all_requests() -> List<Request> {
  var requests: List<Request> = [:delete, :set_disabled(true), :set_disabled(false)]
  for role in Role.all { requests.extend([:invite(role), :set_role(role)]) }
  requests
}

// Each request comes first in turn, since one may clear the way for another.
test "whatever a manager asks for, only the admin decides who has a role" with scenarios {
  set_time_limit(5m)
  (role, has_accepted) = (Role.all[each(0..Role.all.size)], each(false, true))
  requests = [all_requests()[each(0..all_requests().size)]] + all_requests()
  play(() => {
    ((mo, _), admin) = (invited("mo", :manager), signed_in("admin"))
    if has_accepted {
      _ = invited("flo", role)
    } else {
      admin.send(Server.people.invite("flo", "flo@example.com", role))
    }

    appointed = role_holders(admin)
    for request in requests {
      flo_id = admin.send(Server.people.list()).first_where(it => it.name == "flo")?.id else "gone"
      _ = match request {
        :invite(asked) => mo.post_call(Server.people.invite("flo", "flo@example.com", asked))
        :delete => mo.post_call(Server.people.withdraw(flo_id))
        :set_role(asked) => mo.post_call(Server.people.set_role(flo_id, asked))
        :set_disabled(is_disabled) => mo.post_call(Server.people.set_disabled(flo_id, is_disabled))
      }

      expect role_holders(admin) == appointed
    }
  })
}
