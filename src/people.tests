import test_tabs { open_tab }
import server/scenarios { TestClient, anonymous, checkpoint }
import ./account { mailed_code, signed_in }
import ./main { play }
import ./people
import ./reset
import ./roles { Role }

// Returns someone whom the admin has invited, and their account's id.
pub fn invited(name: Str, role: Role = :traveler) -> (TestClient, Text) {
  (admin, since) = (signed_in("admin"), checkpoint())
  admin.send(Server.people.invite(name, "{name}@example.com", role))
  anonymous().send(Server.reset.set_password(mailed_code(name, since), "a-password"))
  (signed_in(name), id_of(admin, name))
}

pub fn id_of(staff: TestClient, name: Str) -> Text {
  everyone = staff.send(Server.people.list())
  copy (everyone.first_where(it => it.email == "{name}@example.com") else panic("not listed")).id
}

test "an admin invites someone as an agent, demotes them, and disables them"
    with scenarios, test_tabs {
  play(() => {
    (office, since) = (signed_in("admin").open_tab("/account"), checkpoint())
    office.click("People")
    office.type("Their name", "ann")
    office.type("Their email", "ann@example.com")
    office.type("Their role", "agent")
    office.click("Invite")
    anonymous().send(Server.reset.set_password(mailed_code("ann", since), "a-password"))

    ann = signed_in("ann")
    expect ann.send(Server.people.list()).size == 2
    office.click("Change ann@example.com")
    office.click("Make traveler")
    expect ann.send(Server.people.list()) fails e and e.kind is :forbidden
    office.click("Change ann@example.com")
    office.click("Disable")
    expect ann.send(Server.people.list()) fails e and e.kind is :signed_out
  })
}

test "staff can't give a role, or change their equals or an admin" with scenarios {
  play(() => {
    ((ann, _), _) = (invited("ann", :agent), invited("bo", :agent))
    inviting = Server.people.invite("cy", "cy@example.com", :agent)
    expect ann.send(inviting) fails e and e.kind is :forbidden
    for person in ann.send(Server.people.list()) {
      expect ann.send(Server.people.set_disabled(person.id, true)) fails e and e.kind is :forbidden
    }
  })
}

test "only an admin changes someone's role by inviting them again" with scenarios {
  play(() => {
    ((sue, _), admin) = (invited("sue", :supervisor), signed_in("admin"))
    admin.send(Server.people.invite("Al", "al@example.com", :agent))
    as_traveler = Server.people.invite("Al", "al@example.com", :traveler)
    expect sue.send(as_traveler) fails e and e.kind is :forbidden
    expect admin.send(Server.people.list()).last()?.role == :agent

    admin.send(as_traveler)
    sue.send(as_traveler)
    expect admin.send(Server.people.list()).last()?.role == :traveler
  })
}

test "an admin can disable another, even the first, but not themselves" with scenarios {
  play(() => {
    ((ann, ann_id), first) = (invited("ann", :admin), signed_in("admin"))
    ann.send(Server.people.set_disabled(id_of(ann, "admin"), true))
    expect first.send(Server.people.list()) fails e and e.kind is :signed_out
    expect ann.send(Server.people.set_disabled(ann_id, true)) fails e and e.kind is :forbidden
  })
}

// With the right password, this only fails for someone who is disabled.
fn can_sign_in(name: Str) -> Bool {
  anonymous().post_call(Server.account.sign_in("{name}@example.com", "a-password")).status() == 200
}

test "only an admin enables an agent, whoever disabled them" with scenarios, test_tabs {
  play(() => {
    (admin, (sue, _), (_, al_id)) =
      (signed_in("admin"), invited("sue", :supervisor), invited("al", :agent))
    disabler = if each("admin", "sue") == "admin" { admin } else { sue }
    disabler.send(Server.people.set_disabled(al_id, true))
    expect sue.send(Server.people.set_disabled(al_id, false)) fails e and e.kind is :forbidden
    expect not can_sign_in("al")
    tab = sue.open_tab("/people")
    expect tab.is_visible("Disabled") and not tab.is_visible("Change al@example.com")

    office = admin.open_tab("/people")
    office.click("Change al@example.com")
    office.click("Enable")
    expect can_sign_in("al")
  })
}

test "an agent can enable a traveler" with scenarios, test_tabs {
  play(() => {
    ((al, _), (_, ann_id)) = (invited("al", :agent), invited("ann"))
    signed_in("admin").send(Server.people.set_disabled(ann_id, true))
    expect not can_sign_in("ann")
    tab = al.open_tab("/people")
    tab.click("Change ann@example.com")
    tab.click("Enable")
    expect can_sign_in("ann")
  })
}

test "only an admin frees the address of an agent who was disabled before they accepted"
    with scenarios {
  play(() => {
    (admin, (sue, _)) = (signed_in("admin"), invited("sue", :supervisor))
    admin.send(Server.people.invite("Al", "al@example.com", :agent))
    al_id = id_of(admin, "al")
    admin.send(Server.people.set_disabled(al_id, true))
    inviting = Server.people.invite("Al", "al@example.com", :traveler)
    expect sue.send(inviting) fails _
    expect sue.send(Server.people.withdraw(al_id)) fails e and e.kind is :forbidden

    admin.send(Server.people.withdraw(al_id))
    sue.send(inviting)
  })
}

test "whoever asks to enable whom, it takes an admin, or staff and a traveler" with scenarios {
  play(() => {
    (asker_role, role) = (each(Role.all), each(Role.all))
    ((asker, _), (_, id)) = (invited("asker", asker_role), invited("left", role))
    signed_in("admin").send(Server.people.set_disabled(id, true))
    is_allowed = asker_role is :admin or (asker_role is not :traveler and role is :traveler)
    if asker_role is not :traveler {
      expect asker.send(Server.people.list()).first_where(it => it.id == id)?.may_change
        == is_allowed
    }

    _ = asker.post_call(Server.people.set_disabled(id, false))
    expect can_sign_in("left") == is_allowed
  })
}
