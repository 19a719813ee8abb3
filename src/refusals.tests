// What follows once a supervisor has declined a name.
import test_tabs { css }
import server/scenarios { kill, start }
import ../share/changes { Measure }
import ./account { signed_in }
import ./helpers { Cast }
import ./main { play }
import ./notes
import ./people { id_of }

with scenarios

test "once a supervisor declines a name, no agent decides on that booking again" with test_tabs {
  play(() => {
    (cast, admin) = (Cast(), signed_in("admin"))
    id = cast.confirmed("Mario/Rossi", "Maria/Rossi")
    cast.decline(cast.sue, id, "That is your sister")
    cast.ask_again(id, "Maria/Rossi")
    expect cast.measure(id) == Measure { label: :spelling, edits: 1, limit: 3 }
    expect cast.approve(cast.al, id) fails e and e.kind is :forbidden
    expect cast.decline(cast.al, id, "No.") fails e and e.kind is :forbidden
    expect cast.booking(id).history.all(it => it.action is not :referred)
    expect cast.al.send(Server.notes.list(id)).is_empty()

    tab = cast.al.open_tab("/desk")
    tab.click("For a supervisor 1")
    tab.click("Maria Rossi")
    expect tab.texts(css(".decision button")) == ["Hand to a supervisor"]
    for reader in [tab, cast.sue.open_tab("/desk/{id}")] {
      expect reader.has_text(css(".decision"), "A supervisor has declined a name on this booking")
      reader.close()
    }

    cast.reword(id, "Marío/Rossi")
    cast.approve(cast.sue, id)
    admin.send(Server.people.set_role(id_of(admin, "sue"), :agent))
    kill()
    start([])
    cast.ask_again(id, "Maria/Rossi")
    for agent in [cast.al, signed_in("sue")] {
      expect cast.approve(agent, id) fails e and e.kind is :forbidden
      expect cast.decline(agent, id, "No.") fails e and e.kind is :forbidden
    }

    expect cast.approve(admin, id) succeeds
  })
}

test "one name that a supervisor or an admin declines counts for the whole party" {
  play(() => {
    cast = Cast()
    id = cast.confirmed("Luca/Rosi, Mario/Rosi", "Luca/Rossi, Maria/Rossi")
    cast.decide(signed_in(each("sue", "admin")), id, [0], "Maria is someone else.")
    cast.ask_again(id, ", Mario/Rossi")
    expect cast.labels(id) == [:spelling] and cast.booking(id).request?.stage == :for_supervisor
    expect cast.approve(cast.al, id) fails e and e.kind is :forbidden

    // It doesn't count for her other bookings, and an agent's refusal doesn't count at all.
    other = cast.confirmed("Jon/Lee", "Jan/Lee", "OTHER1")
    cast.decline(cast.al, other, "No.")
    cast.ask_again(other, "John/Lee")
    expect cast.approve(cast.al, other) succeeds
  })
}

test "a supervisor's refusal counts before a confirmation too, which an agent can still make" {
  play(() => {
    cast = Cast()
    id = cast.ask("Jon/Lee", "John/Lee")
    cast.decline(cast.sue, id, "We can't find that reservation.")
    cast.ask_again(id, "John/Lee")
    expect cast.decline(cast.al, id, "No.") fails e and e.kind is :forbidden
    cast.confirm(id)
    expect cast.approve(cast.al, id) fails e and e.kind is :forbidden
  })
}

test "a supervisor's refusal outlasts the approval that ends a handover" {
  play(() => {
    cast = Cast()
    id = cast.confirmed("Mario/Rossi", "Maria/Rossi")
    cast.al.send(Server.notes.refer(id, "His sister?"))
    cast.decline(cast.sue, id, "No.")
    cast.ask_again(id, "Maria/Rossi")
    expect cast.approve(cast.al, id) fails e and e.kind is :forbidden
    cast.approve(cast.sue, id)
    cast.ask_again(id, "Maria/Rosi")
    expect not cast.seen(id).value.is_referred
    expect cast.approve(cast.al, id) fails e and e.kind is :forbidden
  })
}
