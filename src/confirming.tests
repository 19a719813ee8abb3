// Confirming a party as first booked, and undoing that.
import test_tabs { css }
import server/scenarios
import ../share/changes { Measure }
import ../share/names { Name, named }
import ./airlines { Airline }
import ./desk
import ./helpers { Cast, names_of, reservation }
import ./main { play }

with scenarios

const kims = "Bo/Kim, Jhon/Kim, Eva/Kim"

test "what the agent finds counts, and not what the traveler said" {
  play(() => {
    cast = Cast()
    strict = cast.sue.send(Server.airlines.add(Airline { name: "Auk Airways", limit: 1 }))
    id = cast.ask("Mario/Larsen", "Mario/Larson")
    cast.al.send(Server.desk.confirm(id, reservation("Maria/Larsen", strict)))

    expect cast.measure(id) == Measure { label: :larger, edits: 2, limit: 1 }
    expect cast.confirm(id) fails e and e.message.contains("confirmed, as Maria Larsen")
  })
}

test "the history shows that an agent chose a more lenient airline" with test_tabs {
  play(() => {
    cast = Cast()
    _ = cast.sue.send(Server.airlines.add(Airline { name: "Auk Airways", limit: 9 }))
    id = cast.ask("Maria/Larsen", "Marco/Carson")
    tab = cast.al.open_tab("/desk/{id}")
    tab.type("Airline on the reservation", "Auk Airways")
    tab.click("Confirm this name")
    tab.click("Approve")
    expect cast.corrected(id) == named("Marco/Carson")
    for reader in [cast.sue.open_tab("/desk/{id}"), cast.ann.open_tab("/bookings/{id}")] {
      expect reader.has_text(css(".timeline"), "Airline changed from Tern Air to Auk Airways")
    }
  })
}

test "only a supervisor undoes a confirmation, and only before a correction" {
  play(() => {
    cast = Cast()
    id = cast.confirmed("Jon/Lee", "John/Lee")
    undoing = Server.desk.undo_confirmation(cast.seen(id))
    expect cast.al.send(undoing) fails e and e.kind is :forbidden
    cast.sue.send(undoing)
    cast.confirm(id)
    cast.approve(cast.al, id)
    expect cast.sue.send(undoing) fails e and e.message.contains("is locked")
  })
}

test "an agent puts a party right, and undoing that keeps who was added and removed" {
  play(() => {
    cast = Cast()
    id = cast.ask(kims, ", John/Kim")
    expect cast.al.send(
      Server.desk.confirm(id, reservation("Bo/Kim, , Eva/Kim", cast.tern))
    ) fails e and e.message == "The request asks for John Kim, so that passenger can't be removed."

    found = reservation(", Jhon/Kim, Ewa/Kim", cast.tern, added: names_of("Mia/Kim"))
    cast.al.send(Server.desk.confirm(id, found))
    expect cast.party(id) == names_of("Jhon/Kim, Ewa/Kim, Mia/Kim")
    expect cast.booking(id).request?.names is some([name])
      and (name.booked, name.wanted) == (named("Jhon/Kim"), named("John/Kim"))

    // These go by the list that Ann entered.
    expect cast.reword(id, "Bob/Kim, John/Kim") fails e
      and e.message.contains("isn't on this booking")
    cast.reword(id, ", Jon/Kim")
    expect cast.booking(id).request?.names is some([name])
      and (name.booked, name.wanted) == (named("Jhon/Kim"), named("Jon/Kim"))

    cast.undo(id)
    expect cast.party(id) == names_of("Jhon/Kim, Eva/Kim, Mia/Kim")
    expect not cast.booking(id).is_confirmed
    expect cast.al.send(Server.desk.confirm(id, found)) fails e
      and e.message.contains("The party has changed")
  })
}

test "a name for someone who was removed never lands on someone who was added" {
  play(() => {
    cast = Cast()
    id = cast.ask(kims, "Bob/Kim")
    cast.al.send(
      Server.desk.confirm(
        id,
        reservation("Bo/Kim, Jhon/Kim, ", cast.tern, added: names_of("Mia/Kim")),
      )
    )
    expect cast.reword(id, ", , Eve/Kim") fails e and e.message.contains("isn't on this booking")
  })
}

test "an agent confirms a party of 1 to 9, and each name gets the usual checks" {
  play(() => {
    (listed, added, refusal) = each(
      ("Bo/Kim, Jhon/Kim", List.filled(7, named("Mia/Kim")), ""),
      ("Bo/Kim, Jhon/Kim", List.filled(8, named("Mia/Kim")), "A booking has 1 to 9 passengers."),
      (", ", List<Name>(), "A booking has 1 to 9 passengers."),
      ("Bo/Kim, Jhon/Kim", names_of("Mr Tom/Lee"), "Leave the title out"),
      ("Bo/Kim, Mr Jhon/Kim", List<Name>(), "Leave the title out"),
    )

    cast = Cast()
    id = cast.ask("Bo/Kim, Jhon/Kim", "Bob/Kim")
    confirming = Server.desk.confirm(id, reservation(listed, cast.tern, added: added))
    if refusal.is_empty() {
      cast.al.send(confirming)
      expect cast.party(id).size == 9
    } else {
      expect cast.al.send(confirming) fails e and e.message.contains(refusal)
    }
  })
}
