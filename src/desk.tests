import calls { Edit }
import tasks
import test_tabs { BrowserTab, css }
import server/scenarios { anonymous, as_user, becomes_true, checkpoint, kill, last_as_reply, start }
import ../share/changes { Label, Measure }
import ../share/names { named }
import ./account { joined, signed_in }
import ./airlines { Airline }
import ./helpers { Cast, names_of, reservation, wording }
import ./main { play }
import ./bookings
import ./notes
import ./people { id_of }

with scenarios

test "an agent approves each kind of simple case, but only once the name is confirmed" {
  play(() => {
    cast = Cast()
    wanted = each("Smith/Jhon", "Jhon Paul/Smith", "John/Smith")
    id = cast.ask("Jhon/Smith", wanted)
    expect cast.approve(cast.sue, id) fails e
      and e.message.contains("Confirm the name first booked")
    cast.confirm(id)
    cast.approve(cast.al, id)
    expect cast.corrected(id) == named(wanted) and cast.booking(id).request is none
  })
}

test "only a supervisor approves a new first name, even beside an unchanged middle name" {
  play(() => {
    cast = Cast()
    id = cast.confirmed("Tim James/Smith", "Bob James/Smith")
    expect cast.approve(cast.al, id) fails e and e.kind is :forbidden
    expect cast.measure(id) == Measure { label: :larger, edits: 3, limit: 3 }
    cast.approve(cast.sue, id)
    expect cast.corrected(id) == named("Bob James/Smith")
  })
}

test "only a supervisor approves a name that's replaced or added beside a period" {
  play(() => {
    (booked, wanted, edits) = each(
      ("A.J./Smith", "B.J./Smith", 1),
      ("Tim.James/Smith", "Bob.James/Smith", 3),
      ("John/Smith", "John R.R./Smith", 5),
    )

    cast = Cast()
    id = cast.confirmed(booked, wanted)
    expect cast.approve(cast.al, id) fails e and e.kind is :forbidden
    expect cast.measure(id) == Measure { label: :larger, edits, limit: 3 }
    cast.approve(cast.sue, id)
    expect cast.corrected(id) == named(wanted)
  })
}

test "a name that reads as another person's isn't taken for the letters that are in it" {
  play(() => {
    cast = Cast()
    nadia = "\u{202e}aidaN\u{202c}/Smith"  // A screen draws what's between these right to left.
    id = cast.ask("Aidan/Smith", "Aiden/Smith", "OTHER1")
    confirming = Server.desk.confirm(id, reservation(nadia, cast.tern))
    expect cast.ask("Aidan/Smith", nadia) fails e and e.message.contains("hidden character")
    expect cast.ask(nadia, "Aiden/Smith") fails e and e.message.contains("hidden character")
    expect cast.reword(id, nadia) fails e and e.message.contains("hidden character")
    expect cast.al.send(confirming) fails e and e.message.contains("hidden character")
    cast.withdraw(id)
    expect cast.ask_again(id, nadia) fails e and e.message.contains("hidden character")
  })
}

// Each form that takes a name.
type Place = stated | confirmed | first_request | rewording | later_request

fn enter(cast: Cast, place: Place, name: Str) {
  id = cast.ask("Jon/Lee", "John/Lee", "OTHER1")
  match place {
    :stated => _ = cast.ask(name, "John/Lee")
    :confirmed => cast.al.send(Server.desk.confirm(id, reservation(name, cast.tern)))
    :first_request => _ = cast.ask("Jon/Lee", name)
    :rewording => cast.reword(id, name)
    :later_request => {
      cast.withdraw(id)
      cast.ask_again(id, name)
    }
  }
}

test "given names with a title are refused, wherever they're entered" {
  play(() => {
    name = each("Mr John/Smith", "dr.John/Smith", "Ann MRS/Lee")
    expect enter(Cast(), each(Place.all), name) fails e
      and e.message.contains("Leave the title out")
  })
}

test "a name that only resembles a title is accepted, and so is any family name" {
  play(() => {
    name = each("Missy/Smith", "Drew/Smith", "M.R. John/Smith", "Ann/Miss")
    expect enter(Cast(), each(Place.all), name) succeeds
  })
}

test "small corrections add up, even across a restart, until a supervisor has to decide" {
  play(() => {
    cast = Cast()
    id = cast.confirmed("Maria/Larsen", "Mario/Larson")
    cast.approve(cast.al, id)
    kill()
    start([])
    cast.ask_again(id, "Marco/Carson")
    expect cast.measure(id) == Measure { label: :larger, edits: 4, limit: 3 }
    expect cast.approve(cast.al, id) fails e and e.kind is :forbidden
    expect cast.decline(cast.al, id, "No.") fails e and e.kind is :forbidden

    // Not even a supervisor's approval starts the count again.
    cast.approve(cast.sue, id)
    cast.ask_again(id, "Marco/Carsons")
    expect cast.measure(id)?.edits == 5
  })
}

test "what the agent finds counts, and not what the traveler said" {
  play(() => {
    cast = Cast()
    strict = cast.sue.send(Server.airlines.add(Airline { name: "Auk Airways", limit: 1 }))
    id = cast.ask("Mario/Larsen", "Mario/Larson")
    cast.al.send(Server.desk.confirm(id, reservation("Maria/Larsen", strict)))

    expect cast.measure(id) == Measure { label: :larger, edits: 2, limit: 1 }
    expect cast.confirm(id) fails e and e.message.contains("confirmed, as Maria Larsen")
  })
}

test "the history shows that an agent chose a more lenient airline" with test_tabs {
  play(() => {
    cast = Cast()
    _ = cast.sue.send(Server.airlines.add(Airline { name: "Auk Airways", limit: 9 }))
    id = cast.ask("Maria/Larsen", "Marco/Carson")
    tab = cast.al.open_tab("/desk/{id}")
    tab.type("Airline on the reservation", "Auk Airways")
    tab.click("Confirm this name")
    tab.click("Approve")
    expect cast.corrected(id) == named("Marco/Carson")
    for reader in [cast.sue.open_tab("/desk/{id}"), cast.ann.open_tab("/bookings/{id}")] {
      expect reader.has_text(css(".timeline"), "Airline changed from Tern Air to Auk Airways")
    }
  })
}

test "only a supervisor undoes a confirmation, and only before a correction" {
  play(() => {
    cast = Cast()
    id = cast.confirmed("Jon/Lee", "John/Lee")
    undoing = Server.desk.undo_confirmation(cast.seen(id))
    expect cast.al.send(undoing) fails e and e.kind is :forbidden
    cast.sue.send(undoing)
    cast.confirm(id)
    cast.approve(cast.al, id)
    expect cast.sue.send(undoing) fails e and e.message.contains("is locked")
  })
}

test "an approval fails after a new wording, one that's changed back, or a new request" {
  play(() => {
    cast = Cast()
    id = cast.confirmed("Jon/Lee", "John/Lee")
    approving = Server.desk.decide(cast.seen(id), [0], "")
    match each("reworded", "changed back", "asked again") {
      "reworded" => cast.reword(id, "Joan/Lee")
      "changed back" => for name in ["Joan/Lee", "John/Lee"] { cast.reword(id, name) }
      else => {
        cast.withdraw(id)
        expect cast.al.send(approving) fails e and e.message.contains("decided or withdrawn")
        cast.ask_again(id, "John/Lee")
      }
    }

    expect cast.sue.send(approving) fails e and e.message.contains("has changed the wording")
    expect cast.corrected(id) is none
  })
}

test "a lower limit applies to an open request at once" {
  play(() => {
    cast = Cast()
    id = cast.confirmed("Jhon/Smyth", "John/Smith")
    seen = cast.seen(id)
    cast.set_limit(1)
    expect cast.sue.send(Server.desk.decide(seen, [0], "")) fails e
      and e.message.contains("limit has changed")
    expect cast.approve(cast.al, id) fails e and e.kind is :forbidden
  })
}

test "a decision fails if the booking has been confirmed again under another airline" {
  play(() => {
    cast = Cast()
    auk = cast.sue.send(Server.airlines.add(Airline { name: "Auk Airways", limit: 3 }))
    id = cast.confirmed("Jon/Lee", "John/Lee")
    seen = cast.seen(id)
    cast.sue.send(Server.desk.undo_confirmation(seen))
    cast.al.send(Server.desk.confirm(id, reservation("Jon/Lee", auk)))

    expect cast.al.send(Server.desk.decide(seen, [0], "")) fails e and e.code == "changed_elsewhere"
    expect cast.al.send(Server.desk.decide(seen, [], "No.")) fails e
      and e.code == "changed_elsewhere"
    expect cast.sue.send(Server.desk.undo_confirmation(seen)) fails e
      and e.code == "changed_elsewhere"

    cast.approve(cast.al, id)
    expect cast.corrected(id) == named("John/Lee")
  })
}

test "of an approval, a refusal and a rewording that race, exactly one is saved" {
  play(() => {
    cast = Cast()
    id = cast.confirmed("Jon/Lee", "John/Lee")
    (seen, change) = (cast.seen(id), Edit.of(wording("John/Lee"), wording("Joan/Lee")))
    simulate(only: [], () => {
      replies = tasks.map_index(3, i => match i {
        0 => cast.al.post_call(Server.desk.decide(seen, [0], ""))
        1 => cast.sue.post_call(Server.desk.decide(seen, [], "No."))
        else => cast.ann.post_call(Server.bookings.reword(id, change))
      })

      expect replies.count(reply => reply.status() == 200) == 1
      expected = if replies[0].status() == 200 { some(named("John/Lee")) } else { none }
      expect cast.corrected(id) == expected
    })
  })
}

test "declining takes a reason, and frees a reference only if it wasn't confirmed" {
  play(() => {
    (cast, is_confirmed) = (Cast(), each(false, true))
    id = cast.ask("Jon/Lee", "John/Lee")
    if is_confirmed { cast.confirm(id) }
    expect cast.decline(cast.al, id, " ") fails e and e.message.contains("Tell the traveler why")
    cast.decline(cast.al, id, "That isn't your booking.")
    expect cast.corrected(id) is none
    adding = Server.bookings.add(cast.new_booking("Bo/Ek", "Bob/Ek"))
    expect (joined("bo").send(adding) fails _) == is_confirmed
  })
}

test "travelers can't work the desk, and nor can staff on a booking of their own" {
  play(() => {
    cast = Cast()
    owner = signed_in(each("ann", "admin"))
    id = owner.send(Server.bookings.add(cast.new_booking("Jon/Lee", "John/Lee")))
    confirming = Server.desk.confirm(id, reservation("Jon/Lee", cast.tern))
    expect owner.send(Server.desk.review(id)) fails e and e.kind is :forbidden
    expect owner.send(confirming) fails e and e.kind is :forbidden
    cast.al.send(confirming)
    expect cast.approve(owner, id) fails e and e.kind is :forbidden
    expect owner.send(Server.desk.undo_confirmation(cast.seen(id))) fails e and e.kind is :forbidden
  })
}

test "an agent sees whose account is asking, and who else has tried the reference" with test_tabs {
  play(() => {
    cast = Cast()
    cast.withdraw(cast.ask("Jon/Lee", "John/Lee"))
    id = joined("bo").send(Server.bookings.add(cast.new_booking("Jon/Lee", "Bo/Lee")))
    tab = cast.al.open_tab("/desk/{id}")
    expect tab.is_visible("From the account of bo@example.com")
    tab.click("See their request")
    expect tab.is_visible("From the account of ann@example.com")
    expect cast.ann.send(Server.desk.traveler_account(id)) fails e and e.kind is :forbidden
  })
}

// Has a new account add a booking, and opens that on Al's desk.
fn review_from(cast: Cast, name: Str, address: Str) -> BrowserTab {
  (joining, since) = (Server.account.join(name, address, "a-password", none), checkpoint())
  anonymous().send(joining)
  expect becomes_true(20s, () => not since.outgoing_calls("MAIL").is_empty())
  code = copy last_as_reply(since.outgoing_calls("MAIL")).body.lines()[0]
  reply = anonymous().post_call(Server.account.join(name, address, "a-password", code))
  adding = Server.bookings.add(cast.new_booking("Jon/Lee", "John/Lee"))
  cast.al.open_tab("/desk/{as_user("eve").with_login(reply).send(adding)}")
}

test "whatever an account is called, its address is shown alone, and called out unless it's ASCII"
    with test_tabs {
  play(() => {
    name = each("Ann", "Ann, ann@example.com. Travel agent", "ann@example.com\u{202e}")
    address = each(
      "eve+air_1@example.com",
      "ann@ex\u{430}mple.com",   // a Cyrillic a
      "ann@example.c\u{3bf}m",   // a Greek o
      "ann@ma\u{131}l.example",  // a Latin i with no dot
    )

    tab = review_from(Cast(), name, address)
    expect tab.texts(css("h1 + p")) == ["From the account of {address}"]
    expect tab.has_text(css("main"), "may only look like the one on the reservation")
      == (address.char_count() != address.size)
  })
}

test "an approval is saved once, even if the server crashes or its disk fails" {
  set_time_limit(5m)
  play(() => {
    cast = Cast()
    id = cast.confirmed("Jon/Lee", "John/Lee")
    same_call = cast.al.with_header("idempotency-key", "approval")
    approving = Server.desk.decide(cast.seen(id), [0], "")
    _ = simulate(() => same_call.post_call(approving))
    same_call.send(approving)
    expect cast.corrected(id) == named("John/Lee") and cast.booking(id).history.size == 3
  })
}

// ## Confirming a party

const kims = "Bo/Kim, Jhon/Kim, Eva/Kim"

test "an agent puts a party right, and undoing that keeps who was added and removed" {
  play(() => {
    cast = Cast()
    id = cast.ask(kims, ", John/Kim")
    expect cast.al.send(
      Server.desk.confirm(id, reservation("Bo/Kim, , Eva/Kim", cast.tern))
    ) fails e and e.message == "The request asks for John Kim, so that passenger can't be removed."

    found = reservation(", Jhon/Kim, Ewa/Kim", cast.tern, added: names_of("Mia/Kim"))
    cast.al.send(Server.desk.confirm(id, found))
    expect cast.party(id) == names_of("Jhon/Kim, Ewa/Kim, Mia/Kim")
    expect cast.booking(id).request?.names is some([name])
      and (name.booked, name.wanted) == (named("Jhon/Kim"), named("John/Kim"))

    // These go by the list that Ann entered.
    expect cast.reword(id, "Bob/Kim, John/Kim") fails e
      and e.message.contains("isn't on this booking")
    cast.reword(id, ", Jon/Kim")
    expect cast.booking(id).request?.names is some([name])
      and (name.booked, name.wanted) == (named("Jhon/Kim"), named("Jon/Kim"))

    cast.undo(id)
    expect cast.party(id) == names_of("Jhon/Kim, Eva/Kim, Mia/Kim")
    expect not cast.booking(id).is_confirmed
    expect cast.al.send(Server.desk.confirm(id, found)) fails e
      and e.message.contains("The party has changed")
  })
}

test "a name for someone who was removed never lands on someone who was added" {
  play(() => {
    cast = Cast()
    id = cast.ask(kims, "Bob/Kim")
    cast.al.send(
      Server.desk.confirm(
        id,
        reservation("Bo/Kim, Jhon/Kim, ", cast.tern, added: names_of("Mia/Kim")),
      )
    )
    expect cast.reword(id, ", , Eve/Kim") fails e and e.message.contains("isn't on this booking")
  })
}

test "an agent confirms a party of 1 to 9, and each name gets the usual checks" {
  play(() => {
    (listed, added, refusal) = each(
      ("Bo/Kim, Jhon/Kim", List.filled(7, named("Mia/Kim")), ""),
      ("Bo/Kim, Jhon/Kim", List.filled(8, named("Mia/Kim")), "A booking has 1 to 9 passengers."),
      (", ", List<Name>(), "A booking has 1 to 9 passengers."),
      ("Bo/Kim, Jhon/Kim", names_of("Mr Tom/Lee"), "Leave the title out"),
      ("Bo/Kim, Mr Jhon/Kim", List<Name>(), "Leave the title out"),
    )

    cast = Cast()
    id = cast.ask("Bo/Kim, Jhon/Kim", "Bob/Kim")
    confirming = Server.desk.confirm(id, reservation(listed, cast.tern, added: added))
    if refusal.is_empty() {
      cast.al.send(confirming)
      expect cast.party(id).size == 9
    } else {
      expect cast.al.send(confirming) fails e and e.message.contains(refusal)
    }
  })
}

test "a decision fails if the party has changed, even if it's been changed back" {
  play(() => {
    cast = Cast()
    id = cast.confirmed(kims, ", John/Kim")
    seen = cast.seen(id)
    cast.sue.send(Server.desk.undo_confirmation(seen))
    cast.al.send(Server.desk.confirm(id, reservation("Bo/Kim, Jhon/Kim, Ewa/Kim", cast.tern)))
    expect cast.sue.send(Server.desk.decide(seen, [1], "")) fails e
      and e.code == "changed_elsewhere"

    cast.undo(id)
    cast.confirm(id)
    expect cast.party(id) == names_of(kims)
    expect cast.sue.send(Server.desk.decide(seen, [1], "")) fails e
      and e.code == "changed_elsewhere"
  })
}

// ## Deciding for a party

test "one larger name makes a request the supervisors', who may approve part of it" {
  play(() => {
    cast = Cast()
    id = cast.confirmed("Luca/Rosi, Anna/Rosi", "Luca/Rossi, Giulia/Bianchi")
    expect cast.labels(id) == [:spelling, :larger]
    choices: List<List<Int>> = [[], [0], [1], [0, 1]]
    for approved in choices {
      expect cast.decide(cast.al, id, approved, "No.") fails e and e.kind is :forbidden
    }

    cast.al.send(Server.notes.refer(id, "Who is Giulia?"))
    expect cast.decide(cast.sue, id, [0], " ") fails e
      and e.message.contains("Tell the traveler why")
    cast.decide(cast.sue, id, [0], "Giulia is someone else.")
    expect cast.party(id) == names_of("Luca/Rossi, Anna/Rosi") and cast.booking(id).request is none
    expect cast.undo(id) fails e and e.message.contains("is locked")

    cast.ask_again(id, ", Anna/Rossi")
    expect cast.labels(id) == [:spelling] and cast.seen(id).value.is_referred
    expect cast.approve(cast.al, id) fails e and e.kind is :forbidden
    cast.approve(cast.sue, id)

    // That ends the handover, but Giulia's refusal still counts.
    cast.ask_again(id, ", Ana/Rossi")
    expect not cast.seen(id).value.is_referred
    expect cast.approve(cast.al, id) fails e and e.kind is :forbidden
  })
}

test "an agent may approve part of a simple request, but only names that are in it" {
  play(() => {
    cast = Cast()
    id = cast.confirmed("Luca/Rosi, Anna/Rosi, Sofia/Rosi", "Luca/Rossi, Anna/Rossi")
    choices: List<List<Int>> = [[2], [0, 1, 2], [0, 0], [-1]]
    for approved in choices {
      expect cast.decide(cast.al, id, approved, "No.") fails e
        and e.message.contains("Approve only names")
    }

    cast.decide(cast.al, id, [1], "Luca's passport has Rosi.")
    expect cast.party(id) == names_of("Luca/Rosi, Anna/Rossi, Sofia/Rosi")
  })
}

test "an agent can't give two passengers one name, at once or in turn" {
  play(() => {
    cast = Cast()
    id = cast.confirmed("Jon/Lee, Jan/Lee", "Joan/Lee, Joan/Lee")
    expect cast.labels(id) == [:larger, :larger]
    expect cast.approve(cast.al, id) fails e and e.kind is :forbidden
    cast.reword(id, "Joan/Lee")
    cast.approve(cast.al, id)
    cast.ask_again(id, ", Joan/Lee")
    expect cast.labels(id) == [:larger]
    expect cast.approve(cast.al, id) fails e and e.kind is :forbidden
  })
}

test "a middle name that makes another passenger's name, or nearly, is for a supervisor" {
  play(() => {
    (booked, wanted, edits, limit) = each(
      ("Maria/Lopez, Maria/Garcia Lopez", "Maria Garcia/Lopez", 7, 3),
      ("John/Smith, John/Smith Jr", "John Jr/Smith", 3, 3),
      ("John/Smith, John Paul/Smith", "John Paul./Smith", 6, 3),
      ("Mary/Smith, Mary Ann/Smith", "Mary Anne/Smith", 5, 3),
      ("Mary/Smith, Mary Ann/Smith", "Mary Anne/Smith", 5, 0),
      ("Mary/Smith, Mary Ann/Smith", "Mary Annie/Smith", 6, 3),
    )

    cast = Cast()
    cast.set_limit(limit)
    id = cast.confirmed(booked, wanted)
    expect cast.approve(cast.al, id) fails e and e.kind is :forbidden
    expect cast.measure(id) is some(found)
      and (found.label, found.edits, found.limit) == (Label.larger, edits, limit)
      and found.resembles?.passenger == 1
    expect cast.approve(cast.sue, id) succeeds
  })
}

test "a name that's no more like another passenger's than that is still an agent's to approve" {
  play(() => {
    (booked, wanted, label) = each(
      ("Mary/Smith, Mary Ann/Smith", "Mary Annika/Smith", Label.middle_name),
      ("John/Smith, John/Smith", "John P/Smith", Label.middle_name),
      ("Mary/Smith", "Mary Anne/Smith", Label.middle_name),
      ("Smith/Emma, Mia/Smith", "Emma/Smith", Label.swapped_order),
    )

    cast = Cast()
    id = cast.confirmed(booked, wanted)
    expect cast.labels(id) == [label]
    cast.approve(cast.al, id)
    expect cast.corrected(id) == named(wanted)
  })
}

test "a decision fails if someone was taken out of the request and put back" {
  play(() => {
    cast = Cast()
    id = cast.confirmed("Maria/Larsen, Tom/Larsen", "Maria/Larson")
    cast.approve(cast.al, id)
    cast.ask_again(id, "Marco/Carson, Tom/Larson")
    expect cast.booking(id).request?.names is some(names)
      and names.map(it => it.measure) == [
        some(Measure { label: :larger, edits: 4, limit: 3 }),
        Measure { label: :spelling, edits: 1, limit: 3 },
      ]

    deciding = Server.desk.decide(cast.seen(id), [1], "Marco is someone else.")
    cast.reword(id, "Marco/Carson")
    cast.reword(id, "Marco/Carson, Tom/Larson")
    expect cast.sue.send(deciding) fails e and e.message.contains("has changed the wording")
  })
}

test "of two decisions on different names and a rewording that race, exactly one is saved" {
  play(() => {
    (cast, both) = (Cast(), "Luca/Rossi, Anna/Rossi")
    id = cast.confirmed("Luca/Rosi, Anna/Rosi", both)
    (seen, change) = (cast.seen(id), Edit.of(wording(both), wording(", Anna/Rossi")))
    simulate(only: [], () => {
      replies = tasks.map_index(3, i => match i {
        0 => cast.al.post_call(Server.desk.decide(seen, [0], "Not Anna."))
        1 => cast.sue.post_call(Server.desk.decide(seen, [1], "Not Luca."))
        else => cast.ann.post_call(Server.bookings.reword(id, change))
      })

      expect replies.count(reply => reply.status() == 200) == 1
      expect cast.booking(id).party.map(it => it.corrected is not none)
        == replies[..2].map(reply => reply.status() == 200)
    })
  })
}

// ## After a supervisor has declined a name

test "once a supervisor declines a name, no agent decides on that booking again" with test_tabs {
  play(() => {
    (cast, admin) = (Cast(), signed_in("admin"))
    id = cast.confirmed("Mario/Rossi", "Maria/Rossi")
    cast.decline(cast.sue, id, "That is your sister")
    cast.ask_again(id, "Maria/Rossi")
    expect cast.measure(id) == Measure { label: :spelling, edits: 1, limit: 3 }
    expect cast.approve(cast.al, id) fails e and e.kind is :forbidden
    expect cast.decline(cast.al, id, "No.") fails e and e.kind is :forbidden
    expect cast.booking(id).history.all(it => it.action is not :referred)
    expect cast.al.send(Server.notes.list(id)).is_empty()

    tab = cast.al.open_tab("/desk")
    tab.click("For a supervisor 1")
    tab.click("Maria Rossi")
    expect tab.texts(css(".decision button")) == ["Hand to a supervisor"]
    for reader in [tab, cast.sue.open_tab("/desk/{id}")] {
      expect reader.has_text(css(".decision"), "A supervisor has declined a name on this booking")
      reader.close()
    }

    cast.reword(id, "Marío/Rossi")
    cast.approve(cast.sue, id)
    admin.send(Server.people.set_role(id_of(admin, "sue"), :agent))
    kill()
    start([])
    cast.ask_again(id, "Maria/Rossi")
    for agent in [cast.al, signed_in("sue")] {
      expect cast.approve(agent, id) fails e and e.kind is :forbidden
      expect cast.decline(agent, id, "No.") fails e and e.kind is :forbidden
    }

    expect cast.approve(admin, id) succeeds
  })
}

test "one name that a supervisor or an admin declines counts for the whole party" {
  play(() => {
    cast = Cast()
    id = cast.confirmed("Luca/Rosi, Mario/Rosi", "Luca/Rossi, Maria/Rossi")
    cast.decide(signed_in(each("sue", "admin")), id, [0], "Maria is someone else.")
    cast.ask_again(id, ", Mario/Rossi")
    expect cast.labels(id) == [:spelling] and cast.booking(id).request?.stage == :for_supervisor
    expect cast.approve(cast.al, id) fails e and e.kind is :forbidden

    // It doesn't count for her other bookings, and an agent's refusal doesn't count at all.
    other = cast.confirmed("Jon/Lee", "Jan/Lee", "OTHER1")
    cast.decline(cast.al, other, "No.")
    cast.ask_again(other, "John/Lee")
    expect cast.approve(cast.al, other) succeeds
  })
}

test "a supervisor's refusal counts before a confirmation too, which an agent can still make" {
  play(() => {
    cast = Cast()
    id = cast.ask("Jon/Lee", "John/Lee")
    cast.decline(cast.sue, id, "We can't find that reservation.")
    cast.ask_again(id, "John/Lee")
    expect cast.decline(cast.al, id, "No.") fails e and e.kind is :forbidden
    cast.confirm(id)
    expect cast.approve(cast.al, id) fails e and e.kind is :forbidden
  })
}
