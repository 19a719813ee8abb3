import test_tabs { css }
import server/scenarios { anonymous }
import server/two_worlds
import ./account { signed_in }
import ./helpers { Cast, try_to_set_limit }
import ./main { play }
import ./bookings
import ./desk

with scenarios

test "an agent hands a case over, and reads the note that the supervisor adds" with test_tabs {
  play(() => {
    cast = Cast()
    id = cast.confirmed("Mario/Rossi", "Maria/Rossi")
    agent = cast.al.open_tab("/desk/{id}")
    agent.click("Hand to a supervisor")
    agent.type("What should the supervisor look at?", "His sister?")
    agent.click("Hand over")
    expect agent.is_visible("With a supervisor") and not agent.is_visible("Approve")

    supervisor = cast.sue.open_tab("/desk/{id}")
    supervisor.type("New note", "The birth dates differ.")
    supervisor.click("Add note")
    agent.reload()
    expect agent.texts(css(".note")) == ["His sister?", "The birth dates differ."]
    expect not agent.is_visible("Add note")
    expect cast.al.send(Server.notes.add(id, "Me too")) fails e and e.kind is :forbidden
    expect cast.al.send(Server.notes.list(cast.ask("Jon/Lee", "John/Lee", "OTHER1"))).is_empty()
  })
}

test "a booking stays with the supervisors until one of them approves" {
  play(() => {
    cast = Cast()
    id = cast.confirmed("Mario/Rossi", "Maria/Rossi")
    cast.al.send(Server.notes.refer(id, "His sister?"))
    cast.withdraw(id)
    cast.ask_again(id, "Maria/Rossi")
    expect cast.approve(cast.al, id) fails e and e.kind is :forbidden
    cast.approve(cast.sue, id)
    cast.ask_again(id, "Maria/Rosi")
    expect not cast.al.send(Server.desk.review(id)).basis.is_referred
    expect cast.approve(cast.al, id) succeeds
  })
}

test "a booking that a supervisor has declined can be handed over, but only once" with test_tabs {
  play(() => {
    cast = Cast()
    id = cast.confirmed("Mario/Rossi", "Maria/Rossi")
    cast.decline(cast.sue, id, "That is your sister.")
    expect cast.ann.open_tab("/bookings/{id}")
      .is_visible("We couldn't change the name to Maria Rossi")

    cast.ask_again(id, "Maria/Rossi")
    cast.al.send(Server.notes.refer(id, "She has asked again."))
    expect cast.al.send(Server.notes.refer(id, "Have you seen this?")) fails e
      and e.message == "This has already been handed to a supervisor."
    expect cast.al.send(Server.notes.list(id)).map(it => it.text) == ["She has asked again."]
  })
}

test "nobody reads or writes the notes on their own booking, even an admin" {
  play(() => {
    (cast, owner) = (Cast(), signed_in(each("ann", "admin")))
    id = owner.send(Server.bookings.add(cast.new_booking("Jon/Lee", "John/Lee")))
    cast.sue.send(Server.notes.add(id, "Keep an eye on this one."))
    expect owner.send(Server.notes.list(id)) fails e and e.kind is :forbidden
    expect owner.send(Server.notes.add(id, "It's fine.")) fails e and e.kind is :forbidden
    expect owner.send(Server.notes.refer(id, "It's fine.")) fails e and e.kind is :forbidden
  })
}

// These play a scene twice, changing only the secret, and compare all that the traveler is sent.
test "a traveler can't tell that there's a note" {
  set_time_limit(5m)
  two_worlds.run(play, worlds => {
    cast = Cast()
    id = cast.confirmed("Mario/Rossi", "Maria/Rossi")
    _ = worlds.secretly(owner: cast.sue, outsiders: [copy cast.ann, anonymous()], () => {
      cast.sue.post_call(Server.notes.add(id, "The birth dates differ."))
    })

    for outsider in [copy cast.ann, anonymous()] { try_to_set_limit(outsider, cast.tern) }
    cast.reword(id, "Marie/Rossi")
    cast.decline(cast.sue, id, "No.")
    cast.ask_again(id, "Marius/Rossi")
    cast.withdraw(cast.ask("Jon/Lee", "John/Lee", "OTHER1"))
  })
}

test "a traveler can't tell why their booking was handed over" {
  set_time_limit(5m)
  two_worlds.run(play, worlds => {
    cast = Cast()
    id = cast.confirmed("Mario/Rossi", "Maria/Rossi")
    _ = worlds.secretly_either(
      owner: cast.al,
      outsiders: [copy cast.ann],
      () => cast.al.post_call(Server.notes.refer(id, "His sister?")),
      () => cast.al.post_call(Server.notes.refer(id, "I'm new, and would like a second opinion.")),
    )

    try_to_set_limit(cast.ann, cast.tern)
    expect cast.approve(cast.ann, id) fails e and e.kind is :forbidden
    expect cast.decline(cast.ann, id, "No.") fails e and e.kind is :forbidden
  })
}
