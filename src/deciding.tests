// Who may decide a request, and what a decision saves.
import server/scenarios { kill, start }
import ../share/changes { Measure }
import ../share/names { named }
import ./account { joined }
import ./bookings
import ./desk
import ./helpers { Cast }
import ./main { play }

with scenarios

test "an agent approves each kind of simple case, but only once the name is confirmed" {
  play(() => {
    cast = Cast()
    wanted = each("Smith/Jhon", "Jhon Paul/Smith", "John/Smith")
    id = cast.ask("Jhon/Smith", wanted)
    expect cast.approve(cast.sue, id) fails e
      and e.message.contains("Confirm the name first booked")
    cast.confirm(id)
    cast.approve(cast.al, id)
    expect cast.corrected(id) == named(wanted) and cast.booking(id).request is none
  })
}

test "only a supervisor approves a new first name, even beside an unchanged middle name" {
  play(() => {
    cast = Cast()
    id = cast.confirmed("Tim James/Smith", "Bob James/Smith")
    expect cast.approve(cast.al, id) fails e and e.kind is :forbidden
    expect cast.measure(id) == Measure { label: :larger, edits: 3, limit: 3 }
    cast.approve(cast.sue, id)
    expect cast.corrected(id) == named("Bob James/Smith")
  })
}

test "only a supervisor approves a name that's replaced or added beside a period" {
  play(() => {
    (booked, wanted, edits) = each(
      ("A.J./Smith", "B.J./Smith", 1),
      ("Tim.James/Smith", "Bob.James/Smith", 3),
      ("John/Smith", "John R.R./Smith", 5),
    )

    cast = Cast()
    id = cast.confirmed(booked, wanted)
    expect cast.approve(cast.al, id) fails e and e.kind is :forbidden
    expect cast.measure(id) == Measure { label: :larger, edits, limit: 3 }
    cast.approve(cast.sue, id)
    expect cast.corrected(id) == named(wanted)
  })
}

test "small corrections add up, even across a restart, until a supervisor has to decide" {
  play(() => {
    cast = Cast()
    id = cast.confirmed("Maria/Larsen", "Mario/Larson")
    cast.approve(cast.al, id)
    kill()
    start([])
    cast.ask_again(id, "Marco/Carson")
    expect cast.measure(id) == Measure { label: :larger, edits: 4, limit: 3 }
    expect cast.approve(cast.al, id) fails e and e.kind is :forbidden
    expect cast.decline(cast.al, id, "No.") fails e and e.kind is :forbidden

    // Not even a supervisor's approval starts the count again.
    cast.approve(cast.sue, id)
    cast.ask_again(id, "Marco/Carsons")
    expect cast.measure(id)?.edits == 5
  })
}

test "a lower limit applies to an open request at once" {
  play(() => {
    cast = Cast()
    id = cast.confirmed("Jhon/Smyth", "John/Smith")
    seen = cast.seen(id)
    cast.set_limit(1)
    expect cast.sue.send(Server.desk.decide(seen, [0], "")) fails e
      and e.message.contains("limit has changed")
    expect cast.approve(cast.al, id) fails e and e.kind is :forbidden
  })
}

test "declining takes a reason, and frees a reference only if it wasn't confirmed" {
  play(() => {
    (cast, is_confirmed) = (Cast(), each(false, true))
    id = cast.ask("Jon/Lee", "John/Lee")
    if is_confirmed { cast.confirm(id) }
    expect cast.decline(cast.al, id, " ") fails e and e.message.contains("Tell the traveler why")
    cast.decline(cast.al, id, "That isn't your booking.")
    expect cast.corrected(id) is none
    adding = Server.bookings.add(cast.new_booking("Bo/Ek", "Bob/Ek"))
    expect (joined("bo").send(adding) fails _) == is_confirmed
  })
}

test "an approval is saved once, even if the server crashes or its disk fails" {
  set_time_limit(5m)
  play(() => {
    cast = Cast()
    id = cast.confirmed("Jon/Lee", "John/Lee")
    same_call = cast.al.with_header("idempotency-key", "approval")
    approving = Server.desk.decide(cast.seen(id), [0], "")
    _ = simulate(() => same_call.post_call(approving))
    same_call.send(approving)
    expect cast.corrected(id) == named("John/Lee") and cast.booking(id).history.size == 3
  })
}
