import tasks
import server/scenarios { anonymous, kill, start, wait }
import ./account { joined }
import ./helpers { Cast, wording }
import ./main { play }
import ./queue

with scenarios

test "a booking has one open request, even if three are sent at once" {
  play(() => {
    cast = Cast()
    id = cast.ask("Jhon/Smith", "John/Smith")
    expect cast.ann.send(Server.bookings.ask_again(id, wording("Joan/Smith"))) fails e
      and e.message.contains("already has an open request")

    cast.withdraw(id)
    asking = ["Jon/Smith", "Joan/Smith", "John/Smyth"].map(
      name => Server.bookings.ask_again(id, wording(name))
    )
    replies = tasks.map_index(asking.size, i => cast.ann.post_call(asking[i]))
    expect replies.count(reply => reply.status() == 200) == 1
  })
}

test "a booking can't be added twice, however its reference is typed" {
  play(() => {
    (cast, bo) = (Cast(), joined("bo"))
    id = cast.ask("Jhon/Smith", "John/Smith")
    again = Server.bookings.add(cast.new_booking("John/Smith", "Joan/Smith", " abc123 "))
    expect cast.ann.send(again) fails e and e.message.contains("You've already added")
    expect bo.send(again) fails e and e.message.contains("Another account")

    // It was never confirmed, so withdrawing lets go of it.
    cast.withdraw(id)
    _ = bo.send(again)
    expect cast.ann.send(Server.bookings.ask_again(id, wording("Jon/Smith"))) fails e
      and e.message.contains("Another account")
  })
}

test "of three accounts that bring one reference at once, one gets it" {
  play(() => {
    cast = Cast()
    id = cast.ask("Jon/Lee", "John/Lee")
    cast.withdraw(id)
    others = [joined("bo"), joined("cy")]
    adding = Server.bookings.add(cast.new_booking("Jon/Lee", "John/Lee"))
    simulate(only: [], () => {
      replies = tasks.map_index(3, i => if i < 2 {
        others[i].post_call(adding)
      } else {
        cast.ann.post_call(Server.bookings.ask_again(id, wording("John/Lee")))
      })

      expect replies.count(reply => reply.status() == 200) == 1
      expect replies.count(reply => reply.contains("Another account")) == 2
      expect cast.al.send(Server.queue.open()).size == 1
    })
  })
}

test "a corrected name can't be booked afresh from another account" {
  play(() => {
    cast = Cast()
    cast.approve(cast.al, cast.confirmed("Maria/Larsen", "Mario/Larson"))
    afresh = Server.bookings.add(cast.new_booking("Mario/Larson", "Marco/Carson"))
    expect joined("bo").send(afresh) fails e
      and e.message
        == "Another account has brought us this booking. If it's yours, please contact support."
  })
}

test "a request needs a real reference and airline, and a different name" {
  play(() => {
    cast = Cast()
    expect cast.ask("Jon/Lee", "John/Lee", "AB-123") fails e and e.message.contains("5 to 15")
    expect cast.ask("Jon/Lee", " Jon /Lee") fails e and e.message.contains("already has that name")
    unlisted = NewBooking { ..cast.new_booking("Jon/Lee", "John/Lee"), airline_id: "gull" }
    expect cast.ann.send(Server.bookings.add(unlisted)) fails e
      and e.message == "Choose an airline."
    expect cast.ann.send(Server.bookings.mine()).is_empty()
  })
}

test "a date is refused once that day is over everywhere" {
  play(() => {
    cast = Cast()
    id = cast.ask("Jon/Lee", "John/Lee")
    for_yesterday = Server.bookings.ask_again(id, wording("John/Lee", departs: "2027-02-28"))
    cast.withdraw(id)
    cast.ann.send(for_yesterday)
    cast.withdraw(id)
    wait(3h)
    expect cast.ann.send(for_yesterday) fails e and e.message.contains("That date has passed")
  })
}

test "only a new wording makes a revision, and a stale screen can't withdraw it" {
  play(() => {
    cast = Cast()
    id = cast.ask("Jon/Lee", "John/Lee")
    cast.reword(id, "John/Lee")
    expect cast.booking(id).revision == 1
    cast.reword(id, "Joan/Lee")
    expect cast.booking(id).revision == 2
    expect cast.ann.send(Server.bookings.withdraw(id, Seen.of(1))) fails e
      and e.code == "changed_elsewhere"
  })
}

test "nobody else can read, reword or withdraw a traveler's request as their own" {
  play(() => {
    cast = Cast()
    id = cast.ask("Jon/Lee", "John/Lee")
    change = Edit.of(wording("John/Lee"), wording("Bo/Lee"))
    expect anonymous().send(Server.bookings.one(id)) fails e and e.kind is :signed_out
    for other in [joined("bo"), copy cast.sue] {
      expect other.send(Server.bookings.mine()).is_empty()
      expect other.send(Server.bookings.one(id)) fails e and e.kind is :not_found
      expect other.send(Server.bookings.reword(id, change)) fails e and e.kind is :not_found
      expect other.send(Server.bookings.withdraw(id, Seen.of(1))) fails e and e.kind is :not_found
    }
  })
}

test "a request is saved once, even if it's sent again after a restart" {
  play(() => {
    cast = Cast()
    same_call = cast.ann.with_header("idempotency-key", "first")
    adding = Server.bookings.add(cast.new_booking("Jon/Lee", "John/Lee"))
    id = same_call.send(adding)
    kill()
    start([])
    expect same_call.send(adding) == id and cast.booking(id).history.size == 1
  })
}
