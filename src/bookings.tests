import tasks
import test_tabs
import server/scenarios { anonymous, kill, start, wait }
import ../share/names { named }
import ./account { joined }
import ./helpers { Cast, wording }
import ./main { play }
import ./notes
import ./queue

with scenarios

test "a booking has one open request, even if three are sent at once" {
  play(() => {
    cast = Cast()
    id = cast.ask("Jhon/Smith", "John/Smith")
    expect cast.ann.send(Server.bookings.ask_again(id, wording("Joan/Smith"))) fails e
      and e.message.contains("already has an open request")

    cast.withdraw(id)
    asking = ["Jon/Smith", "Joan/Smith", "John/Smyth"].map(
      name => Server.bookings.ask_again(id, wording(name))
    )
    replies = tasks.map_index(asking.size, i => cast.ann.post_call(asking[i]))
    expect replies.count(reply => reply.status() == 200) == 1
  })
}

test "a booking can't be added twice, however its reference is typed" {
  play(() => {
    (cast, bo) = (Cast(), joined("bo"))
    id = cast.ask("Jhon/Smith", "John/Smith")
    again = Server.bookings.add(cast.new_booking("John/Smith", "Joan/Smith", " abc123 "))
    expect cast.ann.send(again) fails e and e.message.contains("You've already added")
    expect bo.send(again) fails e and e.message.contains("Another account")

    // It was never confirmed, so withdrawing lets go of it.
    cast.withdraw(id)
    _ = bo.send(again)
    expect cast.ann.send(Server.bookings.ask_again(id, wording("Jon/Smith"))) fails e
      and e.message.contains("Another account")
  })
}

test "of three accounts that bring one reference at once, one gets it" {
  play(() => {
    cast = Cast()
    id = cast.ask("Jon/Lee", "John/Lee")
    cast.withdraw(id)
    others = [joined("bo"), joined("cy")]
    adding = Server.bookings.add(cast.new_booking("Jon/Lee", "John/Lee"))
    simulate(only: [], () => {
      replies = tasks.map_index(3, i => if i < 2 {
        others[i].post_call(adding)
      } else {
        cast.ann.post_call(Server.bookings.ask_again(id, wording("John/Lee")))
      })

      expect replies.count(reply => reply.status() == 200) == 1
      expect replies.count(reply => reply.contains("Another account")) == 2
      expect cast.al.send(Server.queue.open()).size == 1
    })
  })
}

test "a corrected name can't be booked afresh from another account" {
  play(() => {
    cast = Cast()
    cast.approve(cast.al, cast.confirmed("Maria/Larsen", "Mario/Larson"))
    afresh = Server.bookings.add(cast.new_booking("Mario/Larson", "Marco/Carson"))
    expect joined("bo").send(afresh) fails e
      and e.message
        == "Another account has brought us this booking. If it's yours, please contact support."
  })
}

test "a request needs a real reference and airline, and a different name" {
  play(() => {
    cast = Cast()
    expect cast.ask("Jon/Lee", "John/Lee", "AB-123") fails e and e.message.contains("5 to 15")
    expect cast.ask("Jon/Lee", " Jon /Lee") fails e and e.message.contains("already has that name")
    unlisted = NewBooking { ..cast.new_booking("Jon/Lee", "John/Lee"), airline_id: "gull" }
    expect cast.ann.send(Server.bookings.add(unlisted)) fails e
      and e.message == "Choose an airline."
    expect cast.ann.send(Server.bookings.mine()).is_empty()
  })
}

test "a date is refused once that day is over everywhere" {
  play(() => {
    cast = Cast()
    id = cast.ask("Jon/Lee", "John/Lee")
    for_yesterday = Server.bookings.ask_again(id, wording("John/Lee", departs: "2027-02-28"))
    cast.withdraw(id)
    cast.ann.send(for_yesterday)
    cast.withdraw(id)
    wait(3h)
    expect cast.ann.send(for_yesterday) fails e and e.message.contains("That date has passed")
  })
}

test "only a new wording makes a revision, and a stale screen can't withdraw it" {
  play(() => {
    cast = Cast()
    id = cast.ask("Jon/Lee", "John/Lee")
    cast.reword(id, "John/Lee")
    expect cast.booking(id).revision == 1
    cast.reword(id, "Joan/Lee")
    expect cast.booking(id).revision == 2
    expect cast.ann.send(Server.bookings.withdraw(id, Seen.of(1))) fails e
      and e.code == "changed_elsewhere"
  })
}

test "nobody else can read, reword or withdraw a traveler's request as their own" {
  play(() => {
    cast = Cast()
    id = cast.ask("Jon/Lee", "John/Lee")
    change = Edit.of(wording("John/Lee"), wording("Bo/Lee"))
    expect anonymous().send(Server.bookings.one(id)) fails e and e.kind is :signed_out
    for other in [joined("bo"), copy cast.sue] {
      expect other.send(Server.bookings.mine()).is_empty()
      expect other.send(Server.bookings.one(id)) fails e and e.kind is :not_found
      expect other.send(Server.bookings.reword(id, change)) fails e and e.kind is :not_found
      expect other.send(Server.bookings.withdraw(id, Seen.of(1))) fails e and e.kind is :not_found
    }
  })
}

test "a request is saved once, even if it's sent again after a restart" {
  play(() => {
    cast = Cast()
    same_call = cast.ann.with_header("idempotency-key", "first")
    adding = Server.bookings.add(cast.new_booking("Jon/Lee", "John/Lee"))
    id = same_call.send(adding)
    kill()
    start([])
    expect same_call.send(adding) == id and cast.booking(id).history.size == 1
  })
}

// ## Parties

fn times(name: Str, count: Size) -> Text { List.filled(count, Text(name)).join(", ") }

test "a party has 1 to 9, who may share a name, and each name gets the usual checks" {
  play(() => {
    cast = Cast()
    nobody = NewBooking { ..cast.new_booking("Jon/Lee", "John/Lee"), booked: [] }
    size = "A booking has 1 to 9 passengers."
    expect cast.ann.send(Server.bookings.add(nobody)) fails e and e.message == size
    expect cast.ask(times("Jon/Lee", 10), "John/Lee") fails e and e.message == size
    expect cast.ask("Jon/Lee, Eva/Lee, Mr Tom/Lee", "John/Lee") fails e
      and e.message.contains("Leave the title out of Mr Tom Lee")
    expect cast.ask("Jon/Lee, E\u{ad}va/Lee", "John/Lee") fails e
      and e.message.contains("hidden character")
    expect cast.party(cast.ask(times("Jon/Lee", 9), times("John/Lee", 9))).size == 9
  })
}

test "a request names someone, names nobody twice, and has a new name for each" {
  play(() => {
    john = Named { passenger: 0, name: named("John/Lee") }
    (names, refusal) = each(
      (List<Named>(), "Choose at least one name"),
      ([john, Named { ..john, name: named("Joan/Lee") }].list(), "just one name for passenger 1"),
      (List.filled(2, john), "just one name for passenger 1"),
      (wording("John/Lee, Eva/Lee").names, "Passenger 2 already has that name."),
      (wording("John/Lee, Ms Eva/Lee").names, "Leave the title out"),
      (wording("John/Lee, , Tom/Lee").names, "isn't on this booking"),
    )

    (cast, bad) = (Cast(), Wording { ..wording("John/Lee"), names })
    adding = NewBooking { ..cast.new_booking("Jon/Lee, Eva/Lee", "John/Lee"), wording: bad }
    expect cast.ann.send(Server.bookings.add(adding)) fails e and e.message.contains(refusal)

    id = cast.ask("Jon/Lee, Eva/Lee", "John/Lee")
    rewording = Server.bookings.reword(id, Edit.of(wording("John/Lee"), bad))
    expect cast.ann.send(rewording) fails e and e.message.contains(refusal)
    cast.withdraw(id)
    expect cast.ann.send(Server.bookings.ask_again(id, bad)) fails e and e.message.contains(refusal)
  })
}

test "a change to several names is one wording, and a change to their order is none" {
  play(() => {
    cast = Cast()
    id = cast.ask("Luca/Rosi, Anna/Rosi, Sofia/Rosi", "Luca/Rossi, Anna/Rossi")
    saved = wording("Luca/Rossi, Anna/Rossi")
    reordered = Wording { ..saved, names: saved.names.reversed() }
    expect cast.ann.send(Server.bookings.reword(id, Edit.of(saved, reordered))) == saved
    expect cast.booking(id).revision == 1
    cast.reword(id, ", Ana/Rossi, Sofia/Rossi")
    expect cast.booking(id).revision == 2 and cast.booking(id).history.size == 2
  })
}

test "another account that enters a held reference learns nothing of its party" {
  play(() => {
    cast = Cast()
    _ = cast.confirmed("Luca/Rosi, Anna/Rosi", "Luca/Rossi")
    guess = cast.new_booking(each("Luca/Rosi, Anna/Rosi", "Anna/Rosi", "Bo/Ek"), "Bob/Ek")
    expect joined("bo").send(Server.bookings.add(guess)) fails e
      and e.message
        == "Another account has brought us this booking. If it's yours, please contact support."
  })
}

// ## How much one account may ask for

const too_many_requests =
  "An account can have up to 50 open requests. Withdraw a request, or wait for a decision."

const too_many_wordings = "A booking can have up to 100 wordings, counting each request and each change to one. Please contact support."

fn adding(cast: Cast, reference: Str) -> NewBooking {
  cast.new_booking("Jon/Lee", "John/Lee", reference)
}

// Gives Ann that many open requests, and returns their bookings' ids.
fn open_requests(cast: Cast, count: Size) -> List<Text> {
  List.filled_by(count, i => cast.ask("Jon/Lee", "John/Lee", "OPEN{i}"))
}

test "an account with 50 open requests can reword them, but can't open another" {
  play(() => {
    (cast, bo) = (Cast(), joined("bo"))
    withdrawn = cast.ask("Jon/Lee", "John/Lee")
    cast.withdraw(withdrawn)
    ids = open_requests(cast, 50)
    saved = cast.ann.send(Server.bookings.mine()).map(it => cast.booking(it.id))
    expect cast.ask("Jon/Lee", "John/Lee", "EXTRA") fails e and e.message == too_many_requests
    expect cast.ask_again(withdrawn, "John/Lee") fails e and e.message == too_many_requests
    expect cast.ann.send(Server.bookings.mine()).map(it => cast.booking(it.id)) == saved

    for id in ids { cast.reword(id, "Joan/Lee") }
    _ = bo.send(Server.bookings.add(adding(cast, "EXTRA")))
    cast.decline(cast.al, ids[0], "No.")
    simulate(only: [], () => {
      replies =
        tasks.map_index(2, i => cast.ann.post_call(Server.bookings.add(adding(cast, "LAST{i}"))))

      expect replies.count(reply => reply.status() == 200) == 1
      expect replies.count(reply => reply.contains(too_many_requests)) == 1
      expect cast.ann.send(Server.bookings.mine()).count(it => it.request is not none) == 50
    })
  })
}

const too_many_bookings = "An account can have up to 200 bookings. Please contact support."

test "of two bookings at once, one is the two hundredth, and the old ones stay usable" {
  set_time_limit(5m)
  play(() => {
    cast = Cast()
    ids = List.filled_by(199, i => {
      id = cast.ask("Jon/Lee", "John/Lee", "CLOSED{i}")
      cast.ann.send(Server.bookings.withdraw(id, Seen.of(1)))
      id
    })

    simulate(only: [], () => {
      replies =
        tasks.map_index(2, i => cast.ann.post_call(Server.bookings.add(adding(cast, "LAST{i}"))))

      expect replies.count(reply => reply.status() == 200) == 1
      expect replies.count(reply => reply.contains(too_many_bookings)) == 1
      expect cast.ann.send(Server.bookings.mine()).size == 200
      cast.ask_again(ids[0], "John/Lee")
      expect joined("bo").send(Server.bookings.add(adding(cast, "EXTRA"))) succeeds
    })
  })
}

// Adds a booking and rewords it 49 times, and then withdraws and asks again until it has that many.
fn with_wordings(cast: Cast, count: Int) -> Text {
  id = cast.ask("Jon/Lee", "John/Lee")
  for i in 0..49 {
    cast.reword(id, if i % 2 == 0 { "Joan/Lee" } else { "John/Lee" })
  }

  for _ in 50..count {
    cast.withdraw(id)
    cast.ask_again(id, "John/Lee")
  }

  id
}

fn new_message(message: Str) -> Edit<Wording> {
  Edit.of(wording("John/Lee"), wording("John/Lee", message: message))
}

test "a booking with 100 wordings can be decided, but gets no more" {
  play(() => {
    cast = Cast()
    id = with_wordings(cast, 100)
    saved = cast.booking(id)
    cast.reword(id, "John/Lee")
    rewording = Server.bookings.reword(id, new_message("Please hurry."))
    expect cast.ann.send(rewording) fails e and e.message == too_many_wordings
    kill()
    start([])
    expect cast.ann.send(rewording) fails e and e.message == too_many_wordings
    expect cast.booking(id) == saved

    cast.confirm(id)
    cast.approve(cast.al, id)
    expect cast.ask_again(id, "Joan/Lee") fails e and e.message == too_many_wordings
  })
}

test "of three rewordings at once, one is the hundredth" {
  play(() => {
    cast = Cast()
    id = with_wordings(cast, 99)
    simulate(only: [], () => {
      replies =
        tasks.map_index(3, i => cast.ann.post_call(Server.bookings.reword(id, new_message("{i}"))))
      expect replies.count(reply => reply.status() == 200) == 1
      expect cast.booking(id).history.count(it => it.action is :asked(_) | :reworded(_)) == 100
    })
  })
}

test "at both limits, the page says why, and a request can still be handed over and withdrawn"
    with test_tabs {
  play(() => {
    cast = Cast()
    id = with_wordings(cast, 100)
    _ = open_requests(cast, 49)
    tab = cast.ann.open_tab("/bookings/{id}")
    tab.click("Change my request")
    tab.click("Save changes")
    expect tab.is_visible("You asked for John Lee")
    tab.click("Change my request")
    tab.type("Correct given names", "Joan")
    tab.click("Save changes")
    expect tab.is_visible(too_many_wordings)

    cast.al.send(Server.notes.refer(id, "Have a look."))
    cast.withdraw(id)
    _ = cast.ask("Jon/Lee", "John/Lee", "FIFTIETH")
    expect cast.ask_again(id, "John/Lee") fails e and e.message == too_many_wordings

    tab.visit("/bookings/new")
    tab.type("Booking reference", "EXTRA")
    tab.type("Airline", "Tern Air")
    tab.type("Booked given names", "Jon")
    tab.type("Booked family name", "Lee")
    tab.type("Correct given names", "John")
    tab.type("Correct family name", "Lee")
    tab.type("Date of your next flight", "2027-04-02")
    tab.click("Send request")
    expect tab.is_visible(too_many_requests)
  })
}
