import test_tabs { css }
import server/scenarios {
  Checkpoint, OutgoingCall, PeerResponse, becomes_true, checkpoint, consistently, kill,
  last_as_reply, move_clock, set_peer, start, wait,
}
import ../share/names { named }
import ./account { joined }
import ./helpers { Cast }
import ./main { play }
import ./people { id_of }
import ./bookings

test "the traveler gets one mail for a decision, and none for a withdrawal" with scenarios {
  play(() => {
    (cast, outcome) = (Cast(), each("approved", "declined", "partly approved"))
    since = checkpoint()
    cast.withdraw(cast.ask("Eva/Ek", "Eve/Ek", "OTHER1"))
    id = cast.confirmed("Jon/Lee, Eva/Lee", "John/Lee, Eve/Lee")
    match outcome {
      "approved" => cast.approve(cast.al, id)
      "declined" => cast.decline(cast.al, id, "No.")
      else => cast.decide(cast.al, id, [1], "Not Jon.")
    }

    expect becomes_true(20s, () => not since.outgoing_calls("MAIL ann@example.com").is_empty())
    expect consistently(1m, () => since.outgoing_calls("MAIL").size == 1)
    sent = last_as_reply(since.outgoing_calls("MAIL"))
    expect sent.contains("We've {outcome} your request for booking ABC123.")
    expect sent.contains("https://app.example/bookings/{id}")
  })
}

// The outcome in each mail that the relay has been offered for that traveler, oldest first.
fn outcomes(since: Checkpoint, traveler: Str = "ann") -> List<Text> {
  since.outgoing_calls("MAIL {traveler}@example.com").map(outcome_in)
}

fn outcome_in(sent: OutgoingCall) -> Text {
  sent.header("subject").replace("Your name correction has been ", "")
}

test "after an outage, a booking's mails come in the order of its decisions" with scenarios {
  play(() => {
    cast = Cast()
    (id, since) = (cast.confirmed("Jon/Lee", "John/Lee"), checkpoint())
    set_peer("smtp", :down)
    cast.decline(cast.al, id, "No.")
    wait(20s)
    cast.ask_again(id, "John/Lee")
    cast.approve(cast.al, id)
    if each(false, true) {
      kill()
      start([])
    }

    set_peer("smtp", :ok)
    wait(5m)
    expect outcomes(since) == ["declined", "approved"]
  })
}

// What Ann's mailbox shows about a booking. A crash can repeat a mail, which has the same id then.
fn mailbox(since: Checkpoint, id: Str) -> List<Text> {
  var shown = List<Text>(), last_id = ""
  for sent in since.outgoing_calls("MAIL ann@example.com").filter(it => it.contains(id)) {
    if sent.header("message-id") != last_id { shown.push(outcome_in(sent)) }
    last_id = sent.header("message-id")
  }

  shown
}

// Has Ann ask for both names on an idle booking, and Al decide.
fn ask_and_decide(cast: Cast, id: Str, outcome: Outcome) {
  party = cast.party(id)
  jon = if party[0] == named("John/Lee") { "Joan" } else { "John" }
  eva = if party[1] == named("Eve/Lee") { "Ewa" } else { "Eve" }
  cast.ask_again(id, "{jon}/Lee, {eva}/Lee")
  match outcome {
    :approved => cast.approve(cast.al, id)
    :declined => cast.decline(cast.al, id, "No.")
    :partly_approved => cast.decide(cast.al, id, [0], "Not Eva.")
    :withdrawn => cast.withdraw(id)
  }
}

fn idle_booking(cast: Cast, reference: Str) -> Text {
  id = cast.confirmed("Jon/Lee, Eva/Lee", "John/Lee", reference)
  cast.withdraw(id)
  id
}

type Relay = down | deferring | up
type Mishap = nothing | crash | clock_set_back

// Each closes a request, and then lets some time pass.
data Step { relay: Relay, is_other_booking: Bool, outcome: Outcome, seconds: u8, mishap: Mishap }

type Steps = List<Step> where it.size <= 12

test "whatever the relay and the server do, each booking's mails are its decisions, in order" (
  steps: Steps,
) with scenarios {
  set_time_limit(5m)
  play(() => {
    cast = Cast()
    (ids, since) = ([idle_booking(cast, "FIRST1"), idle_booking(cast, "OTHER1")], checkpoint())
    var decided = [List<Text>(), List<Text>()]
    for step in steps {
      Step { relay, is_other_booking, outcome, seconds, mishap } = step
      response: PeerResponse = match relay {
        :down => :down
        :deferring => :status(451)
        :up => :ok
      }

      set_peer("smtp", response, optional: true)
      which = if is_other_booking { 1 } else { 0 }
      ask_and_decide(cast, ids[which], outcome)
      if outcome is not :withdrawn { decided[which].push(outcome.name.replace("_", " ")) }
      wait(1s * seconds)
      match mishap {
        :nothing => {}
        :crash => {
          kill()
          start([])
        }
        :clock_set_back => move_clock(-30s)
      }
    }

    set_peer("smtp", :ok, optional: true)
    wait(30m)
    for which, id in ids { expect mailbox(since, id) == decided[which] }
  })
}

test "whatever fails while they're sent, a booking's mails all come, and in order" with scenarios {
  set_time_limit(5m)
  play(() => {
    cast = Cast()
    (id, since) = (idle_booking(cast, "ABC123"), checkpoint())
    set_peer("smtp", :down)
    for outcome in [Outcome.declined, :approved] { ask_and_decide(cast, id, outcome) }
    set_peer("smtp", :ok)
    simulate(() => wait(3s))
    wait(30m)
    expect mailbox(since, id) == ["declined", "approved"]
  })
}

test "a mail that's refused is given up, and doesn't hold up the next" with scenarios {
  play(() => {
    cast = Cast()
    (id, since) = (idle_booking(cast, "ABC123"), checkpoint())
    set_peer("smtp", :status(550))
    ask_and_decide(cast, id, :declined)
    expect becomes_true(20s, () => since.was_logged("gave up on the mail"))
    set_peer("smtp", :ok)
    ask_and_decide(cast, id, :approved)
    wait(1h)
    expect outcomes(since) == ["approved"]
  })
}

test "a mail that fails for three days is given up, and the next then has its turn" with scenarios {
  set_time_limit(5m)
  play(() => {
    cast = Cast()
    id = idle_booking(cast, "ABC123")
    set_peer("smtp", each(PeerResponse.down, :status(451), :stall))
    for outcome in [Outcome.declined, :approved] { ask_and_decide(cast, id, outcome) }
    wait(30m)  // The three days count from the first failure, and a hanging try is slow to fail.
    since = checkpoint()
    move_clock(72h)
    wait(1h)
    expect since.was_logged("gave up on the mail")

    mended = checkpoint()
    set_peer("smtp", :ok)
    wait(1h)
    expect outcomes(mended) == ["approved"]
  })
}

test "a mail that's put off or left hanging doesn't delay another traveler's" with scenarios {
  play(() => {
    (cast, bo) = (Cast(), joined("bo"))
    ids = List.filled_by(10, i => idle_booking(cast, "ABC12{i}"))
    other = bo.send(Server.bookings.add(cast.new_booking("Bo/Ek", "Bob/Ek", "OTHER1")))
    set_peer("smtp", each(PeerResponse.status(451), :stall))
    for id in ids { ask_and_decide(cast, id, :declined) }
    wait(each(5s, 150s))

    since = checkpoint()
    set_peer("smtp", :ok)
    cast.decline(cast.al, other, "No.")
    expect becomes_true(2s, () => outcomes(since, traveler: "bo") == ["declined"])
  })
}

test "a mail that's put off doesn't delay one about another booking" with scenarios {
  play(() => {
    cast = Cast()
    (id, other) = (idle_booking(cast, "ABC123"), idle_booking(cast, "OTHER1"))
    since = checkpoint()
    set_peer("smtp", :status(451))
    ask_and_decide(cast, id, :declined)
    wait(5s)
    set_peer("smtp", :ok)
    ask_and_decide(cast, id, :approved)
    ask_and_decide(cast, other, :partly_approved)
    wait(2s)
    expect outcomes(since) == ["partly approved"]
    wait(10m)
    expect outcomes(since) == ["partly approved", "declined", "approved"]
  })
}

test "the desk is told that an account is disabled, and its traveler is still mailed, once"
    with scenarios, test_tabs {
  play(() => {
    cast = Cast()
    (id, ann_id) = (cast.confirmed("Jon/Lee", "John/Lee"), id_of(cast.al, "ann"))
    (tab, since) = (cast.al.open_tab("/desk/{id}"), checkpoint())
    cast.al.send(Server.people.set_disabled(ann_id, true))
    account = "From the account of ann@example.com"
    expect becomes_true(15s, () => tab.texts(css("h1 + p")) == ["{account} Account disabled"])
    tab.click("Approve")
    expect becomes_true(20s, () => outcomes(since) == ["approved"])

    cast.al.send(Server.people.set_disabled(ann_id, false))
    expect becomes_true(15s, () => tab.texts(css("h1 + p")) == [account])
    tab.close()
    wait(1h)
    expect outcomes(since) == ["approved"]
  })
}

test "a mail that an earlier build left waiting is still read" {
  (saved, outcome) = each(("true", Outcome.approved), ("false", Outcome.declined))
  expect json.decode_saved<Notice>("\{\"booking_id\":\"1\",\"is_approved\":{saved}}")
    == Notice { booking_id: "1", outcome }
}
