import server/scenarios {
  becomes_true, checkpoint, consistently, kill, last_as_reply, set_peer, start, wait, Checkpoint,
}
import ./helpers { Cast }
import ./main { play }

test "the traveler gets one mail for a decision, and none for a withdrawal" with scenarios {
  play(() => {
    (cast, outcome) = (Cast(), each("approved", "declined", "partly approved"))
    since = checkpoint()
    cast.withdraw(cast.ask("Eva/Ek", "Eve/Ek", "OTHER1"))
    id = cast.confirmed("Jon/Lee, Eva/Lee", "John/Lee, Eve/Lee")
    match outcome {
      "approved" => cast.approve(cast.al, id)
      "declined" => cast.decline(cast.al, id, "No.")
      else => cast.decide(cast.al, id, [1], "Not Jon.")
    }

    expect becomes_true(20s, () => not since.outgoing_calls("MAIL ann@example.com").is_empty())
    expect consistently(1m, () => since.outgoing_calls("MAIL").size == 1)
    sent = last_as_reply(since.outgoing_calls("MAIL"))
    expect sent.contains("We've {outcome} your request for booking ABC123.")
    expect sent.contains("https://app.example/bookings/{id}")
  })
}

// The outcome in each mail that the relay has been offered for that traveler, oldest first.
fn outcomes(since: Checkpoint, traveler: Str = "ann") -> List<Text> {
  since.outgoing_calls("MAIL {traveler}@example.com")
    .map(it => it.header("subject").replace("Your name correction has been ", ""))
}

test "after an outage, a booking's mails come in the order of its decisions" with scenarios {
  play(() => {
    cast = Cast()
    (id, since) = (cast.confirmed("Jon/Lee", "John/Lee"), checkpoint())
    set_peer("smtp", :down)
    cast.decline(cast.al, id, "No.")
    wait(20s)
    cast.ask_again(id, "John/Lee")
    cast.approve(cast.al, id)
    if each(false, true) {
      kill()
      start([])
    }

    set_peer("smtp", :ok)
    wait(5m)
    expect outcomes(since) == ["declined", "approved"]
  })
}

test "a mail that an earlier build left waiting is still read" {
  (saved, outcome) = each(("true", Outcome.approved), ("false", Outcome.declined))
  expect json.decode_saved<Notice>("\{\"booking_id\":\"1\",\"is_approved\":{saved}}")
    == Notice { booking_id: "1", outcome }
}
