import server/scenarios { becomes_true, checkpoint, consistently, last_as_reply }
import ./helpers { Cast }
import ./main { play }

test "the traveler gets one mail for a decision, and none for a withdrawal" with scenarios {
  play(() => {
    (cast, outcome) = (Cast(), each("approved", "declined", "partly approved"))
    since = checkpoint()
    cast.withdraw(cast.ask("Eva/Ek", "Eve/Ek", "OTHER1"))
    id = cast.confirmed("Jon/Lee, Eva/Lee", "John/Lee, Eve/Lee")
    match outcome {
      "approved" => cast.approve(cast.al, id)
      "declined" => cast.decline(cast.al, id, "No.")
      else => cast.decide(cast.al, id, [1], "Not Jon.")
    }

    expect becomes_true(20s, () => not since.outgoing_calls("MAIL ann@example.com").is_empty())
    expect consistently(1m, () => since.outgoing_calls("MAIL").size == 1)
    sent = last_as_reply(since.outgoing_calls("MAIL"))
    expect sent.contains("We've {outcome} your request for booking ABC123.")
    expect sent.contains("https://app.example/bookings/{id}")
  })
}

test "a mail that an earlier build left waiting is still read" {
  (saved, outcome) = each(("true", Outcome.approved), ("false", Outcome.declined))
  expect json.decode_saved<Notice>("\{\"booking_id\":\"1\",\"is_approved\":{saved}}")
    == Notice { booking_id: "1", outcome }
}
