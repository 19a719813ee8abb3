import test_tabs { BrowserTab, css }
import server/scenarios { anonymous, as_user, becomes_true, checkpoint, last_as_reply }
import ./account { joined, signed_in }
import ./bookings
import ./helpers { Cast, reservation }
import ./main { play }

with scenarios

test "travelers can't work the desk, and nor can staff on a booking of their own" {
  play(() => {
    cast = Cast()
    owner = signed_in(each("ann", "admin"))
    id = owner.send(Server.bookings.add(cast.new_booking("Jon/Lee", "John/Lee")))
    confirming = Server.desk.confirm(id, reservation("Jon/Lee", cast.tern))
    expect owner.send(Server.desk.review(id)) fails e and e.kind is :forbidden
    expect owner.send(confirming) fails e and e.kind is :forbidden
    cast.al.send(confirming)
    expect cast.approve(owner, id) fails e and e.kind is :forbidden
    expect owner.send(Server.desk.undo_confirmation(cast.seen(id))) fails e and e.kind is :forbidden
  })
}

test "an agent sees whose account is asking, and who else has tried the reference" with test_tabs {
  play(() => {
    cast = Cast()
    cast.withdraw(cast.ask("Jon/Lee", "John/Lee"))
    id = joined("bo").send(Server.bookings.add(cast.new_booking("Jon/Lee", "Bo/Lee")))
    tab = cast.al.open_tab("/desk/{id}")
    expect tab.is_visible("From the account of bo@example.com")
    tab.click("See their request")
    expect tab.is_visible("From the account of ann@example.com")
    expect cast.ann.send(Server.desk.traveler_account(id)) fails e and e.kind is :forbidden
  })
}

// Has a new account add a booking, and opens that on Al's desk.
fn review_from(cast: Cast, name: Str, address: Str) -> BrowserTab {
  (joining, since) = (Server.account.join(name, address, "a-password", none), checkpoint())
  anonymous().send(joining)
  expect becomes_true(20s, () => not since.outgoing_calls("MAIL").is_empty())
  code = copy last_as_reply(since.outgoing_calls("MAIL")).body.lines()[0]
  reply = anonymous().post_call(Server.account.join(name, address, "a-password", code))
  adding = Server.bookings.add(cast.new_booking("Jon/Lee", "John/Lee"))
  cast.al.open_tab("/desk/{as_user("eve").with_login(reply).send(adding)}")
}

test "whatever an account is called, its address is shown alone, and called out unless it's ASCII"
    with test_tabs {
  play(() => {
    name = each("Ann", "Ann, ann@example.com. Travel agent", "ann@example.com\u{202e}")
    address = each(
      "eve+air_1@example.com",
      "ann@ex\u{430}mple.com",   // a Cyrillic a
      "ann@example.c\u{3bf}m",   // a Greek o
      "ann@ma\u{131}l.example",  // a Latin i with no dot
    )

    tab = review_from(Cast(), name, address)
    expect tab.texts(css("h1 + p")) == ["From the account of {address}"]
    expect tab.has_text(css("main"), "may only look like the one on the reservation")
      == (address.char_count() != address.size)
  })
}
