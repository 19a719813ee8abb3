import calls { Edit }
import test_tabs { css }
import server/scenarios
import ./airlines { Airline }
import ./bookings
import ./helpers { Cast }
import ./main { play }

with scenarios

// Closes one request in each way, and leaves one open.
fn close_three(cast: Cast) {
  cast.approve(cast.al, cast.confirmed("Zoe/Muler", "Zoë/Müller", "FIRST"))
  cast.decline(cast.sue, cast.confirmed("Li/Zhang", "Bo/Zhang", "SECOND"), "No.")
  cast.withdraw(cast.ask("Eva/Ek", "Eve/Ek", "THIRD"))
  _ = cast.ask("Jon/Lee", "John/Lee", "FOURTH")
}

test "closed requests are listed newest first, with the limit that applied then" with test_tabs {
  play(() => {
    (cast, tern) = (Cast(), Airline { name: "Tern Air", limit: 3 })
    close_three(cast)
    _ = cast.sue.send(Server.airlines.update(cast.tern, Edit.of(tern, Airline {
      ..tern,
      limit: 0,
    })))

    tab = cast.al.open_tab("/closed")
    expect tab.texts(css(".row-link")) == ["Eve Ek", "Bo Zhang", "Zoë Müller"]
    expect tab.texts(css(".row-link + small"))[2] == "First booked as Zoe Muler"
    expect tab.texts(css("td .status")) == ["Withdrawn", "Declined", "Approved"]
    expect tab.texts(css(".closer")) == ["by ann", "by sue", "by al"]
    expect tab.texts(css(".tally")) == ["2 edits, limit 3", "1 edit, limit 3"]
  })
}

fn references(cast: Cast, query: Query) -> List<Text> {
  cast.al.send(Server.archive.list(query)).rows.map(row => row.reference)
}

test "they can be searched, filtered and paged, and leave out the reader's own" {
  play(() => {
    cast = Cast()
    close_three(cast)
    own = cast.al.send(Server.bookings.add(cast.new_booking("Al/Lee", "Ali/Lee")))
    cast.al.send(Server.bookings.withdraw(own, calls.Seen.of(1)))
    expect references(cast, Query { sort: "at" }) == ["FIRST", "SECOND", "THIRD"]
    expect references(cast, Query { search: "MULLER tern" }) == ["FIRST"]
    expect references(cast, Query { filter: "outcome:declined" }) == ["SECOND"]
    expect references(cast, Query { page: 2, page_size: 2 }) == ["FIRST"]
  })
}
