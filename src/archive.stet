// The requests that have been decided or withdrawn. These only grow, so they're sent in pages.
import fields
import text_search
import extra/data_table { Query, ServerPage }
import server/backend { User }
import ../share/changes { Measure }
import ../share/party { booked_text, wanted_text }
import ./access
import ./account
import ./records { Closing, Event, Outcome }
import ./state { State }

pub data ClosedRequest {
  booking_id: Text,
  number: Int,  // its place in the booking's history
  reference: Text,
  airline: Text,
  booked: Text,
  wanted: Text,
  measures: List<Measure?>,  // one for each name
  outcome: Outcome,
  by: Text,
  at: Moment,
}

pub ClosedRequest is fields.Fields

export query list(user: User, db: State, query: Query) -> ServerPage<ClosedRequest> {
  (words, outcomes) = (query.search_words(), query.filter_values("outcome"))
  var keys = access.closing_keys(db, user)
  if query.is_filtered() { keys.retain(key => matches(db, key, words, outcomes)) }

  if query.order("-at").is_descending { keys.reverse() }
  page = query.page_of(keys)
  ServerPage { rows: page.rows.map(key => describe(db, key)), total: page.total, query: page.query }
}

// This runs for every closing, so it leaves the names untidied. Folding drops what's hidden in
// them.
fn matches(db: State, key: (Text, Int), words: [Text], outcomes: [Text]) -> Bool {
  (event, closing) = closing_at(db, key)
  if not outcomes.is_empty() and not outcomes.has(closing.outcome.name) { return false }
  if words.is_empty() { return true }
  booking = db.saved_booking(key.0)
  var text = "{booking.reference} {db.airline_of(booking).name} {account.name_of(db, event.by_id)}"
  for name in closing.names {
    text.add(" {name.booked.given} {name.booked.family} {name.wanted.given} {name.wanted.family}")
  }

  folded = text_search.fold(text)
  words.all(word => folded.contains(word))
}

fn closing_at(db: State, key: (Text, Int)) -> (Event, Closing) {
  event = db.events.get(key) else panic("an event is never removed")
  :closed(closing) = event.action else panic("only closings are indexed")
  (event, closing)
}

fn describe(db: State, key: (Text, Int)) -> ClosedRequest {
  booking = db.saved_booking(key.0)
  (event, closing) = closing_at(db, key)
  ClosedRequest {
    booking_id: key.0,
    number: key.1,
    reference: booking.reference,
    airline: db.airline_of(booking).name,
    booked: booked_text(closing.names),
    wanted: wanted_text(closing.names),
    measures: closing.names.map(it => it.measure),
    outcome: closing.outcome,
    by: account.name_of(db, event.by_id),
    at: event.at,
  }
}
