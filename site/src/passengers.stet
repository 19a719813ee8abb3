// How the screens speak of a party's passengers, and of a request's names.
import ../../share/names { Name }
import ../../share/party { Passenger, Requested }

// Passengers are numbered as the party stands now, so that every number matches the ticket's.
pub fn title(party: [Passenger], id: Int) -> Text {
  place = party.find_where(it => it.id == id) else return "Former passenger"
  title_at(place)
}

pub fn title_at(place: Int) -> Text { "Passenger {place + 1}" }

// Whether these ids are just a party of one, which needs no numbers.
pub fn is_alone(party: [Passenger], ids: [Int]) -> Bool { party.size == 1 and ids == [party[0].id] }

pub fn summary(wanted: [Name]) -> Text {
  if wanted is [name] { name.full() } else { "{wanted.size} new names" }
}

pub fn change(party: [Passenger], name: Requested) -> Text {
  "{title(party, name.passenger)}: {name.booked.full()} to {name.wanted.full()}"
}
