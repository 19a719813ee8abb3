// The airlines that the desk works with, and how many edits each accepts as a spelling fix.
import calls { Edit }
import fields
import unicode
import server/backend { Tx, User }
import ./access
import ./state { AirlineName, EditLimit, State }

// This is what the page is sent and sends back. It's kept apart from `state.Airline` because every
// traveler reads the list, so a field that's saved later mustn't reach them by itself.
pub data Airline { name: AirlineName, limit: EditLimit }
pub data ListedAirline { key id: Text, details: Airline }
pub ListedAirline is fields.Fields

pub data AirlineList { airlines: List<ListedAirline>, may_edit: Bool }

fn shown(saved: state.Airline) -> Airline { Airline { name: saved.name, limit: saved.limit } }

export query list(user: User, db: State) -> AirlineList {
  var airlines =
    db.airlines.all().map(row => ListedAirline { id: row.key(), details: shown(row.value()) })
  airlines.sort_by(airline => unicode.name_key(airline.details.name))
  AirlineList { airlines, may_edit: access.is_supervisor(user) }
}

export mutation add(user: User, edit db: State, edit tx: Tx, airline: Airline) -> Text {
  access.check_supervisor(user)
  id = tx.new_id()
  save(edit db, id, airline)
  id
}

export mutation update(user: User, edit db: State, id: Text, change: Edit<Airline>) -> Airline {
  access.check_supervisor(user)
  airline = change.over(shown(db.airlines.get(id) else fail calls.not_found()))
  save(edit db, id, airline)
  airline
}

fn save(edit db: State, id: Str, airline: Airline) {
  name_key = unicode.name_key(airline.name)
  for other in db.airlines.all() {
    if other.key() != id and unicode.name_key(other.value().name) == name_key {
      fail calls.invalid("That airline is already listed.", field: "name")
    }
  }

  db.airlines.put(id, state.Airline { name: airline.name, limit: airline.limit })
}
