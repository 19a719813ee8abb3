import ./names { named }

// Each passenger is written as their name first booked, and then any correction after a `>`.
// Their ids count from 0.
pub fn party_of(names: [Str]) -> List<Passenger> {
  List.filled_by(names.size, id => {
    (booked, corrected) = names[id].cut('>')
    Passenger { id, stated: named(booked), booked: named(booked), corrected: corrected.map(named) }
  })
}

// The new names by id, with "" for a passenger who isn't in the request.
pub fn asked_of(names: [Str]) -> List<Named> {
  var asked = List<Named>()
  for passenger, name in names {
    if not name.is_empty() { asked.push(Named { passenger, name: named(name) }) }
  }

  asked
}
