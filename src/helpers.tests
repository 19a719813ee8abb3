// What the scenes share.
import calls { Edit, Seen }
import time
import server/scenarios { TestClient }
import ../share/changes { Label, Measure }
import ../share/names { Name, named }
import ../share/party { asked_of }
import ./account { joined, signed_in }
import ./airlines { Airline }
import ./basis { Basis }
import ./bookings { NewBooking }
import ./desk { Found, Reservation }
import ./people { invited }
import ./records { Wording }
import ./shown { ShownBooking }

const tern_air = Airline { name: "Tern Air", limit: 3 }

// Ann is a traveler, Al an agent and Sue a supervisor. `tern` is an airline that allows three
// edits.
pub data Cast { ann: TestClient, al: TestClient, sue: TestClient, tern: Text }

pub fn Cast.new() -> Cast {
  Cast {
    ann: joined("ann"),
    al: invited("al", :agent).0,
    sue: invited("sue", :supervisor).0,
    tern: signed_in("admin").send(Server.airlines.add(tern_air)),
  }
}

// These helpers take a party's names as "Luca/Rosi, Anna/Rosi". In a request, a passenger's id is
// their position there, and one who isn't in it is left blank, as in ", Anna/Rossi".
fn listed(names: Str) -> List<Str> { names.split_text(", ").list() }

pub fn names_of(names: Str) -> List<Name> { listed(names).map(named) }

// A scene begins on March 1, 2027.
pub fn wording(names: Str, departs: Str = "2027-03-20", message: Str = "") -> Wording {
  Wording { names: asked_of(listed(names)), departs: time.Date.parse(departs) else never, message }
}

pub fn Cast.new_booking(self, booked: Str, wanted: Str, reference: Str = "ABC123") -> NewBooking {
  NewBooking { reference, airline_id: @tern, booked: names_of(booked), wording: wording(wanted) }
}

// Has Ann add a booking and ask for a correction. Returns the booking's id.
pub fn Cast.ask(self, booked: Str, wanted: Str, reference: Str = "ABC123") -> Text {
  @ann.send(Server.bookings.add(@new_booking(booked, wanted, reference)))
}

pub fn Cast.booking(self, id: Str) -> ShownBooking { @ann.send(Server.bookings.one(id)) }

// The first passenger's last correction, and the measure of the request's first name.
pub fn Cast.corrected(self, id: Str) -> Name? { @booking(id).party[0].corrected }
pub fn Cast.measure(self, id: Str) -> Measure? { (try @booking(id).request).names[0].measure }

pub fn Cast.labels(self, id: Str) -> List<Label> {
  (@booking(id).request?.names else []).filter_map(it => it.measure?.label)
}

// Each passenger's name now.
pub fn Cast.party(self, id: Str) -> List<Name> { @booking(id).party.map(it => it.current_name()) }

pub fn Cast.reword(self, id: Str, wanted: Str) {
  saved = @booking(id).request?.wording else panic("no request is open")
  _ = @ann.send(Server.bookings.reword(id, Edit.of(saved, wording(wanted))))
}

pub fn Cast.withdraw(self, id: Str) {
  @ann.send(Server.bookings.withdraw(id, Seen.of(@booking(id).revision)))
}

pub fn Cast.ask_again(self, id: Str, wanted: Str) {
  @ann.send(Server.bookings.ask_again(id, wording(wanted)))
}

// What an agent would send who found these names for the traveler's list. A blank one is removed.
pub fn reservation(names: Str, airline_id: Str, added: List<Name> = []) -> Reservation {
  found = listed(names)
  rows = List.filled_by(found.size, i => Found {
    passenger: i,
    name: if found[i].is_empty() { none } else { named(found[i]) },
  })

  Reservation { listed: rows, added, airline_id }
}

// Has Al confirm what the traveler said.
pub fn Cast.confirm(self, id: Str) {
  booking = @al.send(Server.desk.review(id)).booking
  @al.send(Server.desk.confirm(id, Reservation {
    listed: booking.party.map(it => Found { passenger: it.id, name: it.booked }),
    airline_id: booking.airline_id,
  }))
}

pub fn Cast.confirm_as(self, id: Str, names: Str, added: Str? = none) {
  @al.send(Server.desk.confirm(id, reservation(names, @tern, added: added.map(names_of) else [])))
}

pub fn Cast.confirmed(self, booked: Str, wanted: Str, reference: Str = "ABC123") -> Text {
  id = @ask(booked, wanted, reference)
  @confirm(id)
  id
}

// What a desk screen that was opened now would send with a decision.
pub fn Cast.seen(self, id: Str) -> Seen<Basis> { Seen.of(@al.send(Server.desk.review(id)).basis) }

pub fn Cast.undo(self, id: Str) { @sue.send(Server.desk.undo_confirmation(@seen(id))) }

pub fn Cast.decide(self, by: TestClient, id: Str, approved: List<Int>, reply: Str) {
  by.send(Server.desk.decide(@seen(id), approved, reply))
}

// Approves every name.
pub fn Cast.approve(self, by: TestClient, id: Str) {
  names = @al.send(Server.desk.review(id)).booking.request?.names else []
  @decide(by, id, names.map(it => it.passenger), "")
}

pub fn Cast.decline(self, by: TestClient, id: Str, reply: Str) { @decide(by, id, [], reply) }

// Changes Tern Air's limit from the three edits that it begins with.
fn limit_change(limit: Int) -> Edit<Airline> { Edit.of(tern_air, Airline { ..tern_air, limit }) }

pub fn Cast.set_limit(self, limit: Int) {
  _ = @sue.send(Server.airlines.update(@tern, limit_change(limit)))
}

// two_worlds can't make up this call's arguments, so a scene has its outsiders send it.
pub fn try_to_set_limit(outsider: TestClient, airline_id: Str) {
  _ = outsider.post_call(Server.airlines.update(airline_id, limit_change(9)))
}
