// The store's rules for how a booking may change, whichever mutation changes it. They're written
// apart from access.stet, so that one slip can't loosen both.
import server/saved_state { Tx }
import ../share/names { Name, spelled_words }
import ../share/party { Passenger, has_larger, name_for, requested }
import ../share/resemblance { has_same_spelled_words }
import ./records { Booking }
import ./roles { Role }
import ./state { State }

pub fn keep(before: State, after: State, edit tx: Tx) {
  has_airline = after.bookings.all_new_values(
    before.bookings,
    it => it.airline_id,
    id => after.airlines.has(id),
  )
  kept_airline = tx.keeps_rule("a booking's airline is listed", has_airline)
  proved require kept_airline

  kept_identity = tx.keeps_rule(
    "a booking keeps its traveler and its reference, and a passenger their id and first entry",
    all_bookings(before, after, tx, keeps_identity),
  )
  proved require kept_identity

  kept_original = tx.keeps_rule(
    "the desk confirms the party, and a correction locks it",
    all_bookings(before, after, tx, protects_original),
  )
  proved require kept_original

  kept_party_revision = tx.keeps_rule(
    "each change to a party is a new revision of it",
    all_bookings(before, after, tx, counts_party_changes),
  )
  proved require kept_party_revision

  kept_wording = tx.keeps_rule(
    "only the traveler words a request, and each wording is a new revision",
    all_bookings(before, after, tx, protects_wording),
  )
  proved require kept_wording

  kept_name = tx.keeps_rule(
    "a name only changes as asked, and a larger change needs a supervisor",
    all_bookings(before, after, tx, protects_name),
  )
  proved require kept_name

  kept_apart = tx.keeps_rule(
    "only a supervisor gives a passenger a name that another had, has or gets",
    all_bookings(before, after, tx, keeps_names_apart),
  )
  proved require kept_apart

  kept_request = tx.keeps_rule(
    "a request is closed by its traveler, or by someone who may decide it",
    all_bookings(before, after, tx, protects_request),
  )
  proved require kept_request

  kept_handover = tx.keeps_rule(
    "only a supervisor's approval of every name ends a handover",
    all_bookings(before, after, tx, protects_handover),
  )
  proved require kept_handover
}

pub data Change {
  from: Booking,
  to: Booking,
  user_id: Text,
  rank: Int,
  limit: Int?,                    // that of the booking's airline, before the change
  airline_names: (Text?, Text?),  // before the change, and after it
}

// Whether each booking that was added or edited passes `rule`. One that was removed never does.
pub fn all_bookings(before: State, after: State, tx: Tx, rule: fn(Change) -> Bool) -> Bool {
  after.bookings.all_changes(before.bookings, (id, _, _) => {
    change_to(before, after, tx, id) is some(change) and rule(change)
  })
}

pub fn change_to(before: State, after: State, tx: Tx, id: Str) -> Change? {
  to = try after.bookings.get(id)
  from = before.bookings.get(id) else blank(tx.user_id, to)
  (old_airline, new_airline) =
    (before.airlines.get(from.airline_id), after.airlines.get(to.airline_id))
  Change {
    from,
    to,
    user_id: tx.user_id,
    rank: tx.role,
    limit: old_airline?.limit,
    airline_names: (old_airline?.name, new_airline?.name),
  }
}

// A new booking is judged as a change to this, so it can't begin confirmed or corrected.
fn blank(user_id: Str, added: Booking) -> Booking {
  Booking { reference, airline_id, next_id, .. } = added
  party = added.party.map(it => Passenger { id: it.id, stated: it.stated, booked: it.stated })
  Booking { traveler_id: user_id, reference, airline_id, party, next_id }
}

// A passenger who joins gets an id that nobody has had, so no requested name can land on them.
fn keeps_identity(change: Change) -> Bool {
  Change { from, to, .. } = change
  to.traveler_id == from.traveler_id
    and to.reference == from.reference
    and to.next_id >= from.next_id
    and to.party.all(new => {
      new.id >= from.next_id or from.party.any(it => it.id == new.id and it.stated == new.stated)
    })
}

// So a party that was changed and changed back isn't the one that a decider saw.
fn counts_party_changes(change: Change) -> Bool {
  Change { from, to, .. } = change
  if change.keeps_party() { return to.party_revision == from.party_revision }
  to.party_revision > from.party_revision
}

pub fn protects_original(change: Change) -> Bool {
  Change { from, to, .. } = change
  if change.keeps_party()
      and to.is_confirmed == from.is_confirmed
      and to.airline_id == from.airline_id {
    return true
  }

  if has_correction(from) or has_correction(to) { return false }
  change.is_by(if from.is_confirmed { :supervisor } else { :agent })
}

pub fn protects_wording(change: Change) -> Bool {
  Change { from, to, .. } = change
  if to.request is none or to.request == from.request { return to.revision == from.revision }
  change.user_id == from.traveler_id and to.revision == from.revision + 1
}

fn protects_name(change: Change) -> Bool {
  Change { from, to, .. } = change
  if to.party == from.party or not (has_correction(from) or has_correction(to)) { return true }
  change.is_decision() and change.is_by_decider() and to.party.all(new => {
    from.party.any(it => it.id == new.id and it.corrected == new.corrected)
      or change.has_asked_name(new)
  })
}

// This is the harm that the labels are there to prevent, so it doesn't go by them.
pub fn keeps_names_apart(change: Change) -> Bool {
  change.is_by(:supervisor) or are_kept_apart(change.from.party, change.to.party)
}

// No new correction is a name that another passenger was first booked with, had, or has now.
pub fn are_kept_apart(from: [Passenger], to: [Passenger]) -> Bool {
  to.all(new => {
    given = new.corrected else return true
    from.has(new)
      or (from.all(other => other.id == new.id or is_unlike(given, other))
        and to.all(other => other.id == new.id or is_unlike(given, other)))
  })
}

fn is_unlike(name: Name, other: Passenger) -> Bool {
  differ(name, other.booked) and differ(name, other.corrected else other.booked)
}

// The order of the words makes no difference, and nor does which of them are given names.
fn differ(one: Name, other: Name) -> Bool {
  claim result == (not has_same_spelled_words(other, one))

  (spelled_words(one.given) + spelled_words(one.family)).sorted()
    != (spelled_words(other.given) + spelled_words(other.family)).sorted()
}

pub fn protects_request(change: Change) -> Bool {
  is_closed = change.from.request is not none and change.to.request is none
  not is_closed or change.user_id == change.from.traveler_id or change.is_by_decider()
}

pub fn protects_handover(change: Change) -> Bool {
  if change.to.is_referred == change.from.is_referred { return true }
  if change.to.is_referred { return change.is_by(:agent) }
  change.is_by(:supervisor) and change.is_approval()
}

fn has_correction(booking: Booking) -> Bool { booking.party.any(it => it.corrected is not none) }

// It has the same passengers in the same order, with the same names first booked.
fn Change.keeps_party(self) -> Bool {
  @to.party.map(it => it.as_booked()) == @from.party.map(it => it.as_booked())
}

fn Change.is_decision(self) -> Bool {
  @from.is_confirmed and @from.request is not none and @to.request is none
}

fn Change.has_asked_name(self, passenger: Passenger) -> Bool {
  @from.request is some(request)
    and name_for(request.wording.names, passenger.id) is some(wanted)
    and passenger.corrected == wanted
}

// The open request is closed, and everyone in it has the name that it asked for.
fn Change.is_approval(self) -> Bool {
  request = @from.request else return false
  @is_decision()
    and @to.party.all(it => name_for(request.wording.names, it.id) is none or @has_asked_name(it))
}

fn Change.is_by(self, least: Role) -> Bool {
  @rank >= least.rank() and @user_id != @from.traveler_id
}

fn Change.is_by_decider(self) -> Bool {
  if @is_by(:supervisor) { return true }
  if not @is_by(:agent) or @from.is_referred or @from.has_supervisor_refusal { return false }
  if not @from.is_confirmed { return true }
  @from.request is some(request)
    and @limit is some(limit)
    and not has_larger(requested(@from.party, request.wording.names, limit))
}
