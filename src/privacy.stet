// Proves what a traveler can't learn from a reply, by making the same call on two States. Nothing
// runs this code, and main.stet imports it so that it's proved.
import calls { Edit, Seen }
import extra/data_table { Query, ServerPage }
import server/backend { Tx, User }
import ./archive { ClosedRequest }
import ./basis { Basis }
import ./bookings { NewBooking }
import ./desk { Reservation, Review }
import ./notes { ShownNote }
import ./queue { Waiting }
import ./records { Message, NoteText, Wording }
import ./roles { Role }
import ./shown { ShownBooking }
import ./state { State }

// The exports that work on bookings or notes, with their arguments. Add a case for each new one.
// `desk.traveler_account` isn't handed a State, so it has a claim of its own.
pub type Call =
  | mine
  | one(id: Text)
  | add(NewBooking)
  | ask_again(id: Text, Wording)
  | reword(id: Text, Edit<Wording>)
  | withdraw(id: Text, Seen<Int>)
  | queue
  | archive(Query)
  | review(id: Text)
  | confirm(id: Text, Reservation)
  | undo_confirmation(Seen<Basis>)
  | decide(Seen<Basis>, List<Int>, Message)
  | list_notes(id: Text)
  | add_note(id: Text, NoteText)
  | refer(id: Text, NoteText)

type Reply =
  | done
  | bookings(List<ShownBooking>)
  | booking(ShownBooking)
  | id(Text)
  | wording(Wording)
  | queue(List<Waiting>)
  | archive(ServerPage<ClosedRequest>)
  | review(Review)
  | notes(List<ShownNote>)

fn reply_to(edit db: State, edit tx: Tx, user: User, call: Call) -> Reply {
  match call {
    :mine => return :bookings(bookings.mine(user, db))
    :one(id) => return :booking(bookings.one(user, db, id))
    :add(details) => return :id(bookings.add(user, edit db, edit tx, details))
    :ask_again(id, wording) => bookings.ask_again(user, edit db, edit tx, id, wording)
    :reword(id, change) => return :wording(bookings.reword(user, edit db, edit tx, id, change))
    :withdraw(id, revision) => bookings.withdraw(user, edit db, edit tx, id, revision)
    :queue => return :queue(queue.open(user, db))
    :archive(query) => return :archive(archive.list(user, db, query))
    :review(id) => return :review(desk.review(user, db, id))
    :confirm(id, found) => desk.confirm(user, edit db, edit tx, id, found)
    :undo_confirmation(seen) => desk.undo_confirmation(user, edit db, edit tx, seen)
    :decide(seen, approved, reply) => desk.decide(user, edit db, edit tx, seen, approved, reply)
    :list_notes(id) => return :notes(notes.list(user, db, id))
    :add_note(id, text) => notes.add(user, edit db, edit tx, id, text)
    :refer(id, text) => notes.refer(user, edit db, edit tx, id, text)
  }

  :done
}

// A refusal can give a secret away too, so it's compared as a reply is.
type Outcome<T, E> = replied(T) | refused(E)

fn outcome<T, E>(f: fn() -> T fails E) -> Outcome<T, E> {
  :replied(f() catch failure { return :refused(failure) })
}

// Apart from adding a booking, and reading or changing their own, a traveler is refused. The
// refusal is the same whatever the store holds, so it doesn't even show whether a booking exists.
pub fn a_traveler_is_told_nothing_else(
  edit db: State,
  edit tx: Tx,
  edit other_db: State,
  edit other_tx: Tx,
  user: User,
  call: Call,
) -> ProofOnly<Bool> fails nothing {
  claim result

  if user.role >= Role.agent.rank() or call is :mine | :add(_) { return proof_only(true) }
  if call is :one(id) | :ask_again(id, _) | :reword(id, _) | :withdraw(id, _)
      and (is_traveler(db, user, id) or is_traveler(other_db, user, id)) {
    return proof_only(true)
  }

  first = outcome(() => reply_to(edit db, edit tx, user, call))
  second = outcome(() => reply_to(edit other_db, edit other_tx, user, call))
  proof_only(first is :refused(_) and identical(first, second))
}

// Whatever their rank, the desk refuses them on a booking of their own, and always in the same way.
pub fn staff_are_travelers_on_their_own(
  edit db: State,
  edit tx: Tx,
  edit other_db: State,
  edit other_tx: Tx,
  user: User,
  call: Call,
) -> ProofOnly<Bool> fails nothing {
  claim result

  id = call.desk_id() else return proof_only(true)
  if not is_traveler(db, user, id) or not is_traveler(other_db, user, id) {
    return proof_only(true)
  }

  first = outcome(() => reply_to(edit db, edit tx, user, call))
  second = outcome(() => reply_to(edit other_db, edit other_tx, user, call))
  prove first is :refused(_) and identical(first, second) by { cases call }
  proof_only(first is :refused(_) and identical(first, second))
}

// A note makes no difference to the calls that a traveler can make, whoever makes them. The two
// proofs above cover the desk's.
pub fn a_note_changes_no_reply(
  edit noted: State,
  tx: Tx,
  user: User,
  call: Call,
  writer: Tx,
  noted_id: Text,
  text: NoteText,
) -> ProofOnly<Bool> fails nothing {
  claim result

  plain = copy noted
  noted.add_note(writer, noted_id, text)

  // The search is too long if this goes through `reply_to`.
  match call {
    :mine => agree(plain, noted, tx, (db, _) => bookings.mine(user, db))
    :one(id) => agree(plain, noted, tx, (db, _) => bookings.one(user, db, id))
    :add(details) =>
      agree(plain, noted, tx, (db, own_tx) => bookings.add(user, edit db, edit own_tx, details))
    :ask_again(id, wording) => agree(
      plain,
      noted,
      tx,
      (db, own_tx) => bookings.ask_again(user, edit db, edit own_tx, id, wording),
    )
    :reword(id, change) => agree(
      plain,
      noted,
      tx,
      (db, own_tx) => bookings.reword(user, edit db, edit own_tx, id, change),
    )
    :withdraw(id, revision) => agree(
      plain,
      noted,
      tx,
      (db, own_tx) => bookings.withdraw(user, edit db, edit own_tx, id, revision),
    )
    :queue
      | :archive(_)
      | :review(_)
      | :confirm(_, _)
      | :undo_confirmation(_)
      | :decide(_, _, _)
      | :list_notes(_)
      | :add_note(_, _)
      | :refer(_, _) => proof_only(true)
  }
}

// Whether `call` ends in the same way on both States.
fn agree<T, E>(
  db: State,
  other_db: State,
  tx: Tx,
  call: fn(edit State, edit Tx) -> T fails E,
) -> ProofOnly<Bool> {
  var first_db = copy db, first_tx = copy tx, second_db = copy other_db, second_tx = copy tx

  // allow(lost-edit): only the outcomes are compared.
  (first, second) = (
    outcome(() => call(edit first_db, edit first_tx)),
    outcome(() => call(edit second_db, edit second_tx)),
  )
  proof_only(identical(first, second))
}

// A handover saves its note and no copy of it, so none is left in a history or a mail.
pub fn a_handover_keeps_its_note(
  edit db: State,
  edit tx: Tx,
  user: User,
  id: Text,
  text: NoteText,
  other_text: NoteText,
) -> ProofOnly<Bool> fails nothing {
  claim result

  var other_db = copy db, other_tx = copy tx
  _ = notes.refer(user, edit db, edit tx, id, text) catch _ {}

  // allow(lost-edit): the second run is only there to be compared.
  _ = notes.refer(user, edit other_db, edit other_tx, id, other_text) catch _ {}
  proof_only(db.differs_only_in_notes(other_db) and identical(tx, other_tx))
}

// The booking that a call to the desk is about.
fn Call.desk_id(self) -> Text? {
  match self {
    :review(id) | :confirm(id, _) | :list_notes(id) | :add_note(id, _) | :refer(id, _) => id
    :undo_confirmation(seen) | :decide(seen, _, _) => seen.value.id
    :mine | :one(_) | :add(_) | :ask_again(_, _) | :reword(_, _) | :withdraw(_, _) => none
    :queue | :archive(_) => none
  }
}

// This doesn't call access.stet, or a slip there would change the rule along with the code.
fn is_traveler(db: State, user: User, id: Str) -> Bool {
  db.bookings.get(id)?.traveler_id == user.id
}
