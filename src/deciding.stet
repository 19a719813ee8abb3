// Deciding a request. All that's checked and saved for a decision is in `decide`, in order.
part of desk

// Closes the request. The passengers whose ids are in `approved` get the names that it asks for,
// and its other names are declined.
export mutation decide(
  user: User,
  edit db: State,
  edit tx: Tx,
  seen: Seen<Basis>,
  approved: List<Int>,
  reply: Message,
) {
  // With the rules about revisions, nobody decides on a wording or a party that they haven't seen.
  claim if succeeds { seen.value.is_current(old db) }

  // A server that refused every decision would keep the store's rules too.
  claim succeeds == is_allowed(old db, user, seen.value, approved, reply)
  claim if succeeds {
    (old db).bookings.row(seen.value.id) is some(earlier)
      and earlier.request is some(request)
      and db.bookings.row(seen.value.id) is some(saved)
      and saved.party.size == earlier.party.size
      and (every i, passenger in earlier.party {
        saved.party[i]
          == (if approved.has(passenger.id) {
            Passenger { ..passenger, corrected: name_for(request.wording.names, passenger.id) }
          } else {
            passenger
          })
      })
  }

  booking = as_seen(db, user, seen)
  asked = booking.still_open().wording.names
  if not access.may_decide(db, user, booking) {
    fail calls.forbidden("A supervisor has to decide this request.")
  }

  if not booking.is_confirmed and not approved.is_empty() {
    fail calls.invalid("Confirm the name first booked before you approve.")
  }

  if not approved.all(
    id => name_for(asked, id) is not none and approved.count(it => it == id) == 1
  ) {
    fail calls.invalid("Approve only names that are in the request, and each just once.")
  }

  outcome = outcome_of(asked, approved)
  declines_any = outcome is not :approved
  if declines_any and reply.is_blank() {
    fail calls.invalid("Tell the traveler why it's declined.", field: "reply")
  }

  decided = Booking {
    ..booking,
    party: corrected(booking.party, asked, approved),
    request: none,
    is_referred: booking.is_referred and declines_any,
    has_supervisor_refusal: booking.has_supervisor_refusal
      or (declines_any and access.is_supervisor(user)),
  }

  closing = Closing { outcome, names: stages.names_of(db, booking), approved, reply }
  db.record(tx, seen.value.id, decided, :closed(closing), seen: seen)
  decision_mail.add(edit db, edit tx, seen.value.id, booking, outcome)
}

fn outcome_of(asked: [Named], approved: [Int]) -> Outcome {
  if approved.is_empty() { return :declined }
  if asked.all(it => approved.has(it.passenger)) { :approved } else { :partly_approved }
}

fn corrected(party: [Passenger], asked: [Named], approved: [Int]) -> List<Passenger> {
  claim if are_distinct(party, asked) { booking_rules.are_kept_apart(party, result) }
  claim if asked.all(it => approved.has(it.passenger)) {
    every passenger in result {
      if name_for(asked, passenger.id) is some(wanted) { passenger.corrected == wanted }
    }
  }

  party.map(it => if approved.has(it.id) {
    Passenger { ..it, corrected: name_for(asked, it.id) }
  } else {
    copy it
  })
}

spec fn is_allowed(db: State, user: User, shown_basis: Basis, approved: [Int], reply: Str) -> Bool {
  shown_basis.is_current(db)
    and db.bookings.row(shown_basis.id) is some(booking)
    and booking.traveler_id != user.id
    and booking.request is some(request)
    and (booking.is_confirmed or approved.is_empty())
    and is_complete(request.wording.names, approved, reply)
    and (user.role >= Role.supervisor.rank()
      or (user.role >= Role.agent.rank()
        and not booking.is_referred
        and not booking.has_supervisor_refusal
        and not (booking.is_confirmed
          and has_larger(requested(booking.party, request.wording.names, shown_basis.limit)))))
}

// Only names in the request are approved, each once, and declining any has a reason.
spec fn is_complete(asked: [Named], approved: [Int], reply: Str) -> Bool {
  (every id in approved {
    name_for(asked, id) is not none and approved.count(it => it == id) == 1
  }) and (not reply.is_blank() or (every name in asked { approved.has(name.passenger) }))
}
