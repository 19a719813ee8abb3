// How a booking may change, whichever mutation changes it. `State.rules` applies these. They're
// written apart from access.stet, so that one slip can't loosen both.
import ../share/changes
import ./records { Booking }
import ./roles { Role }

pub data Change {
  from: Booking,
  to: Booking,
  user_id: Text,
  rank: Int,
  limit: Int?,                    // that of the booking's airline, before the change
  airline_names: (Text?, Text?),  // before the change, and after it
}

// A new booking is judged as a change to this, so it can't begin confirmed or corrected.
pub fn blank(user_id: Str, added: Booking) -> Booking {
  Booking { reference, airline_id, stated, .. } = added
  Booking { traveler_id: user_id, reference, airline_id, stated }
}

pub fn keeps_identity(change: Change) -> Bool {
  Change { from, to, .. } = change
  to.traveler_id == from.traveler_id and to.reference == from.reference and to.stated == from.stated
}

pub fn protects_original(change: Change) -> Bool {
  Change { from, to, .. } = change
  if to.original == from.original and to.airline_id == from.airline_id { return true }
  if from.corrected is not none or to.corrected is not none { return false }
  change.is_by(if from.original is none { :agent } else { :supervisor })
}

pub fn protects_wording(change: Change) -> Bool {
  Change { from, to, .. } = change
  if to.request is none or to.request == from.request { return to.revision == from.revision }
  change.user_id == from.traveler_id and to.revision == from.revision + 1
}

// By the rule above, a booking's revision is how many wordings it has had.
pub fn limits_wordings(change: Change) -> Bool {
  change.to.revision <= max(100, change.from.revision)
}

pub fn protects_name(change: Change) -> Bool {
  Change { from, to, .. } = change
  to.corrected == from.corrected or (change.is_approval() and change.is_by_decider())
}

pub fn protects_request(change: Change) -> Bool {
  is_closed = change.from.request is not none and change.to.request is none
  not is_closed or change.user_id == change.from.traveler_id or change.is_by_decider()
}

pub fn protects_referral(change: Change) -> Bool {
  if change.to.is_referred == change.from.is_referred { return true }
  if change.to.is_referred { return change.is_by(:agent) }
  change.is_by(:supervisor) and change.is_approval()
}

// The open request is closed, and the booking has the name that it asked for.
fn Change.is_approval(self) -> Bool {
  request = @from.request else return false
  @from.original is not none and @to.request is none and @to.corrected == request.wording.name
}

fn Change.is_by(self, least: Role) -> Bool {
  @rank >= least.rank() and @user_id != @from.traveler_id
}

fn Change.is_by_decider(self) -> Bool {
  if @is_by(:supervisor) { return true }
  if not @is_by(:agent) or @from.is_referred { return false }
  original = @from.original else return true
  @from.request is some(request)
    and @limit is some(limit)
    and changes.measure(original, request.wording.name, limit).is_simple()
}
