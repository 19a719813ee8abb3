// When the desk last worked on a booking, and who did.
import ./account
import ./state { State }

pub data Work { at: Moment, by: Text }

// This goes by an index, since lists ask it of every booking, and a history can be long.
pub fn last_in_history(db: State, id: Str) -> Work? {
  claim is_last_in_history(db, id, result)

  latest = db.events.all_by(it => it.worked_at).under(id).reversed().limit(1).values()
  event = try latest.first()
  Work { at: event.at, by: account.name_of(db, event.by_id) }
}

// The work is in this booking's history, and nothing there is later. With none, there's no work.
pub spec fn is_last_in_history(db: State, id: Str, last: Work?) -> Bool {
  (if last is some(work) { work.is_in_history(db, id) }) and covers_history(db, id, last)
}

spec fn Work.is_in_history(self, db: State, id: Str) -> Bool {
  any number: Int {
    db.events.row((id, number)) is some(event)
      and event.action.is_work()
      and @at == event.at
      and @by == (db.names.row(event.by_id) else "")
  }
}

spec fn covers_history(db: State, id: Str, last: Work?) -> Bool {
  every number: Int {
    if db.events.row((id, number)) is some(event) and event.action.is_work() {
      last is some(work) and work.at >= event.at
    }
  }
}
