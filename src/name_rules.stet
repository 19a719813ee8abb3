// The store's rules for a passenger's name as it's entered. An earlier build may have saved names
// that break them, so they only look at new ones.
import server/saved_state { Tx }
import ../share/names { Name }
import ./state { State }

pub fn keep(before: State, after: State, edit tx: Tx) {
  kept_visible = tx.keeps_rule(
    "nothing is hidden in a name that's stated, confirmed or asked for",
    all_new_names(before, after, name => name.hides_nothing()),
  )
  proved require kept_visible

  kept_untitled = tx.keeps_rule(
    "there's no title in a name that's stated, confirmed or asked for",
    all_new_names(before, after, name => not name.has_title()),
  )
  proved require kept_untitled
}

// Whether each name that this change states, confirms or asks for passes `rule`.
fn all_new_names(before: State, after: State, rule: fn(Name) -> Bool) -> Bool {
  (earlier, bookings) = (before.bookings, after.bookings)
  are_stated_well = bookings.all_changes(earlier, (_, from, changed) => {
    to = changed else return true
    to.party.all(new => {
      rule(new.stated)
        or (from is some(saved)
          and saved.party.any(it => it.id == new.id and it.stated == new.stated))
    })
  })

  are_confirmed_well = bookings.all_changes(earlier, (_, from, changed) => {
    to = changed else return true
    not to.is_confirmed or to.party.all(new => {
      rule(new.booked)
        or (from is some(saved)
          and saved.is_confirmed
          and saved.party.any(it => it.id == new.id and it.booked == new.booked))
    })
  })

  are_asked_well = bookings.all_new_values(
    earlier,
    it => it.request?.wording.names,
    asked => asked.map(names => names.all(it => rule(it.name))) != false,
  )

  are_stated_well and are_confirmed_well and are_asked_well
}
