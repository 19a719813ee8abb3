// The passengers on one booking, and the names that a request asks for them.
import ./changes { Measure }
import ./names { Name }
import ./resemblance { are_distinct, edits_between }

pub const max_size = 9

// `id` stays with a passenger when others join or leave, and is never given to another.
pub data Passenger {
  key id: Int,
  stated: Name,             // as it was first entered, by the traveler or by an agent who added it
  booked: Name,             // the name first booked, which is `stated` until the desk confirms it
  corrected: Name? = none,  // the name that was last approved
}

pub fn Passenger.current_name(self) -> Name { @corrected else @booked }

// A name, and the id of the passenger whose it is, or is to be.
pub data Named { key passenger: Int, name: Name }

pub fn Passenger.as_booked(self) -> Named { Named { passenger: @id, name: @booked } }

pub fn name_for(names: [Named], id: Int) -> Name? {
  claim if result is some(name) {
    any it in names { it.passenger == id and it.name == name }
  } else {
    every it in names { it.passenger != id }
  }

  names.first_where(it => it.passenger == id)?.name
}

// One of a request's names, beside its passenger's name first booked.
pub data Requested {
  key passenger: Int,
  booked: Name,
  wanted: Name,
  measure: Measure?,  // none until the party is confirmed
}

// A request's names, in the party's order. Each is measured if there's a limit.
pub fn requested(party: [Passenger], asked: [Named], limit: Int?) -> List<Requested> {
  // Each name is beside the name first booked of the passenger that it was asked for.
  claim every name in result {
    name_for(asked, name.passenger) == name.wanted
      and (any own in party { own.id == name.passenger and own.booked == name.booked })
  }

  claim every name in result {
    if name.measure is some(measured) {
      measured.limit == limit
        and (measured.label is :swapped_order | :middle_name
          or measured.edits == edits_between(name.booked, name.wanted))
    } else {
      limit is none
    }
  }

  // Each has the label that `resemblance.measure` gives it beside the rest of the party.
  claim every name in result {
    any own in party {
      own.id == name.passenger
        and (if limit is some(most) {
          name.measure == resemblance.measure(party, asked, own, name.wanted, most)
        })
    }
  }

  // None is left out.
  claim every own in party {
    name_for(asked, own.id) is none or (any name in result { name.passenger == own.id })
  }

  claim if limit is not none and not has_larger(result) { are_distinct(party, asked) }

  party.filter_map(own => {
    wanted = try name_for(asked, own.id)
    measured = limit.map(most => resemblance.measure(party, asked, own, wanted, most))
    some(Requested { passenger: own.id, booked: own.booked, wanted, measure: measured })
  })
}

pub fn has_larger(names: [Requested]) -> Bool {
  claim result == any name in names { name.measure is some(measured) and not measured.is_simple() }

  names.any(it => it.measure?.label == :larger)
}

pub fn booked_text(names: [Requested]) -> Text { names.map(it => it.booked.full()).join(", ") }
pub fn wanted_text(names: [Requested]) -> Text { names.map(it => it.wanted.full()).join(", ") }
