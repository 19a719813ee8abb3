// The fields of a request: its names, its date and its message.
import editing { Draft }
import ../../share/names { Name }
import ../../share/party { Named, Passenger }
import ../../src/records { Wording }
import ./comparison { Comparison }
import ./layout { Field }
import ./name_fields { NameFields }
import ./passengers

// Someone whom a request can name. While a booking is being typed, they may have no name yet.
pub data Candidate { key id: Int, booked: Name?, current: Name? }

pub fn candidates(party: [Passenger]) -> List<Candidate> {
  party.map(it => Candidate { id: it.id, booked: it.booked, current: it.current_name() })
}

pub view WordingFields(party: [Candidate], edit wording: Draft<Wording>) {
  fn include(candidate: Candidate) {
    edit asked = @wording.names.add()
    asked.passenger.set(candidate.id)
    if candidate.current is some(name) { asked.name.set(name) }
  }

  fn leave_out(id: Int?) { @wording.names.retain(it => it.passenger.value() != id) }

  <hgroup>
    <h2>
      if party.size == 1 { "The correct name" } else { "The correct names" }
    </h2>
    <p>
      if party.size == 1 {
        "Write it as your passport does"
      } else {
        "Tick each name that's wrong, and write it as their passport does"
      }
      ", with any middle name among the given names."
    </p>
  </hgroup>
  for place, candidate in party {
    whose = passengers.title_at(place)
    row = @wording.names.find_where(it => it.passenger.value() == candidate.id)
    if party.size > 1 or row is none {
      <label>
        <input
          type="checkbox"
          checked={row is not none}
          on.change={if checked { include(candidate) } else { leave_out(candidate.id) }}
        />
        if candidate.current is some(name) { "{whose}: {name.full()}" } else { {whose} }
      </label>
    }
    if row is some(i) {
      <AskedFields
        booked={candidate.booked}
        whose={if party.size > 1 { whose } else { none }}
        asked={edit @wording.names[i]}
      />
    }
  }

  // The desk may have removed someone while this form was open.
  for asked in @wording.names if party.all(it => asked.passenger.value() != it.id) {
    <p class="alert warning">
      <span>
        "You've typed {asked.name.given.text()} {asked.name.family.text()} for someone who's no longer on this booking. "
        <button type="button" class="link" on.click={leave_out(asked.passenger.value())}>
          "Leave that name out"
        </button>
      </span>
    </p>
  }
  <Field label="Date of your next flight" type="date" value={edit @wording.departs} required/>
  <div>
    <label>
      "Anything we should know? (optional)" <textarea value={edit @wording.message}></textarea>
    </label>
  </div>
}

view AskedFields(booked: Name?, whose: Text?, edit asked: Draft<Named>) {
  <NameFields
    which="Correct"
    whose={whose}
    given={edit @asked.name.given}
    family={edit @asked.name.family}
  />
  if booked is some(from) and @asked.name.value() is some(wanted) {
    <Comparison booked={from} wanted={wanted}/>
  }
}
