// The rows in which a traveler or an agent types in a party, and the buttons that add and remove
// them.
import editing { Draft }
import icons { Icon }
import ../../share/names { Name }
import ../../share/party { max_size }
import ./name_fields { NameFields }

// A passenger who's being typed in. The key stays with the row when another is removed.
pub data Row { key id: Int, name: Name }

pub view RowFields(whose: Text?, edit row: Draft<Row>) {
  <NameFields
    which="Booked"
    whose={whose}
    given={edit @row.name.given}
    family={edit @row.name.family}
  />
}

// The heading of a passenger who has been added to a form, and can be taken off it again.
pub view AddedHeading(whose: Str, on.remove) {
  <div class="row whose">
    <h3>{whose}</h3>
    <button
      type="button"
      class="ghost small end"
      aria-label="Remove {whose}"
      on.click={on.remove()}
    >
      "Remove"
    </button>
  </div>
}

pub view AddPassenger(party_size: Int, on.add) {
  if party_size < max_size {
    <div>
      <button type="button" on.click={on.add()}><Icon name={icons.plus}/>"Add a passenger"</button>
    </div>
  }
}
