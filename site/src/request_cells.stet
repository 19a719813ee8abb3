// Cells for a table of requests.
import ../../share/changes { Measure }
import ./comparison { LabelBadge, Tally }

pub view NamesCell(id: Str, booked: Str, wanted: Str, was_corrected: Bool = false) {
  <div class="two-lines">
    <a class="row-link" href="/desk/{id}">{wanted}</a>
    <small>
      "First booked as {booked}"
      if was_corrected { " · " <span class="warning">"corrected before"</span> }
    </small>
  </div>
}

pub view BookingCell(reference: Str, airline: Str) {
  <div class="two-lines"><span class="reference">{reference}</span><small>{airline}</small></div>
}

pub view ChangeCell(measures: [Measure?]) {
  if measures is [some(measured), ..] {
    <div class="two-lines">
      <LabelBadge label={measured.label}/><small><Tally measure={measured}/></small>
    </div>
  } else {
    <span class="muted">"Not measured"</span>
  }
}
