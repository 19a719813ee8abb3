// Cells for a table of requests.
import ../../share/changes { Label, Measure }
import ./comparison { LabelBadge, Tally }

pub view NamesCell(id: Str, booked: Str, wanted: Str, count: Size, was_corrected: Bool = false) {
  <div class="two-lines">
    <a class="row-link" href="/desk/{id}">{wanted}</a>
    <small>
      if count > 1 { <strong>"{count} names"</strong> " · " }
      "First booked as {booked}"
      if was_corrected { " · " <span class="warning">"corrected before"</span> }
    </small>
  </div>
}

pub view BookingCell(reference: Str, airline: Str) {
  <div class="two-lines"><span class="reference">{reference}</span><small>{airline}</small></div>
}

// Several names have a count each, so their row has only labels.
pub view ChangeCell(measures: [Measure?]) {
  labels = measures.filter_map(it => it?.label)

  if measures is [some(measured)] {
    <div class="two-lines">
      <LabelBadge label={measured.label}/><small><Tally measure={measured}/></small>
    </div>
  } else if labels.has(:larger) {
    <div class="two-lines">
      <LabelBadge label={:larger}/>
      <small>"{labels.count(it => it is :larger)} of {labels.size} names"</small>
    </div>
  } else if not labels.is_empty() {
    <div class="two-lines">
      for label in Label.all if labels.has(label) { <LabelBadge label={label}/> }
    </div>
  } else {
    <span class="muted">"Not measured"</span>
  }
}
