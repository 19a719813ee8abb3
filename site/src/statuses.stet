// The words and colors for where a request stands.
import ../../src/records { Outcome }
import ../../src/stages { Stage }

pub view StageStatus(stage: Stage) {
  match stage {
    :to_confirm => <span class="status">"To be confirmed"</span>
    :for_agent => <span class="status primary">"With an agent"</span>
    :for_supervisor => <span class="status warning">"With a supervisor"</span>
  }
}

pub table outcome_title(outcome: Outcome) -> Str {
  :approved        => "Approved"
  :partly_approved => "Partly approved"
  :declined        => "Declined"
  :withdrawn       => "Withdrawn"
}

pub view OutcomeStatus(outcome: Outcome) {
  <span
    class="status"
    class.success={outcome is :approved}
    class.warning={outcome is :partly_approved}
    class.danger={outcome is :declined}
  >
    {outcome_title(outcome)}
  </span>
}
