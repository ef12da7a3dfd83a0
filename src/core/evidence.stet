// What engineers found, and which of it counts.
import json { Json }
import ../words { Name, Note, Reason }

pub type Outcome = confirmed | excluded | unclear
pub Outcome is Json

// A decision by a member of the board.
pub data Ruling { by: Text, at: Moment, reason: Reason }
pub Ruling is Json

// What one test showed about one cause.
pub data Finding { cause: Name, outcome: Outcome, note: Note = "", set_aside: Ruling? = none }
pub Finding is Json

pub spec fn was_found(findings: [Finding], cause: Str, outcome: Outcome) -> Bool {
  any finding in findings {
    finding.cause == cause and finding.outcome == outcome and finding.set_aside is none
  }
}

pub fn causes_found(findings: [Finding], outcome: Outcome) -> Set<Text> {
  claim every cause: Text { result.has(cause) == was_found(findings, cause, outcome) }

  var causes = Set<Text>()
  for finding in findings {
    if finding.outcome == outcome and finding.set_aside is none { causes.add(finding.cause) }
  }

  causes
}
