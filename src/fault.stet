// The reasons to reject a choice.
import ./kit { Build }
import ./safety { Finding, Inspection }

pub type Fault =
  | breach(Finding, Build)  // This build breaks the limit, and no other breaks it by more.

pub fn list(inspections: [Inspection]) -> List<Fault> {
  inspections
    .filter(inspection => not inspection.worst.is_met())
    .map(inspection => Fault.breach(inspection.worst, inspection.worst_build))
}

pub spec fn Fault.is_real(self) -> Bool {
  match self {
    :breach(finding, _) => not finding.is_met()
  }
}

// To see the fault again, it's enough to try `builds()` at this frequency.
pub fn Fault.hz(self) -> F64 {
  match self {
    :breach(finding, _) => finding.lowest.hz
  }
}

pub fn Fault.builds(self) -> List<Build> {
  match self {
    :breach(_, build) => [build]
  }
}
