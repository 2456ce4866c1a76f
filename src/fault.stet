// The reasons to reject a choice.
import ./kit { Build }
import ./safety { Finding, Inspection }
import ./spread { Difference }

pub type Fault =
  | breach(Finding, Build)     // This build breaks the limit, and no other breaks it by more.
  | mismatch(Difference, F64)  // The speakers differ by more than this many dB.

pub fn breaches(inspections: [Inspection]) -> List<Fault> {
  inspections
    .filter(inspection => not inspection.worst.is_met())
    .map(inspection => Fault.breach(inspection.worst, inspection.worst_build))
}

// There's one at most. A gap that couldn't be calculated doesn't meet any limit.
pub fn mismatches(difference: Difference, max_gap: F64?) -> List<Fault> {
  most = max_gap else return []
  if difference.widest.decibels <= most { [] } else { [:mismatch(difference, most)] }
}

pub spec fn Fault.is_real(self) -> Bool {
  match self {
    :breach(finding, _) => not finding.is_met()
    :mismatch(difference, most) => not (difference.widest.decibels <= most)
  }
}

// By how many dB the limit is missed.
pub fn Fault.miss(self) -> F64 {
  match self {
    :breach(finding, _) => finding.limit.miss(finding.lowest.value)
    :mismatch(difference, most) => difference.widest.decibels - most
  }
}

pub fn largest_miss(faults: [Fault]) -> F64 {
  faults.map(fault => fault.miss()).max() else panic("an unsafe verdict has a fault")
}

// To see the fault again, it's enough to try `builds()` at this frequency.
pub fn Fault.hz(self) -> F64 {
  match self {
    :breach(finding, _) => finding.lowest.hz
    :mismatch(difference, _) => difference.widest.hz
  }
}

pub fn Fault.builds(self) -> List<Build> {
  match self {
    :breach(_, build) => [build]
    :mismatch(difference, _) => [difference.widest.loudest, difference.widest.quietest]
  }
}
