// How good a verdict is, so that the search can compare them.
import ./design { Verdict }
import ./fault { largest_miss }

// Best first. Any standing in one tier is better than all those in the next.
type Tier = approved | unsafe | hopeless

// Lower is better. `decibels` is an approval's ripple, or else an unsafe choice's largest miss.
pub type Standing { tier: Size, decibels: F64 }

pub Standing is Ordered

// Cases have no order of their own, so it keeps the tier's position.
fn in_tier(tier: Tier, decibels: F64) -> Standing { Standing { tier: Int(tier), decibels } }

pub fn Standing.approved(ripple: F64) -> Standing { in_tier(:approved, ripple) }
pub fn Standing.unsafe(miss: F64) -> Standing { in_tier(:unsafe, miss) }

pub fn Standing.new(verdict: Verdict) -> Standing {
  match verdict {
    :approved(found) => Standing.approved(found.flatness.ripple)
    :unsafe(faults) => Standing.unsafe(largest_miss(faults))
    :incalculable | :out_of_stock => in_tier(:hopeless, 0.0)
  }
}
