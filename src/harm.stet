// What a design must never do, in the job's own figures. This is only for proofs. It's worded
// without the bench's limits or the checkpoints, so that it doesn't share a mistake in those.
import ./circuit { Circuit }
import ./design { Design }
import ./folder { Inputs }
import ./kit { Build, Kit, is_corner }
import ./layout { Layout }
import ./safety
import ./spread

// The design is safe at its stated values, and with its parts at any ends of their tolerances. Its
// builds differ by no more than it says, which is no more than the job allows.
pub spec fn is_harmless(inputs: Inputs, found: Design) -> Bool {
  opaque
  Inputs { job, bench, stock, .. } = inputs
  kit = Kit(stock, found.layout, found.choice.picks)
  gap = found.difference.widest.decibels
  is_safe(inputs, design.circuit_of(stock, found.layout, found.choice))
    and (every build: Build {
      if is_corner(build, kit.parts) { is_safe(inputs, kit.circuit(build)) }
    })
    and spread.are_within(bench, kit, kit.builds(), found.choice.reversed, gap)
    and if job.max_gap is some(most) { gap <= most }
}

// At each frequency in an impedance file that all of those files cover, the amplifier can drive the
// load, and no protected driver gets more bass than it's allowed.
spec fn is_safe(inputs: Inputs, circuit: Circuit) -> Bool {
  Inputs { job, bench, .. } = inputs
  every driver in bench.drivers {
    every hz in driver.impedance.frequencies() {
      if every other in bench.drivers { other.impedance.band.has(hz) } {
        safety.is_at_least(bench, circuit, :load, hz, job.least_ohms)
          and every protection in job.protections {
            hz > protection.up_to
              or safety.is_at_least(bench, circuit, :cut(protection.driver), hz, protection.cut)
          }
      }
    }
  }
}

pub spec fn swaps_no_pinned_part(inputs: Inputs, layout: Layout, found: Design) -> Bool {
  opaque
  picks = found.choice.picks
  identical(found.layout, layout)
    and picks.size == layout.parts.size
    and every index, part in layout.parts {
      if part.pin is some(pin) {
        picks[index] < inputs.stock.size and inputs.stock[picks[index]].id == pin.id
      }
    }
}

pub proof fn sound_designs_are_harmless(inputs: Inputs) {
  require inputs.bench.is_for(inputs.job)
  claim every layout in inputs.job.layouts {
    every found: Design {
      if found.is_sound(inputs.bench, inputs.stock, layout) {
        is_harmless(inputs, found) and swaps_no_pinned_part(inputs, layout, found)
      }
    }
  } by {
    sound_is_harmless(inputs, layout, found)
  }
}

proof fn sound_is_harmless(inputs: Inputs, layout: Layout, found: Design) {
  require inputs.bench.is_for(inputs.job), found.is_sound(inputs.bench, inputs.stock, layout)
  claim is_harmless(inputs, found)
  claim swaps_no_pinned_part(inputs, layout, found)

  kit = Kit(inputs.stock, layout, found.choice.picks)
  meeting_limits_is_safe(inputs, design.circuit_of(inputs.stock, layout, found.choice))
  prove every build in kit.builds() { is_safe(inputs, kit.circuit(build)) } by {
    meeting_limits_is_safe(inputs, kit.circuit(build))
  }
}

proof fn meeting_limits_is_safe(inputs: Inputs, circuit: Circuit) {
  require inputs.bench.is_for(inputs.job)
  require every limit in inputs.bench.limits { safety.meets(inputs.bench, circuit, limit) }
  claim is_safe(inputs, circuit)

  Inputs { job, bench, .. } = inputs
  prove every limit in bench.limits {
    every driver in bench.drivers {
      every hz in driver.impedance.frequencies() {
        if limit.band.has(hz) {
          safety.is_at_least(bench, circuit, limit.subject, hz, limit.least)
        }
      }
    }
  } by {
    points = safety.checkpoints(bench, limit.band)

    prove points.has(hz)
  }
}
