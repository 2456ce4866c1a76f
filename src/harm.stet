// What a design must never do, in the job's own figures. This is only for proofs. It's worded
// without the bench's limits or the checkpoints, so that it doesn't share a mistake in those.
import ./design { Design }
import ./folder { Inputs }
import ./layout { Layout }
import ./safety

// At each frequency in an impedance file that all of those files cover, the amplifier can drive the
// load, and no protected driver gets more bass than it's allowed.
pub spec fn is_harmless(inputs: Inputs, found: Design) -> Bool {
  opaque
  Inputs { job, bench, stock, .. } = inputs
  circuit = design.circuit_of(stock, found.layout, found.choice)
  every driver in bench.drivers {
    every hz in driver.impedance.frequencies() {
      if every other in bench.drivers { other.impedance.band.has(hz) } {
        safety.is_at_least(bench, circuit, :load, hz, job.least_ohms)
          and every protection in job.protections {
            hz > protection.up_to
              or safety.is_at_least(bench, circuit, :cut(protection.driver), hz, protection.cut)
          }
      }
    }
  }
}

pub proof fn sound_designs_are_harmless(inputs: Inputs) {
  require inputs.bench.is_for(inputs.job)
  claim every layout in inputs.job.layouts {
    every found: Design {
      if found.is_sound(inputs.bench, inputs.stock, layout) { is_harmless(inputs, found) }
    }
  } by {
    sound_is_harmless(inputs, layout, found)
  }
}

proof fn sound_is_harmless(inputs: Inputs, layout: Layout, found: Design) {
  require inputs.bench.is_for(inputs.job), found.is_sound(inputs.bench, inputs.stock, layout)
  claim is_harmless(inputs, found)

  Inputs { job, bench, stock, .. } = inputs
  circuit = design.circuit_of(stock, layout, found.choice)
  prove every limit in bench.limits {
    every driver in bench.drivers {
      every hz in driver.impedance.frequencies() {
        if limit.band.has(hz) {
          safety.is_at_least(bench, circuit, limit.subject, hz, limit.least)
        }
      }
    }
  } by {
    points = safety.checkpoints(bench, limit.band)
    prove every point in points {
      safety.is_at_least(bench, circuit, limit.subject, point, limit.least)
    }

    prove points.has(hz)
    prove every point in points {
      if point == hz { identical(point, hz) }
    }

    prove any point in points { identical(point, hz) }
  }

  prove every index, protection in job.protections {
    every hz: F64 {
      if bench.electrical.has(hz) and not (hz > protection.up_to) {
        bench.limits[index + 1].band.has(hz)
      }
    }
  }
}
