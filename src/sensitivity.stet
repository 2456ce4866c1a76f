// Guesses which build is worst at a frequency, by seeing what each part does alone. That takes one
// solution for each part, where trying every build doubles with each. Parts affect each other, so a
// guess can be wrong, and nothing is approved on the strength of one.
import ./circuit { Circuit }
import ./complex { Complex }
import ./kit { Build, Kit, Shift }

pub type Sensitivity {
  kit: read Kit,
  pub readonly stated: Circuit,
  raised: List<Circuit>,  // In each, just one part is at the top of its tolerance.
}

pub fn Sensitivity.new(kit: Kit) -> Sensitivity {
  raised = List.filled_by(kit.parts.size, part => {
    var build = kit.stated()
    build[part] = :top
    kit.circuit(build)
  })

  Sensitivity { kit, stated: kit.circuit(kit.stated()), raised }
}

pub fn Sensitivity.solve(edit self, hz: F64, loads: [Complex]) {
  @stated.solve(hz, loads)
  for edit circuit in @raised { circuit.solve(hz, loads) }
}

// The build that's likely to have the lowest value, at the frequency that was last solved.
pub fn Sensitivity.lowest(self, value: fn(Circuit) -> F64) -> Build {
  stated = value(@stated)
  List.filled_by(@kit.parts.size, part => {
    if not @kit.parts[part].varies() { return Shift.stated }
    if value(@raised[part]) < stated { :top } else { :bottom }
  })
}
