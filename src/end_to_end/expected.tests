// What the command is expected to print.
import server/scenarios { CommandResult }
import ./jobs { file_in }

const reports = embed "../../test/reports/"

// A run that prints the whole of test/reports/NAME.out, and has a design.
pub fn report(name: Str) -> CommandResult {
  CommandResult { stdout: file_in(reports, "{name}.out").utf8_lossy() }
}

// The same, where no layout has a design.
pub fn rejection(name: Str) -> CommandResult {
  CommandResult { ..report(name), exit_code: 1, stderr: "crossover: every layout was rejected\n" }
}

pub fn refused(message: Str) -> CommandResult {
  CommandResult { exit_code: 2, stderr: "crossover: {message}\n" }
}
