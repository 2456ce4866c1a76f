// What the command is expected to print.
import server/scenarios { CommandResult }

const reports = embed "../../test/reports/"

// A run that prints the whole of test/reports/NAME.out, and has a design.
pub fn report(name: Str) -> CommandResult {
  (_, bytes) = reports.first_where(((file, _)) => file == "{name}.out")
    else panic("there's a report of that name")
  CommandResult { stdout: bytes.utf8_lossy() }
}

// The same, where no layout has a design.
pub fn rejection(name: Str) -> CommandResult {
  CommandResult { ..report(name), exit_code: 1, stderr: "crossover: every layout was rejected\n" }
}

pub fn refused(message: Str) -> CommandResult {
  CommandResult { exit_code: 2, stderr: "crossover: {message}\n" }
}
