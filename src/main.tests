// Runs the real main on a simulated machine, for the tests in commands/.
import server/scenarios { CommandResult, write_file }
import ./plan { Clearances }
import ./samples { clearance_lines, usual_clearances }

pub fn with_tool(scene: fn()) { scenarios.run(main, autostart: false, scene) }

// The clearances are lines 1 to 3, so the first of these lines is line 4.
pub fn write_plan(name: Str, lines: [Str], clearances: Clearances = usual_clearances) {
  write_file(name, "{clearance_lines(clearances)}{lines.join("\n")}\n")
}

pub fn printed(exit_code: u8, lines: [Str]) -> CommandResult {
  CommandResult { exit_code, stdout: lines.join("\n") + "\n" }
}

pub fn refused(message: Str) -> CommandResult {
  CommandResult { exit_code: 2, stderr: "micclash: {message}\n" }
}
