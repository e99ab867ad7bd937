// Runs the real main on a simulated machine, for the tests of the whole command.
import server/scenarios { CommandResult, run_command }
import ./fixtures
import ./main as program

// The arguments that name the three files.
pub const file_arguments = "analyses -w weights -t templates"

// What the three files hold.
pub data Files {
  analyses: Text,
  templates: Text = fixtures.spinel + fixtures.olivine,
  weights: Text = fixtures.whole_weights,
}

// Runs the command on these files.
pub fn Files.run(self, options: Str = "") -> CommandResult {
  var outcome: CommandResult? = none
  @on_machine(() => { outcome = run_command("{file_arguments} {options}") })
  outcome else panic("the command wasn't run")
}

// Returns all that's printed by a run that has to succeed.
pub fn Files.output(self, options: Str = "") -> Text {
  outcome = @run(options)
  expect outcome.exit_code == 0 and outcome.stderr == ""

  outcome.stdout
}

// Sets up a machine with these files, for a test that starts the command itself.
pub fn Files.on_machine(self, scene: fn()) {
  scenarios.run(
    program.main,
    autostart: false,
    files: [("analyses", @analyses), ("weights", @weights), ("templates", @templates)],
    scene,
  )
}

// How a run ends if it's refused with this message.
pub fn refusal(exit_code: u8, message: Str) -> CommandResult {
  CommandResult { exit_code, stderr: "mineral-formula: {message}\n" }
}
