// Runs the real main on a simulated machine, for main.tests and the tests in this folder.
import server/scenarios { CommandResult, run_command }
import ../main
import ../patterns { Pattern }

pub fn with_tool(scene: fn()) { scenarios.run(main.main, autostart: false, scene) }

// What a command that has to succeed prints.
pub fn printed_by(arguments: Str, input: [u8]) -> Text {
  result = run_command(arguments, input: input)
  expect result.exit_code == 0
  result.stdout
}

pub fn refusal(message: Str) -> CommandResult {
  CommandResult { exit_code: 2, stderr: "opcode-room: {message}\n" }
}

// Finds a line's diagram, such as "0001 kkkk kkkk kaaa", and returns it with x for each letter.
pub fn printed_pattern(line: Str) -> Pattern? {
  var text = copy line
  for letter in ["a", "b", "c", "k"] { text = text.replace(letter, "x") }
  text.split_text("  ").filter_map(cell => Pattern.read(cell)).first()
}
