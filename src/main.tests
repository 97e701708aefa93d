// Helps the tests in commands/, which run the real main on a simulated machine, with the real
// Python reading testdata/.
import server/scenarios { CommandResult }

pub fn with_tool(scene: fn()) { scenarios.run(main, autostart: false, scene) }

pub fn prints(text: Str) -> CommandResult { CommandResult { stdout: "{text}\n" } }

pub fn refuses(reason: Str) -> CommandResult {
  CommandResult { exit_code: 2, stderr: "tonemarks: {reason}\n" }
}
