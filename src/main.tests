// The tests of the whole command are in command/, by subject, and share these helpers.
import server/scenarios { CommandResult, read_file }

// Runs the real main on a simulated machine, whose census.py is this script.
pub fn with_script(source: Str, scene: fn()) {
  scenarios.run(main, autostart: false, files: [("census.py", source)], scene)
}

pub fn refusal(message: Str) -> CommandResult {
  CommandResult { exit_code: 2, stderr: "spelling-audit: {message}\n" }
}

// Returns a clean file without its header.
pub fn after_header(path: Str) -> Text {
  (read_file(path) else panic("not saved")).cut_text("\n\n").1 else panic("no header")
}
