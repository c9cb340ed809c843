// Runs the real main on a simulated machine, for the tests in commands/.
import server/scenarios { CommandResult, run_command, write_file }
import ./fixtures { school }

// Runs a test's commands on a machine that has the sample as `school`, a list of one word that
// the sample lacks as `flowers`, and a text with that word as `essay`.
pub fn with_machine(scene: fn()) {
  files = [("school", school), ("flowers", "പൂവ്".bytes), ("essay", "ഒരു പൂവ്\n".bytes)]
  scenarios.run(main, autostart: false, files: files, scene: scene)
}

// The same, once this source has been packed as `dict`, with no warning.
pub fn with_packed(text: [u8], scene: fn()) {
  with_machine(() => {
    expect pack_text(text) == CommandResult {}
    scene()
  })
}

// Writes the source as s.txt, and packs it as `dict`.
pub fn pack_text(text: [u8]) -> CommandResult {
  write_file("s.txt", text)
  run_command("pack s.txt -o dict")
}

pub fn printed(lines: [Str]) -> CommandResult {
  CommandResult { stdout: lines.map(line => "{line}\n").join("") }
}

// Some word wasn't accepted.
pub fn reported(lines: [Str]) -> CommandResult { CommandResult { ..printed(lines), exit_code: 1 } }

pub fn warned(warnings: [Str]) -> CommandResult {
  CommandResult { stderr: warnings.map(warning => "spellpack: warning: {warning}\n").join("") }
}

pub fn refused(message: Str) -> CommandResult {
  CommandResult { exit_code: 2, stderr: "spellpack: {message}\n" }
}
