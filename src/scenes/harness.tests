// Runs the real main on a simulated machine, for main.tests and the tests in this folder.
import server/scenarios { CommandResult, run_command }
import ../main as cycleff

pub data TestFile { path: Text, contents: Text }

pub fn file(path: Str, contents: Str) -> TestFile { TestFile { path, contents } }
pub fn in_study(name: Str, contents: Str) -> TestFile { file("study/{name}", contents) }

// Plays the scene on a machine that has the program and these files.
pub fn with_files(given: [TestFile], scene: fn()) {
  files = given.map(own => (own.path[..], own.contents.bytes))
  scenarios.run(cycleff.main, autostart: false, files: files, scene)
}

// A scene of just one command.
pub fn expect_result(given: [TestFile], command: Str, expected: CommandResult) {
  with_files(given, () => { expect run_command(command) == expected })
}

pub fn printed(stdout: Str) -> CommandResult { CommandResult { stdout } }

pub fn refused(exit_code: Int, message: Str) -> CommandResult {
  CommandResult { exit_code, stderr: "cycleff: {message}\n" }
}

pub fn expect_ranking(study: [TestFile], options: Str, expected: Str) {
  command = "rank study --lower 3 --upper 4.2 --max-gap 600 --gain-error 10 --offset-error 0"
  expect_result(study, "{command} {options}", printed(expected))
}

// The rows have spaces or newlines between them.
pub fn expect_cycles(rows: Str, options: Str, expected: Str) {
  log = file("log.csv", "time_s,current_a,voltage_v\n{rows.words().list().join("\n")}\n")
  command = "cycles log.csv --lower 3 --upper 4 --max-gap 64"
  expect_result([log], "{command} {options}", printed(expected))
}

// Runs the command with `--formats testers.ini`, which holds `ini`.
pub fn expect_with_formats(ini: Str, given: [TestFile], command: Str, expected: CommandResult) {
  expect_result(given + [file("testers.ini", ini)], "{command} --formats testers.ini", expected)
}
