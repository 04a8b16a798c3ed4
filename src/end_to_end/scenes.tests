// Helpers that run the real main on a simulated machine. An installation is laid out in that
// machine's working folder, which reports give as /here.
import server/scenarios { CommandResult, run_command, write_file }
import ../fixtures { lay_out }
import ../main

// Each of the `paths` is a line for `lay_out`.
pub fn with_disk(paths: [Str], scene: fn()) {
  scenarios.run(main.main, autostart: false, () => {
    for path in paths { lay_out(path) }
    scene()
  })
}

// The same, with `text` in the file `layout`.
pub fn with_layout(text: Str, paths: [Str], scene: fn()) {
  with_disk(paths, () => {
    write_file("layout", text)
    scene()
  })
}

pub fn survey(options: Str = "") -> CommandResult {
  run_command("--releases releases public {options}")
}

pub fn skip_options(paths: [Text]) -> Text { paths.map(path => "--skip {path}").join(" ") }

pub fn expect_verdict(options: Str, exit_code: u8, headline: Str) {
  result = survey(options)
  expect result.stdout.lines()[0] == headline
  expect result.exit_code == exit_code
}

pub fn expect_refusal(arguments: Str, message: Str) {
  expect run_command(arguments)
    == CommandResult { exit_code: 2, stderr: "which-release: {message}\n" }
}

const clean_report = "Release 2.0 is live.\n\nComponents:\n  bin  2 links  on 2.0\n"

pub fn expect_clean(options: Str) {
  expect survey(options) == CommandResult { exit_code: 0, stdout: clean_report }
}
