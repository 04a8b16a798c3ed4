// Helpers that run the real main on a simulated machine. An installation is laid out in that
// machine's working folder, which reports give as /here.
import server/scenarios { CommandResult, run_command, write_file }
import ../fixtures { lay_out }
import ../main

// Each of the `paths` is a line for `lay_out`.
pub fn with_disk(paths: [Str], scene: fn()) {
  scenarios.run(main.main, autostart: false, () => {
    for path in paths { lay_out(path) }
    scene()
  })
}

// The same, with `text` in the file `layout`.
pub fn with_layout(text: Str, paths: [Str], scene: fn()) {
  with_disk(paths, () => {
    write_file("layout", text)
    scene()
  })
}

pub fn survey(options: Str = "") -> CommandResult {
  run_command("--releases releases public {options}")
}
