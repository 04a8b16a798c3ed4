// These tests run the real main on a simulated machine.
import server/scenarios { CommandResult, main_host, run_command }
import ./fixtures { lay_out }

// The programs have been switched to 2.0, and their templates haven't.
const halfway = """
  /r/1.0/bin/tool
  /r/1.0/share/templates/letter
  /r/2.0/bin/tool
  /r/2.0/share/templates/letter
  /pub/tool -> /r/2.0/bin/tool
  /pub/letter -> ../r/1.0/share/templates/letter
  """

fn with_installation(layout: Str, scene: fn()) {
  scenarios.run(main, autostart: false, () => {
    lay_out(layout)
    scene()
  })
}

test "each link is listed with its release" with scenarios {
  with_installation(halfway, () => {
    expect run_command("--releases /r /pub").stdout.ends_with("""
      Public links:
        /pub/letter ends in 1.0, at /r/1.0/share/templates/letter
        /pub/tool ends in 2.0, at /r/2.0/bin/tool

      """)
  })
}

fn expect_refusal(arguments: Str, message: Str) {
  expect run_command(arguments)
    == CommandResult { exit_code: 2, stderr: "which-release: {message}\n" }
}

test "a command line that doesn't fit the disk is refused" with scenarios {
  with_installation(halfway, () => {
    expect_refusal("--releases /x /pub", "/x isn't a folder with releases in it")
    expect_refusal("--releases /pub /pub", "/pub isn't a folder with releases in it")
    expect_refusal("--releases /r /x", "/x is neither a folder nor a link")
    expect_refusal("--releases /r /r/1.0/bin", "/r/1.0/bin is inside a release, so it isn't public")
  })
}

test "what can't be read isn't taken to be missing" with scenarios {
  with_installation(halfway, () => {
    main_host().edit_disk(disk => { disk.denied = ["/r/2.0/bin/tool"] })
    expect_refusal("--releases /r /pub", `"/r/2.0/bin/tool": access is denied`)
  })
}
