// A release's folder that leads through current.
import server/scenarios { CommandResult }
import ../fixtures { point }
import ./reports { commands_to, lines_under }
import ./scenes { survey, with_disk }

// Each release's lib64 leads through current to lib.
const folder_through_current: [Str] = [
  "releases/1.0/bin/a",
  "releases/1.0/lib/a.so",
  "releases/1.0/lib64 -> ../../current/lib",
  "releases/2.0/bin/a",
  "releases/2.0/lib/a.so",
  "releases/2.0/lib64 -> ../../current/lib",
  "current -> releases/1.0",
  "public/a -> ../releases/2.0/bin/a",
  "public/lib64 -> ../current/lib64",
]

test "a file that dangles in a folder that's linked through current is missing" with scenarios {
  with_disk(folder_through_current + ["releases/2.0/lib/b.so -> b.so.2"], () => {
    expect survey() == CommandResult {
      exit_code: 3,
      stdout: """
        Releases are mixed, and there's no table to say that they're compatible.

        Components:
          bin    1 link  on 2.0
          lib64  1 link  stranded on 1.0

        Can't finish the switch to 2.0, which has missing files:
          lib64/b.so

        To retreat to 1.0, change 1 link:
          ln -sfn -- ../releases/1.0/bin/a /here/public/a

        """,
    }
  })
}

test "a folder that's linked through current is offered, unless it borrows a file" with scenarios {
  with_disk(folder_through_current, () => {
    report = survey().stdout
    expect commands_to("finish", report) == ["ln -sfn -- releases/2.0 /here/current"]
    expect commands_to("retreat", report) == ["ln -sfn -- ../releases/1.0/bin/a /here/public/a"]

    point("releases/2.0/lib/b.so", "../../1.0/lib/a.so")
    expect lines_under("Can't finish", survey().stdout) == ["lib64/b.so (it leads into 1.0)"]
  })
}

test "what dangles behind current isn't held against the release that it's not on" with scenarios {
  with_disk(folder_through_current + ["releases/2.0/lib/b.so -> b.so.2"], () => {
    point("current", "releases/2.0")
    report = survey().stdout
    expect report.starts_with("Release 2.0 is live, but it has missing files.\n")
    expect commands_to("retreat to 1.0", report) == [
      "ln -sfn -- releases/1.0 /here/current",
      "ln -sfn -- ../releases/1.0/bin/a /here/public/a",
    ]
  })
}
