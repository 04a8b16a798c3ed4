// Bookmarks and numbered aliases, which a plan has to leave as they are.
import server/scenarios { run_command }
import ../fixtures { lay_out, point }
import ./reports { commands_to }
import ./samples { switched, two_releases }
import ./scenes { survey, with_disk }

const with_bookmark = [
  "current -> releases/2.0",
  "previous -> releases/1.0",
  "public/a -> ../current/bin/a",
  "public/b -> ../current/bin/b",
]

test "a bookmark isn't a stranded link, and a link through it is moved without it" with scenarios {
  with_disk(two_releases + with_bookmark, () => {
    expect run_command("--releases releases .").exit_code == 0
    point("public/b", "../previous/bin/b")
    result = run_command("--releases releases .")
    expect result.exit_code == 3
    expect commands_to("finish", result.stdout)
      == ["ln -sfn -- ../releases/2.0/bin/b /here/public/b"]
  })
}

test "a numbered alias isn't pointed at a release with other numbers" with scenarios {
  links = [
    "releases/v1 -> 1.0",
    "releases/v2 -> 2.0",
    "public/a -> ../releases/v2/bin/a",
    "public/b -> ../releases/v1/bin/b",
  ]

  with_disk(two_releases + links, () => {
    report = survey().stdout
    expect commands_to("finish", report) == ["ln -sfn -- ../releases/2.0/bin/b /here/public/b"]
    expect commands_to("retreat", report) == ["ln -sfn -- ../releases/1.0/bin/a /here/public/a"]
  })
}

test "a numbered alias moves within its own series" with scenarios {
  series = two_releases.map(path => path.replace("1.0", "1.4").replace("2.0", "1.5"))
  with_disk(series, () => {
    lay_out("releases/v1 -> 1.4")
    lay_out("public/a -> ../releases/1.5/bin/a\npublic/b -> ../releases/v1/bin/b")
    expect commands_to("finish", survey().stdout) == ["ln -sfn -- 1.5 /here/releases/v1"]
  })
}

test "a bookmark or an alias that's an operand is moved like any public link" with scenarios {
  (name, prefix) = each(("previous", "releases/"), ("releases/previous", ""), ("releases/v1", ""))
  with_disk(switched, () => {
    lay_out("{name} -> {prefix}1.0\npublic/bin/b -> ../../{name}/bin/b")
    result = survey(name)
    expect result.exit_code == 3
    expect commands_to("finish", result.stdout) == ["ln -sfn -- {prefix}2.0 /here/{name}"]
  })
}

test "previous is only a bookmark if it's a link, in or beside the releases' folder"
    with scenarios {
  name = each("public/previous", "previous/root", "stable")
  with_disk(switched, () => {
    lay_out("{name} -> /here/releases/1.0")
    expect commands_to("finish", run_command("--releases releases .").stdout)
      == ["ln -sfn -- /here/releases/2.0 /here/{name}"]
  })
}

test "previous is a bookmark beside a link to the releases' folder too" with scenarios {
  with_disk(two_releases + ["public/a -> ../releases/2.0/bin/a"], () => {
    lay_out("/opt/releases -> /here/releases\n/opt/previous -> releases/1.0")
    expect run_command("--releases /opt/releases{each("", "/")} /opt .").exit_code == 0
  })
}
