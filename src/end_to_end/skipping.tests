// Links and folders that --skip leaves out.
import file_details
import server/scenarios { CommandResult, main_host, write_file }
import ../fixtures { lay_out, point }
import ./reports { commands_to, lines_under }
import ./samples { link_to, no_links, switched, through_current, usual_layout, with_usual_layout }
import ./scenes { expect_clean, expect_refusal, skip_options, survey, with_disk }

const foreign_link: [Str] = ["public/bin/node -> /nowhere/node", "shortcut -> public/bin"]

const foreign_folders: [Str] = [
  "public/other/deep/x -> gone",
  "public/other2/y -> gone",
  "public/other/private/",
]

const only_files: [Str] = no_links + ["public/bin/README"]

test "another program's link can be skipped, however its place is spelled" with scenarios {
  place = each("public/bin/node", "/here/public/bin/node", "shortcut/node", "public/bin/node/")
  with_disk(switched + foreign_link, () => {
    expect survey().exit_code == 3
    expect_clean("--skip {place}")
    expect lines_under("Public links:", survey("--skip {place} --links").stdout)
      == ["a", "b"].map(it => {
        "/here/public/bin/{it} ends in 2.0, at /here/releases/2.0/bin/{it}"
      })
  })
}

test "skipping a link to its folder, or a shorter name, doesn't skip a link" with scenarios {
  with_disk(switched + foreign_link, () => {
    result = survey("--skip {each("shortcut", "shortcut/", "public/bin/no")}")
    expect result.exit_code == 3 and result == survey()
  })
}

test "a link that's kept on an old release puts none in use, and no plan moves it" with scenarios {
  with_disk(switched + ["public/bin/a-1.0 -> ../../releases/1.0/bin/a"], () => {
    expect_clean("--skip public/bin/a-1.0")
    link_to("1.0", "bin/b")
    expect survey("--skip public/bin/a-1.0") == CommandResult {
      exit_code: 3,
      stdout: """
        Releases are mixed, and the component bin is split between them.

        Components:
          bin  1 link  stranded on 1.0
          bin  1 link  on 2.0

        To finish the switch to 2.0, change 1 link:
          ln -sfn -- ../../releases/2.0/bin/b /here/public/bin/b

        To retreat to 1.0, change 1 link:
          ln -sfn -- ../../releases/1.0/bin/a /here/public/bin/a

        """,
    }
  })
}

test "the search doesn't go into a skipped folder" with scenarios {
  with_disk(switched + foreign_folders, () => {
    file_details.chmod("public/other/private", 0)
    expect survey().exit_code == 2
    result = survey("--skip public/other")
    expect result.exit_code == 3
    expect result.stdout.starts_with("1 public link is broken. Release 2.0 is live.\n")
    expect_clean("--skip public/other --skip public/other2{each("", "/", "/.")}")
  })
}

test "it's no error to skip a file, a place where there's nothing, or one place twice"
    with scenarios {
  with_disk(only_files, () => {
    skipped: List<Text> = ["public/README", "public/no/such/place", "public/bin", "public/bin"]
    expect survey(skip_options(skipped))
      == CommandResult { exit_code: 3, stdout: "No public link ends in a release.\n" }
  })
}

test "an operand that's at or below a skipped place is refused" with scenarios {
  (arguments, operand) = each(
    ("--skip ./public public", "public"),
    ("--skip nothing --skip public public/bin", "public/bin"),
    ("--skip public/bin shortcut", "public/bin"),
    ("--skip public shortcut", "public/bin"),
    ("--skip shortcut shortcut", "shortcut"),
    ("--skip shortcut/node public public/bin/node", "public/bin/node"),
    ("--skip public public/no/such/place", "public/no/such/place"),
    ("--skip / public", "public"),
  )

  with_disk(only_files + foreign_link, () => {
    expect_refusal(
      "--releases releases {arguments}",
      "/here/{operand} is skipped, so it can't be surveyed",
    )
  })
}

test "a place inside a release can't be skipped" with scenarios {
  (spelled, place) = each(
    ("releases/1.0/bin", "releases/1.0/bin"),
    ("releases/1.0", "releases/1.0"),
    ("releases/1.0/no/such/place", "releases/1.0/no/such/place"),
    ("releases/1.0/bin/a/b", "releases/1.0/bin/a/b"),
    ("current/bin/a", "releases/2.0/bin/a"),
    ("current/.", "releases/2.0"),
    ("releases/3.0", "releases/3.0"),
    ("releases/3.0/bin", "disk/bin"),
  )

  links: [Str] = ["current -> releases/2.0", "releases/3.0 -> ../disk", "disk/"]
  with_disk(only_files + links, () => {
    expect_refusal(
      "--releases releases --skip {spelled} public",
      "/here/{place} is inside a release, so --skip can't name it",
    )
  })
}

test "a link into a release, and the folder that holds the releases, can be skipped"
    with scenarios {
  with_disk(switched + ["current -> releases/1.0", "releases/own/x -> gone"], () => {
    expect_clean(". --skip current{each("", "/")} --skip releases")
  })
}

test "a way to a skipped place that can't be read is only let off in a skipped folder"
    with scenarios {
  with_disk(switched + ["private/way -> ../public/bin"], () => {
    file_details.chmod("private", 0)
    expect_refusal(
      "--releases releases --skip private/way/a public",
      `"/here/private/way": access is denied`,
    )
    expect_clean("--skip private/way/a --skip private")
  })
}

test "a link that leads through a skipped one is judged, and is moved without it" with scenarios {
  (way, skipped, target) = each(
    ("public/bin/old -> ../../releases/1.0/bin/b", "public/bin/old", "old"),
    ("public/other/old -> ../../releases/1.0", "public/other", "../other/old/bin/b"),
    ("stable -> releases/1.0", "stable", "../../stable/bin/b"),
    ("current -> releases/1.0", "current", "../../current/bin/b"),
    ("current -> releases/0.9", "current", "../../current/bin/b"),
    ("releases/current -> 1.0", "releases", "../../releases/current/bin/b"),
    ("no-current", "current", "../../current/bin/b"),
  )

  with_disk(switched + [way, "public/bin/b -> {target}"], () => {
    mend = "ln -sfn -- ../../releases/2.0/bin/b /here/public/bin/b"
    expect not commands_to("finish", survey().stdout).has(mend)
    result = survey("--skip {skipped}")
    expect result.exit_code == 3 and commands_to("finish", result.stdout) == [mend]
  })
}

test "a shared link before a skipped one is flipped, and one after it isn't" with scenarios {
  links = ["current -> kept", "kept -> old", "old -> releases/1.0"]
  with_disk(switched + links, () => {
    point("public/bin/b", "../../current/bin/b")
    expect commands_to("finish", survey("--skip kept").stdout)
      == ["ln -sfn -- releases/2.0 /here/current"]
    expect commands_to("finish", survey("--skip current").stdout)
      == ["ln -sfn -- ../../releases/2.0/bin/b /here/public/bin/b"]
  })
}

test "a release whose own file needs a skipped current to move isn't offered" with scenarios {
  with_disk(switched + ["releases/1.0/real", "releases/2.0/real"], () => {
    lay_out(each("", "current -> releases/1.0"))
    point("releases/2.0/bin/b", "../../../current/real")
    expect commands_to("finish", survey().stdout) == ["ln -sfn -- releases/2.0 /here/current"]
    expect survey("--skip current").stdout
      .contains("Can't finish the switch to 2.0, which has missing files:\n  bin/b")
  })
}

test "a skipped link to a dropped file isn't removed" with scenarios {
  with_disk(switched + ["releases/1.0/bin/old"], () => {
    link_to("1.0", "bin/b bin/old")
    write_file("releases/1.0/FILES", "bin/old\n")
    write_file("releases/2.0/FILES", "bin/a\n")
    mend = "ln -sfn -- ../../releases/2.0/bin/b /here/public/bin/b"
    expect commands_to("finish", survey("--manifest FILES").stdout)
      == [mend, "rm -- /here/public/bin/old"]
    expect commands_to("finish", survey("--manifest FILES --skip public/bin/old").stdout) == [mend]
  })
}

test "a line of the layout is refused if its place is skipped, whatever is there" with scenarios {
  (holder, skipped) = each(
    ("public/share/tpl -> ../../releases/1.0/share/tpl", "public/share/tpl"),
    ("public/share/tpl", "public/share/tpl"),
    ("public/share/", "public/share/tpl"),
    ("public/share/", "public/share"),
    ("public/", "public/share/tpl"),
    ("public/", "public/share"),
    ("public/share -> gone", "public/share"),
    ("public/share -> other/gone", "public/other"),
  )

  with_usual_layout([holder], () => {
    link_to("2.0", "bin/a bin/b")
    expect_refusal(
      "--releases releases --layout layout --skip {skipped} public",
      "line 2 of the layout: the search for public links wouldn't reach its place",
    )
  })
}

test "a skipped link may be beside the layout's places, or on the way to one" with scenarios {
  with_usual_layout(["public/real/", "public/share -> real"], () => {
    link_to("2.0", "bin/a")
    link_to("1.0", "bin/b")
    write_file("layout", "{usual_layout}bin/b -\n")
    report = survey("--layout layout --skip public/bin/b --skip public/share").stdout
    expect report.starts_with("1 public link is missing. Release 2.0 is live.\n")
    expect commands_to("finish", report)
      == ["ln -sT -- ../../releases/2.0/share/tpl /here/public/real/tpl"]
  })
}

test "a skipped place that can't even be looked at doesn't stop the survey" with scenarios {
  with_disk(through_current + ["public/mount/"], () => {
    expected = survey()
    main_host().edit_disk(disk => { disk.denied = ["public/mount"] })
    expect survey().exit_code == 2
    expect survey("--skip public/mount") == expected
  })
}
