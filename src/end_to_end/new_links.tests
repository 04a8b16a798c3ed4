// The links that a plan makes for a layout, and the places that block it.
import server/scenarios { CommandResult, write_file }
import ../fixtures { point }
import ./reports { commands_to }
import ./samples { link_to, no_links, usual_layout, usual_releases, with_usual_layout }
import ./scenes { survey, with_layout }

test "links that weren't remade are made through current, whichever way I go" with scenarios {
  with_usual_layout(["current -> releases/2.0", "public/bin/a -> ../../current/bin/a"], () => {
    expect survey("--layout layout") == CommandResult {
      exit_code: 3,
      stdout: """
        2 public links are missing. Release 2.0 is live.

        Components:
          bin  1 link  on 2.0

        Missing links:
          /here/public/bin/b, for bin/b
          /here/public/share/tpl, for share/tpl

        To finish the switch to 2.0, change 2 links:
          mkdir -p -- /here/public/share
          ln -sT -- ../../current/bin/b /here/public/bin/b
          ln -sT -- ../../current/share/tpl /here/public/share/tpl

        To retreat to 1.0, change 3 links:
          mkdir -p -- /here/public/share
          ln -sfn -- releases/1.0 /here/current
          ln -sT -- ../../current/bin/b /here/public/bin/b
          ln -sT -- ../../current/share/tpl /here/public/share/tpl

        """,
    }
  })
}

test "a new link goes through a current that will lead to the destination, or else straight there"
    with scenarios {
  (currents, way) = each(
    ("public/", "releases/2.0"),
    ("current -> releases/1.0", "releases/2.0"),
    ("current -> releases/2.0/bin", "releases/2.0"),
    ("current -> releases/2.0", "current"),
    ("current -> releases/1.0,releases/current -> 2.0", "releases/current"),
    ("current -> releases/2.0,releases/current -> 2.0", "current"),
    ("public/other -> ../releases/current/bin/a", "releases/current"),
  )

  with_usual_layout(currents.split(',').list(), () => {
    link_to("2.0", "bin/a share/tpl")
    expect commands_to("finish", survey("--layout layout").stdout)
      .has("ln -sT -- ../../{way}/bin/b /here/public/bin/b")
  })
}

test "the layout may call for current itself" with scenarios {
  with_layout("bin/b public/b\n. current", usual_releases + ["public/"], () => {
    link_to("2.0", "bin/a")
    expect commands_to("finish", survey("--layout layout .").stdout)
      == ["ln -sT -- releases/2.0 /here/current", "ln -sT -- ../current/bin/b /here/public/b"]
  })
}

test "only the absent folders that get a link are named, each once" with scenarios {
  with_layout(
    "bin/* public/z/deep\nshare public/z/share\nbin/a public/y/x/a",
    usual_releases,
    () => {
      link_to("2.0", "bin/a")
      expect commands_to("finish", survey("--layout layout").stdout)
          .filter(it => it.starts_with("mkdir"))
        == ["y/x", "z", "z/deep"].map(folder => "mkdir -p -- /here/public/{folder}")
    },
  )
}

test "with no links left, the newest release is the finish, and the one before it the retreat"
    with scenarios {
  with_usual_layout(["public/"], () => {
    result = survey("--layout layout")
    expect result.exit_code == 3
    expect result.stdout.starts_with("No public link ends in a release.\n\nTo finish")
    for (goal, release) in [("finish the switch to", "2.0"), ("retreat to", "1.0")] {
      expect result.stdout.contains("""
        To {goal} {release}, change 3 links:
          mkdir -p -- /here/public/bin
          mkdir -p -- /here/public/share
          ln -sT -- ../../releases/{release}/bin/a /here/public/bin/a
          ln -sT -- ../../releases/{release}/bin/b /here/public/bin/b
          ln -sT -- ../../releases/{release}/share/tpl /here/public/share/tpl

        """)
    }
  })
}

test "a place that's taken blocks both plans, until the layout leaves it out" with scenarios {
  holder = each("", "/", " -> ../../layout", " -> ../../releases/2.0/bin/a")
  with_usual_layout(["public/bin/b{holder}"], () => {
    link_to("2.0", "bin/a share/tpl")
    result = survey("--layout layout")
    expect result.exit_code == 3
    expect result.stdout.starts_with("1 public link is missing. Release 2.0 is live.\n")
    expect result.stdout.ends_with("""
      Missing links:
        /here/public/bin/b, for bin/b (the place is taken)

      Can't finish the switch to 2.0, as these places are taken:
        /here/public/bin/b

      Can't retreat to 1.0, as these places are taken:
        /here/public/bin/b

      """)
    write_file("layout", "{usual_layout}bin/b -\n")
    expect survey("--layout layout").exit_code == 0
  })
}

test "a file on the way takes a place, and a link into a release has it refused" with scenarios {
  with_usual_layout(["public/share"], () => {
    link_to("2.0", "bin/a bin/b")
    result = survey("--layout layout")
    expect result.exit_code == 3
    expect result.stdout.contains("/here/public/share/tpl, for share/tpl (the place is taken)")

    point("public/share", "../releases/2.0/share")
    refused = survey("--layout layout")
    expect refused.exit_code == 2 and refused.stderr.contains("line 2 of the layout")
  })
}

test "a plan isn't offered if it would move the way to a place" with scenarios {
  paths = ["public/etc/", "releases/1.0/etc -> ../../public/etc", "releases/2.0/etc/"]
  with_layout("bin/a public/way/a", usual_releases + paths, () => {
    point("public/way", "../releases/1.0/etc")
    link_to("1.0", "bin/a")
    expect survey("--layout layout --to 2.0").stdout
      .contains("to 2.0, as these links would end in the wrong place:\n  /here/public/etc/a\n")
  })
}

test "a refusal for missing files or the manifest comes before one for a taken place"
    with scenarios {
  with_layout("bin/a public/README  # This place is taken.\n./bin/c public/c\n", no_links, () => {
    expect survey("--layout layout") == CommandResult {
      exit_code: 3,
      stdout: """
        No public link ends in a release.

        Can't finish the switch to 2.0, which has missing files:
          bin/c

        Can't retreat to 1.0, which has missing files:
          bin/c

        """,
    }

    expect survey("--layout layout --manifest FILES").stdout
      .contains("to 2.0, whose manifest is missing")
  })
}

test "no link has to change if the layout keeps out its only match" with scenarios {
  with_layout("bin/* public/bin\nbin/a -\n", no_links + ["releases/3.0/bin/a"], () => {
    expect survey("--layout layout --from 3.0") == CommandResult {
      exit_code: 3,
      stdout: """
        No public link ends in a release.

        No link has to change to finish the switch to 2.0.

        No link has to change to retreat to 3.0.

        """,
    }
  })
}
