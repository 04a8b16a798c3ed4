// Which finish and which retreats are offered, and why one is refused.
import server/scenarios { CommandResult, run_command, write_file }
import ../fixtures { lay_out, point }
import ./reports { commands_to }
import ./samples { halfway, through_current }
import ./scenes { survey, with_disk, with_layout }

const unmounted: [Str] = ["releases/1.0/bin/a", "releases/1.0/bin/b", "releases/2.0 -> ../mnt/2.0"]

test "a switch that stopped halfway can be finished or undone" with scenarios {
  with_disk(halfway, () => {
    expect survey().stdout == """
      Releases are mixed, and there's no table to say that they're compatible.

      Components:
        bin              1 link  on 2.0
        share/templates  1 link  stranded on 1.0

      To finish the switch to 2.0, change 1 link:
        ln -sfn -- ../releases/2.0/share/templates/letter /here/public/letter

      To retreat to 1.0, change 1 link:
        ln -sfn -- /here/releases/1.0/bin/tool /here/public/tool

      """
    downgrade = survey(each("--to 1.0", "--from 2.0")).stdout
    expect downgrade.contains("To finish the switch to 1.0")
      and downgrade.contains("To retreat to 2.0")
  })
}

test "a switch that outran the unpacking can only be undone" with scenarios {
  with_disk(through_current, () => {
    point("current", "releases/2.0")
    point("public/other", "/tmp/gone")
    fixtures.remove("releases/2.0/bin/b")
    expect survey().stdout == """
      2 public links are broken. Release 2.0 is live.

      Components:
        bin  1 link  on 2.0

      Broken links:
        /here/public/b dangles, as there's no /here/releases/2.0/bin/b
        /here/public/other dangles, as there's no /tmp/gone (no plan covers it)

      Can't finish the switch to 2.0, which has missing files:
        bin/b

      To retreat to 1.0, change 1 link:
        ln -sfn -- releases/1.0 /here/current

      """
  })
}

test "the finish is the newest release, however the vendor spells it" with scenarios {
  (names, newest, next) = each(
    ("1.8 acme-1.9 1.10 v2.0", "v2.0", "1.10"),
    ("1.1.1b2 1.1.1 1.1.1a 1.1.1w", "1.1.1w", "1.1.1a"),
    ("1.9-5-linux 2.0-beta3-linux 2.0.0-RC1-linux 2.0-linux", "2.0-linux", "2.0.0-RC1-linux"),
  )

  with_layout("bin/c public/c\n", ["public/README"], () => {
    for name in names.words() { lay_out("releases/{name}/bin/a") }
    expect survey("--layout layout") == CommandResult {
      exit_code: 3,
      stdout: """
        No public link ends in a release.

        Can't finish the switch to {newest}, which has missing files:
          bin/c

        Can't retreat to {next}, which has missing files:
          bin/c

        """,
    }
  })
}

test "each missing file is listed once, with what's in its place" with scenarios {
  with_disk(halfway, () => {
    for name in ["absent", "borrowed", "folder"] {
      lay_out("releases/1.0/bin/{name}\npublic/{name} -> /here/releases/1.0/bin/{name}")
    }

    lay_out("releases/2.0/bin/borrowed -> /here/releases/1.0/bin/tool\nreleases/2.0/bin/folder/")
    point("public/early", "/here/releases/2.0/bin/absent")
    expect survey().stdout.contains("""
      Can't finish the switch to 2.0, which has missing files:
        bin/absent
        bin/borrowed (it leads into 1.0)
        bin/folder (a folder is in its place)


      """)
  })
}

test "a release that isn't offered is named, with the reason" with scenarios {
  with_disk(halfway, () => {
    write_file("releases/1.0/FILES", "bin/tool\n")
    lay_out("releases/2.0/doc/\npublic/doc -> /here/releases/2.0/doc")
    lay_out("mine\npublic/mine -> doc/../../../mine")
    expect survey("--manifest FILES").stdout
      .contains("Can't finish the switch to 2.0, whose manifest is missing or cut short.\n")

    write_file("releases/2.0/FILES", "doc\n")
    expect survey("--manifest FILES").stdout.ends_with("""
      Can't retreat to 1.0, as these links would end in the wrong place:
        /here/public/mine

      """)
  })
}

test "a new program that never got its link is pointed out" with scenarios {
  with_disk(through_current + ["releases/1.0/bin/new"], () => {
    expect survey().stdout == """
      Release 1.0 is live.

      Components:
        bin  2 links  on 1.0

      In 1.0, these files have no public link, though their neighbors do:
        bin/new

      """
  })
}

test "current is moved if its release has been deleted, even as the only public link"
    with scenarios {
  with_disk(["releases/1.0/bin/a", "current -> releases/2.0"], () => {
    expect run_command("--releases releases current").stdout.ends_with("""
      Broken links:
        /here/current dangles, as there's no /here/releases/2.0

      To finish the switch to 1.0, change 1 link:
        ln -sfn -- releases/1.0 /here/current

      """)
  })
}

test "a link into a release whose disk isn't mounted can retreat" with scenarios {
  links = ["public/a -> ../releases/2.0/bin/a", "public/b -> ../releases/1.0/bin/b"]
  with_disk(unmounted + links, () => {
    result = survey("--from 1.0")
    expect result.exit_code == 3 and not result.stdout.contains("no plan covers it")
    expect commands_to("retreat", result.stdout)
      == ["ln -sfn -- ../releases/1.0/bin/a /here/public/a"]
  })
}

test "current is moved off a release whose disk isn't mounted" with scenarios {
  links = [
    "current -> releases/2.0",
    "public/a -> ../current/bin/a",
    "public/b -> ../current/bin/b",
  ]
  with_disk(unmounted + links, () => {
    result = survey()
    expect result.exit_code == 3 and not result.stdout.contains("no plan covers it")
    expect commands_to("finish the switch to 1.0", result.stdout)
      == ["ln -sfn -- releases/1.0 /here/current"]
  })
}

test "an unmounted release's own link isn't changed even as an operand" with scenarios {
  with_disk(unmounted + ["public/a -> ../releases/2.0/bin/a", "releases/2.0.1/bin/a"], () => {
    point("releases/2.0", "../mnt/2.0{each("", "/")}")
    expect commands_to("finish", survey(each("", "releases/2.0")).stdout)
      == ["ln -sfn -- ../releases/2.0.1/bin/a /here/public/a"]
  })
}
