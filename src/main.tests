// These tests run the real main on a simulated machine.
import server/scenarios { CommandResult, run_command, write_file }
import ./end_to_end/reports { commands_to }
import ./end_to_end/samples { halfway, switched, through_current }
import ./end_to_end/scenes { expect_refusal, expect_verdict, survey, with_disk, with_layout }
import ./fixtures { lay_out, point }

test "each link is listed with its release" with scenarios {
  with_disk(halfway, () => {
    expect survey("--links").stdout.contains("""
      Public links:
        /here/public/letter ends in 1.0, at /here/releases/1.0/share/templates/letter
        /here/public/tool ends in 2.0, at /here/releases/2.0/bin/tool

      """)
  })
}

test "a switch that stopped halfway can be finished or undone" with scenarios {
  with_disk(halfway, () => {
    expect survey().stdout == """
      Releases are mixed, and there's no table to say that they're compatible.

      Components:
        bin              1 link  on 2.0
        share/templates  1 link  stranded on 1.0

      To finish the switch to 2.0, change 1 link:
        ln -sfn -- ../releases/2.0/share/templates/letter /here/public/letter

      To retreat to 1.0, change 1 link:
        ln -sfn -- /here/releases/1.0/bin/tool /here/public/tool

      """
    downgrade = survey(each("--to 1.0", "--from 2.0")).stdout
    expect downgrade.contains("To finish the switch to 1.0")
      and downgrade.contains("To retreat to 2.0")
  })
}

test "a switch that outran the unpacking can only be undone" with scenarios {
  with_disk(through_current, () => {
    point("current", "releases/2.0")
    point("public/other", "/tmp/gone")
    fixtures.remove("releases/2.0/bin/b")
    expect survey().stdout == """
      2 public links are broken. Release 2.0 is live.

      Components:
        bin  1 link  on 2.0

      Broken links:
        /here/public/b dangles, as there's no /here/releases/2.0/bin/b
        /here/public/other dangles, as there's no /tmp/gone (no plan covers it)

      Can't finish the switch to 2.0, which has missing files:
        bin/b

      To retreat to 1.0, change 1 link:
        ln -sfn -- releases/1.0 /here/current

      """
  })
}

test "each missing file is listed once, with what's in its place" with scenarios {
  with_disk(halfway, () => {
    for name in ["absent", "borrowed", "folder"] {
      lay_out("releases/1.0/bin/{name}\npublic/{name} -> /here/releases/1.0/bin/{name}")
    }

    lay_out("releases/2.0/bin/borrowed -> /here/releases/1.0/bin/tool\nreleases/2.0/bin/folder/")
    point("public/early", "/here/releases/2.0/bin/absent")
    expect survey().stdout.contains("""
      Can't finish the switch to 2.0, which has missing files:
        bin/absent
        bin/borrowed (it leads into 1.0)
        bin/folder (a folder is in its place)


      """)
  })
}

test "a release that isn't offered is named, with the reason" with scenarios {
  with_disk(halfway, () => {
    write_file("releases/1.0/FILES", "bin/tool\n")
    lay_out("releases/2.0/doc/\npublic/doc -> /here/releases/2.0/doc")
    lay_out("mine\npublic/mine -> doc/../../../mine")
    expect survey("--manifest FILES").stdout
      .contains("Can't finish the switch to 2.0, whose manifest is missing or cut short.\n")

    write_file("releases/2.0/FILES", "doc\n")
    expect survey("--manifest FILES").stdout.ends_with("""
      Can't retreat to 1.0, as these links would end in the wrong place:
        /here/public/mine

      """)
  })
}

test "a new program that never got its link is pointed out" with scenarios {
  with_disk(through_current + ["releases/1.0/bin/new"], () => {
    expect survey().stdout == """
      Release 1.0 is live.

      Components:
        bin  2 links  on 1.0

      In 1.0, these files have no public link, though their neighbors do:
        bin/new

      """
  })
}

test "the first line and the exit code give the verdict" with scenarios {
  with_disk(halfway, () => {
    expect_verdict(
      "",
      3,
      "Releases are mixed, and there's no table to say that they're compatible.",
    )
    write_file("table", "bin share/templates\n1.0 2.0\n")
    expect_verdict(
      "--table table",
      3,
      "Releases are mixed, and no row of the table allows the mixture.",
    )
    write_file("table", "bin share/templates\n2.0 1.0\n")
    expect_verdict("--table table", 1, "Releases are mixed, as line 2 of the table allows.")
    point("public/other", "gone")
    expect_verdict(
      "--table table",
      3,
      "1 public link is broken. Releases are mixed, as line 2 of the table allows.",
    )
    fixtures.remove("public/other")
    point("public/tool", "/here/releases/1.0/bin/tool")
    expect_verdict("", 0, "Release 1.0 is live.")
    point("public/tool", "tool")
    expect_verdict("", 3, "1 public link is broken. Release 1.0 is live.")
  })
}

test "a stranded link is found under whichever operand it is" with scenarios {
  with_disk(through_current, () => {
    lay_out(
      "first/\nsecond/\nthird/\n{each("first", "second", "third")}/a -> /here/releases/2.0/bin/a"
    )
    expect_verdict(
      "first second third",
      3,
      "Releases are mixed, and the component bin is split between them.",
    )
  })
}

test "a command line that doesn't fit the disk is refused" with scenarios {
  with_disk(halfway, () => {
    write_file("table", "bin lib\n1.0\n")
    expect_refusal(
      "--releases releases --table table public",
      "line 2 of the table: a row needs one cell for each column",
    )
    expect_refusal("--releases releases --table gone public", "there's no table at /here/gone")
    expect_refusal("--releases releases --to 3.0 public", "there's no release named 3.0")
    expect run_command("--releases releases --from 1.0 --to 1.0 public").exit_code == 2
    expect_refusal(
      "--releases releases public releases/1.0",
      "/here/releases/1.0 is inside a release, so it isn't public",
    )
    expect_refusal("--releases x public", "/here/x isn't a folder with releases in it")
    expect_refusal("--releases public public", "/here/public isn't a folder with releases in it")
    expect_refusal("--releases releases x", "/here/x is neither a folder nor a link")
    expect_refusal(
      "--releases releases releases/1.0/bin",
      "/here/releases/1.0/bin is inside a release, so it isn't public",
    )
    lay_out("releases/store/3.0/\nreleases/3.0 -> store/3.0")
    expect_refusal(
      "--releases releases public",
      "can't tell 3.0 from store, as one is inside the other",
    )
  })
}

test "two dots in a target don't hide that a component is split" with scenarios {
  with_disk(halfway + ["/mnt/bin/helper", "/mnt/lib/x", "releases/3.0 -> /mnt"], () => {
    point("public/helper", "/here/releases/3.0/lib/../bin/helper")
    write_file("table", "bin lib share\n2.0 3.0 1.0\n")
    expect_verdict(
      "--table table",
      3,
      "Releases are mixed, and the component bin is split between them.",
    )
  })
}

test "a linked folder doesn't hide that a component below it is split" with scenarios {
  with_disk(halfway + ["public/share -> /here/releases/2.0/share"], () => {
    write_file("table", "bin share\n2.0 1.0,2.0\n")
    expect_verdict(
      "--table table",
      3,
      "Releases are mixed, and the component share is split between them.",
    )
  })
}

test "current is moved if its release has been deleted, even as the only public link"
    with scenarios {
  with_disk(["releases/1.0/bin/a", "current -> releases/2.0"], () => {
    expect run_command("--releases releases current").stdout.ends_with("""
      Broken links:
        /here/current dangles, as there's no /here/releases/2.0

      To finish the switch to 1.0, change 1 link:
        ln -sfn -- releases/1.0 /here/current

      """)
  })
}

test "all isn't well while the live release lacks a file that its manifest lists" with scenarios {
  with_disk(switched, () => {
    lay_out("releases/1.0/lib/core.so")
    for release in ["1.0", "2.0"] {
      write_file("releases/{release}/FILES", "bin/a\nbin/b\nlib/core.so\n")
    }

    expect survey("--manifest FILES") == CommandResult {
      exit_code: 3,
      stdout: """
        Release 2.0 is live, but it has missing files.

        Components:
          bin  2 links  on 2.0

        Missing files:
          lib/core.so

        Can't finish the switch to 2.0, which has missing files:
          lib/core.so

        To retreat to 1.0, change 2 links:
          ln -sfn -- ../../releases/1.0/bin/a /here/public/bin/a
          ln -sfn -- ../../releases/1.0/bin/b /here/public/bin/b

        """,
    }

    mistyped = survey("--manifest FILE")
    expect mistyped.exit_code == 3
    expect mistyped.stdout.starts_with(
      "Release 2.0 is live, but its manifest is missing or cut short.\n"
    )
  })
}

test "all isn't well while a linked folder of the live release leads into another" with scenarios {
  with_disk(switched, () => {
    lay_out("current -> releases/1.0\npublic/tpl -> ../releases/2.0/share/tpl")
    for release in ["1.0", "2.0"] {
      lay_out("releases/{release}/data/t")
      lay_out("releases/{release}/share/tpl/t -> ../../../../current/data/t")
    }

    result = survey()
    expect result.exit_code == 3
    expect result.stdout.starts_with("Release 2.0 is live, but it has missing files.\n")
    expect result.stdout.ends_with("""
      Missing files:
        share/tpl/t (it leads into 1.0)

      To finish the switch to 2.0, change 1 link:
        ln -sfn -- releases/2.0 /here/current

      """)
    point("current", "releases/2.0")
    expect survey().exit_code == 0
  })
}

const unmounted: [Str] = ["releases/1.0/bin/a", "releases/1.0/bin/b", "releases/2.0 -> ../mnt/2.0"]

test "a link into a release whose disk isn't mounted can retreat" with scenarios {
  links = ["public/a -> ../releases/2.0/bin/a", "public/b -> ../releases/1.0/bin/b"]
  with_disk(unmounted + links, () => {
    result = survey("--from 1.0")
    expect result.exit_code == 3 and not result.stdout.contains("no plan covers it")
    expect commands_to("retreat", result.stdout)
      == ["ln -sfn -- ../releases/1.0/bin/a /here/public/a"]
  })
}

test "current is moved off a release whose disk isn't mounted" with scenarios {
  links = [
    "current -> releases/2.0",
    "public/a -> ../current/bin/a",
    "public/b -> ../current/bin/b",
  ]
  with_disk(unmounted + links, () => {
    result = survey()
    expect result.exit_code == 3 and not result.stdout.contains("no plan covers it")
    expect commands_to("finish the switch to 1.0", result.stdout)
      == ["ln -sfn -- releases/1.0 /here/current"]
  })
}

test "an unmounted release's own link isn't changed even as an operand" with scenarios {
  with_disk(unmounted + ["public/a -> ../releases/2.0/bin/a", "releases/2.0.1/bin/a"], () => {
    point("releases/2.0", "../mnt/2.0{each("", "/")}")
    expect commands_to("finish", survey(each("", "releases/2.0")).stdout)
      == ["ln -sfn -- ../releases/2.0.1/bin/a /here/public/a"]
  })
}

test "the column ./bin means bin" with scenarios {
  with_disk(halfway, () => {
    write_file("table", "./bin ./share/templates\n2.0 1.0\n")
    expect_verdict("--table table", 1, "Releases are mixed, as line 2 of the table allows.")
    write_file("table", "./bin bin\n1.0 1.0\n")
    expect_refusal(
      "--releases releases --table table public",
      "line 1 of the table: two columns cover the same component",
    )
  })
}

// One of the public links is in the releases' folder.
const public_among_releases: [Str] = [
  "acme/1.0/bin/a",
  "acme/1.0/tpl/t",
  "acme/2.0/bin/a",
  "acme/2.0/tpl/t",
  "acme/pub/t -> ../1.0/tpl/t",
  "bin/a -> ../acme/2.0/bin/a",
  "shortcut -> acme",
]

test "the releases' folder is refused as an operand, and a folder in it isn't" with scenarios {
  with_disk(public_among_releases, () => {
    expect_refusal(
      "--releases acme {each("acme bin", "shortcut bin", "bin/../acme/. bin", "bin ./acme/")}",
      "/here/acme is the releases' folder, so give the links or folders in it instead",
    )

    result = run_command("--releases acme acme/pub bin")
    expect result.exit_code == 3 and result.stdout.contains("tpl  1 link  stranded on 1.0")
  })
}

test "whatever folder an operand stands for, a stranded link in it never gets an all-clear"
    with scenarios {
  folder =
    each("/", "/opt", "/opt/r", "/opt/r/pub", "/opt/r/pub/deep", "/opt/r/2.0", "/mnt", "/mnt/3")
  with_disk(["/opt/r/1.0/a", "/opt/r/2.0/a", "/opt/r/pub/deep/", "/pub/a -> /opt/r/2.0/a"], () => {
    lay_out("/mnt/3/a\n/opt/r/3.0 -> /mnt/3\n/releases -> opt/r\n/way -> {folder}\n/far -> way")
    lay_out("{folder}/stranded -> /opt/r/1.0/a\n{folder}/sub/")
    operand = each(copy folder, "{folder}/", "{folder}/sub/..", "/way", "/way/.", "/far")
    result = run_command("--releases {each("/opt/r", "/releases")} /pub {operand}")

    // A link into a release, or deep into what may be one, is public and stands for no folder.
    is_link = operand == "/way" or operand == "/far"
    is_refused = match folder {
      "/opt/r" => true
      "/opt/r/2.0" | "/mnt/3" => not is_link
      "/opt/r/pub/deep" => is_link
      else => false
    }

    expect result.exit_code == if is_refused { 2 } else { 3 }
    expect result.stdout.is_empty() == is_refused
  })
}

test "the finish is the newest release, however the vendor spells it" with scenarios {
  (names, newest, next) = each(
    ("1.8 acme-1.9 1.10 v2.0", "v2.0", "1.10"),
    ("1.1.1b2 1.1.1 1.1.1a 1.1.1w", "1.1.1w", "1.1.1a"),
    ("1.9-5-linux 2.0-beta3-linux 2.0.0-RC1-linux 2.0-linux", "2.0-linux", "2.0.0-RC1-linux"),
  )

  with_layout("bin/c public/c\n", ["public/README"], () => {
    for name in names.words() { lay_out("releases/{name}/bin/a") }
    expect survey("--layout layout") == CommandResult {
      exit_code: 3,
      stdout: """
        No public link ends in a release.

        Can't finish the switch to {newest}, which has missing files:
          bin/c

        Can't retreat to {next}, which has missing files:
          bin/c

        """,
    }
  })
}
