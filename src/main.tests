// These tests run the real main on a simulated machine.
import server/scenarios { CommandResult, run_command, write_file }
import ./end_to_end/reports { commands_to }
import ./end_to_end/samples { halfway, switched, through_current, two_releases }
import ./end_to_end/scenes { expect_refusal, expect_verdict, survey, with_disk, with_layout }
import ./fixtures { lay_out, point }

test "each link is listed with its release" with scenarios {
  with_disk(halfway, () => {
    expect survey("--links").stdout.contains("""
      Public links:
        /here/public/letter ends in 1.0, at /here/releases/1.0/share/templates/letter
        /here/public/tool ends in 2.0, at /here/releases/2.0/bin/tool

      """)
  })
}

test "a switch that stopped halfway can be finished or undone" with scenarios {
  with_disk(halfway, () => {
    expect survey().stdout == """
      Releases are mixed, and there's no table to say that they're compatible.

      Components:
        bin              1 link  on 2.0
        share/templates  1 link  stranded on 1.0

      To finish the switch to 2.0, change 1 link:
        ln -sfn -- ../releases/2.0/share/templates/letter /here/public/letter

      To retreat to 1.0, change 1 link:
        ln -sfn -- /here/releases/1.0/bin/tool /here/public/tool

      """
    downgrade = survey(each("--to 1.0", "--from 2.0")).stdout
    expect downgrade.contains("To finish the switch to 1.0")
      and downgrade.contains("To retreat to 2.0")
  })
}

test "a switch that outran the unpacking can only be undone" with scenarios {
  with_disk(through_current, () => {
    point("current", "releases/2.0")
    point("public/other", "/tmp/gone")
    fixtures.remove("releases/2.0/bin/b")
    expect survey().stdout == """
      2 public links are broken. Release 2.0 is live.

      Components:
        bin  1 link  on 2.0

      Broken links:
        /here/public/b dangles, as there's no /here/releases/2.0/bin/b
        /here/public/other dangles, as there's no /tmp/gone (no plan covers it)

      Can't finish the switch to 2.0, which has missing files:
        bin/b

      To retreat to 1.0, change 1 link:
        ln -sfn -- releases/1.0 /here/current

      """
  })
}

test "each missing file is listed once, with what's in its place" with scenarios {
  with_disk(halfway, () => {
    for name in ["absent", "borrowed", "folder"] {
      lay_out("releases/1.0/bin/{name}\npublic/{name} -> /here/releases/1.0/bin/{name}")
    }

    lay_out("releases/2.0/bin/borrowed -> /here/releases/1.0/bin/tool\nreleases/2.0/bin/folder/")
    point("public/early", "/here/releases/2.0/bin/absent")
    expect survey().stdout.contains("""
      Can't finish the switch to 2.0, which has missing files:
        bin/absent
        bin/borrowed (it leads into 1.0)
        bin/folder (a folder is in its place)


      """)
  })
}

test "a release that isn't offered is named, with the reason" with scenarios {
  with_disk(halfway, () => {
    write_file("releases/1.0/FILES", "bin/tool\n")
    lay_out("releases/2.0/doc/\npublic/doc -> /here/releases/2.0/doc")
    lay_out("mine\npublic/mine -> doc/../../../mine")
    expect survey("--manifest FILES").stdout
      .contains("Can't finish the switch to 2.0, whose manifest is missing or cut short.\n")

    write_file("releases/2.0/FILES", "doc\n")
    expect survey("--manifest FILES").stdout.ends_with("""
      Can't retreat to 1.0, as these links would end in the wrong place:
        /here/public/mine

      """)
  })
}

test "a new program that never got its link is pointed out" with scenarios {
  with_disk(through_current + ["releases/1.0/bin/new"], () => {
    expect survey().stdout == """
      Release 1.0 is live.

      Components:
        bin  2 links  on 1.0

      In 1.0, these files have no public link, though their neighbors do:
        bin/new

      """
  })
}

test "the first line and the exit code give the verdict" with scenarios {
  with_disk(halfway, () => {
    expect_verdict(
      "",
      3,
      "Releases are mixed, and there's no table to say that they're compatible.",
    )
    write_file("table", "bin share/templates\n1.0 2.0\n")
    expect_verdict(
      "--table table",
      3,
      "Releases are mixed, and no row of the table allows the mixture.",
    )
    write_file("table", "bin share/templates\n2.0 1.0\n")
    expect_verdict("--table table", 1, "Releases are mixed, as line 2 of the table allows.")
    point("public/other", "gone")
    expect_verdict(
      "--table table",
      3,
      "1 public link is broken. Releases are mixed, as line 2 of the table allows.",
    )
    fixtures.remove("public/other")
    point("public/tool", "/here/releases/1.0/bin/tool")
    expect_verdict("", 0, "Release 1.0 is live.")
    point("public/tool", "tool")
    expect_verdict("", 3, "1 public link is broken. Release 1.0 is live.")
  })
}

test "a stranded link is found under whichever operand it is" with scenarios {
  with_disk(through_current, () => {
    lay_out(
      "first/\nsecond/\nthird/\n{each("first", "second", "third")}/a -> /here/releases/2.0/bin/a"
    )
    expect_verdict(
      "first second third",
      3,
      "Releases are mixed, and the component bin is split between them.",
    )
  })
}

test "a command line that doesn't fit the disk is refused" with scenarios {
  with_disk(halfway, () => {
    write_file("table", "bin lib\n1.0\n")
    expect_refusal(
      "--releases releases --table table public",
      "line 2 of the table: a row needs one cell for each column",
    )
    expect_refusal("--releases releases --table gone public", "there's no table at /here/gone")
    expect_refusal("--releases releases --to 3.0 public", "there's no release named 3.0")
    expect run_command("--releases releases --from 1.0 --to 1.0 public").exit_code == 2
    expect_refusal(
      "--releases releases public releases/1.0",
      "/here/releases/1.0 is inside a release, so it isn't public",
    )
    expect_refusal("--releases x public", "/here/x isn't a folder with releases in it")
    expect_refusal("--releases public public", "/here/public isn't a folder with releases in it")
    expect_refusal("--releases releases x", "/here/x is neither a folder nor a link")
    expect_refusal(
      "--releases releases releases/1.0/bin",
      "/here/releases/1.0/bin is inside a release, so it isn't public",
    )
    lay_out("releases/store/3.0/\nreleases/3.0 -> store/3.0")
    expect_refusal(
      "--releases releases public",
      "can't tell 3.0 from store, as one is inside the other",
    )
  })
}

test "two dots in a target don't hide that a component is split" with scenarios {
  with_disk(halfway + ["/mnt/bin/helper", "/mnt/lib/x", "releases/3.0 -> /mnt"], () => {
    point("public/helper", "/here/releases/3.0/lib/../bin/helper")
    write_file("table", "bin lib share\n2.0 3.0 1.0\n")
    expect_verdict(
      "--table table",
      3,
      "Releases are mixed, and the component bin is split between them.",
    )
  })
}

test "a linked folder doesn't hide that a component below it is split" with scenarios {
  with_disk(halfway + ["public/share -> /here/releases/2.0/share"], () => {
    write_file("table", "bin share\n2.0 1.0,2.0\n")
    expect_verdict(
      "--table table",
      3,
      "Releases are mixed, and the component share is split between them.",
    )
  })
}

test "releases that are behind links don't pass for one" with scenarios {
  (disk, exit_code) = each(
    ("/mnt/a\n/mnt/new/b\nreleases/1 -> /mnt\nreleases/2 -> /mnt/new", u8(2)),
    ("releases/store/1/a\nreleases/store/2/b\nreleases/1 -> store/1\nreleases/2 -> store/2", u8(2)),
    ("releases/1/a\n/mnt/2/b\nreleases/disk -> /mnt\nreleases/2 -> disk/2", u8(3)),
  )

  with_disk([disk, "public/a -> /here/releases/1/a", "public/b -> /here/releases/2/b"], () => {
    expect survey().exit_code == exit_code
  })
}

test "current is moved if its release has been deleted, even as the only public link"
    with scenarios {
  with_disk(["releases/1.0/bin/a", "current -> releases/2.0"], () => {
    expect run_command("--releases releases current").stdout.ends_with("""
      Broken links:
        /here/current dangles, as there's no /here/releases/2.0

      To finish the switch to 1.0, change 1 link:
        ln -sfn -- releases/1.0 /here/current

      """)
  })
}

test "the releases' own folder doesn't pass for a release" with scenarios {
  with_disk(switched + ["public/bin/b -> ../../releases/1.0/bin/b"], () => {
    expect_refusal("--releases /here public", "/here isn't a folder with releases in it")
  })
}

test "a public folder among the releases doesn't pass for one when it's named by a link"
    with scenarios {
  split = [
    "releases/bin/a -> ../2.0/bin/a",
    "releases/bin/b -> ../1.0/bin/b",
    "way -> releases/bin",
  ]
  with_disk(two_releases + split, () => {
    result = run_command("--releases releases way")
    expect result == run_command("--releases releases releases/bin")
    expect result.exit_code == 3
  })
}

fn expect_unexplained(arguments: Str, folder: Str) {
  expect_refusal(
    arguments,
    "a public link ends in {folder}, which has no digit in its name. If it's a release, name it "
      + "with --from or --to. If it's a public folder, give it as an operand.",
  )
}

test "releases with no digit have to be named" with scenarios {
  named = two_releases.map(path => path.replace("1.0", "blue").replace("2.0", "green"))
  with_disk(named, () => {
    lay_out("public/a -> ../releases/green/bin/a\npublic/b -> ../releases/blue/bin/b")
    expect_unexplained("--releases releases --to green public", "/here/releases/blue")
    result = survey("--from blue --to green")
    expect result.exit_code == 3
    expect result.stdout.ends_with("""
      To finish the switch to green, change 1 link:
        ln -sfn -- ../releases/green/bin/b /here/public/b

      To retreat to blue, change 1 link:
        ln -sfn -- ../releases/blue/bin/a /here/public/a

      """)
  })
}

test "a shared folder among the releases has to be named just if a link ends in it" with scenarios {
  links = [
    "public/a -> ../releases/2.0/bin/a",
    "public/b -> ../releases/2.0/bin/b",
    "public/conf -> ../releases/2.0/etc/conf",
    "releases/1.0/etc/conf -> ../../shared/conf",
    "releases/2.0/etc/conf -> ../../shared/conf",
    "releases/shared/conf",
  ]

  with_disk(two_releases + links, () => {
    expect_unexplained("--releases releases public", "/here/releases/shared")
    expect survey("releases/shared").exit_code == 0
    fixtures.remove("public/conf")
    expect survey().exit_code == 0
  })
}

test "with no public links, there still has to be a release" with scenarios {
  paths = ["public/README", "releases/shared/conf", "named/blue/a", "named/green/a"]
  with_disk(two_releases + paths, () => {
    unused = CommandResult { exit_code: 3, stdout: "No public link ends in a release.\n" }
    expect survey() == unused
    expect run_command("--releases named --from blue --to green public") == unused
    expect_refusal("--releases /here public", "/here isn't a folder with releases in it")
  })
}

test "a release inside a folder with no digit is refused, however that's named" with scenarios {
  with_disk(two_releases + ["public/", "releases/store/3.0/", "releases/3.0 -> store/3.0"], () => {
    expect_refusal(
      "--releases releases public {each("", "releases/store", "--to store")}",
      "can't tell 3.0 from store, as one is inside the other",
    )
  })
}

test "all isn't well while the live release lacks a file that its manifest lists" with scenarios {
  with_disk(switched, () => {
    lay_out("releases/1.0/lib/core.so")
    for release in ["1.0", "2.0"] {
      write_file("releases/{release}/FILES", "bin/a\nbin/b\nlib/core.so\n")
    }

    expect survey("--manifest FILES") == CommandResult {
      exit_code: 3,
      stdout: """
        Release 2.0 is live, but it has missing files.

        Components:
          bin  2 links  on 2.0

        Missing files:
          lib/core.so

        Can't finish the switch to 2.0, which has missing files:
          lib/core.so

        To retreat to 1.0, change 2 links:
          ln -sfn -- ../../releases/1.0/bin/a /here/public/bin/a
          ln -sfn -- ../../releases/1.0/bin/b /here/public/bin/b

        """,
    }

    mistyped = survey("--manifest FILE")
    expect mistyped.exit_code == 3
    expect mistyped.stdout.starts_with(
      "Release 2.0 is live, but its manifest is missing or cut short.\n"
    )
  })
}

test "all isn't well while a linked folder of the live release leads into another" with scenarios {
  with_disk(switched, () => {
    lay_out("current -> releases/1.0\npublic/tpl -> ../releases/2.0/share/tpl")
    for release in ["1.0", "2.0"] {
      lay_out("releases/{release}/data/t")
      lay_out("releases/{release}/share/tpl/t -> ../../../../current/data/t")
    }

    result = survey()
    expect result.exit_code == 3
    expect result.stdout.starts_with("Release 2.0 is live, but it has missing files.\n")
    expect result.stdout.ends_with("""
      Missing files:
        share/tpl/t (it leads into 1.0)

      To finish the switch to 2.0, change 1 link:
        ln -sfn -- releases/2.0 /here/current

      """)
    point("current", "releases/2.0")
    expect survey().exit_code == 0
  })
}

const with_bookmark = [
  "current -> releases/2.0",
  "previous -> releases/1.0",
  "public/a -> ../current/bin/a",
  "public/b -> ../current/bin/b",
]

test "a bookmark isn't a stranded link, and a link through it is moved without it" with scenarios {
  with_disk(two_releases + with_bookmark, () => {
    expect run_command("--releases releases .").exit_code == 0
    point("public/b", "../previous/bin/b")
    result = run_command("--releases releases .")
    expect result.exit_code == 3
    expect commands_to("finish", result.stdout)
      == ["ln -sfn -- ../releases/2.0/bin/b /here/public/b"]
  })
}

test "a numbered alias isn't pointed at a release with other numbers" with scenarios {
  links = [
    "releases/v1 -> 1.0",
    "releases/v2 -> 2.0",
    "public/a -> ../releases/v2/bin/a",
    "public/b -> ../releases/v1/bin/b",
  ]

  with_disk(two_releases + links, () => {
    report = survey().stdout
    expect commands_to("finish", report) == ["ln -sfn -- ../releases/2.0/bin/b /here/public/b"]
    expect commands_to("retreat", report) == ["ln -sfn -- ../releases/1.0/bin/a /here/public/a"]
  })
}

test "a numbered alias moves within its own series" with scenarios {
  series = two_releases.map(path => path.replace("1.0", "1.4").replace("2.0", "1.5"))
  with_disk(series, () => {
    lay_out("releases/v1 -> 1.4")
    lay_out("public/a -> ../releases/1.5/bin/a\npublic/b -> ../releases/v1/bin/b")
    expect commands_to("finish", survey().stdout) == ["ln -sfn -- 1.5 /here/releases/v1"]
  })
}

test "a bookmark or an alias that's an operand is moved like any public link" with scenarios {
  (name, prefix) = each(("previous", "releases/"), ("releases/previous", ""), ("releases/v1", ""))
  with_disk(switched, () => {
    lay_out("{name} -> {prefix}1.0\npublic/bin/b -> ../../{name}/bin/b")
    result = survey(name)
    expect result.exit_code == 3
    expect commands_to("finish", result.stdout) == ["ln -sfn -- {prefix}2.0 /here/{name}"]
  })
}

test "previous is only a bookmark if it's a link, in or beside the releases' folder"
    with scenarios {
  name = each("public/previous", "previous/root", "stable")
  with_disk(switched, () => {
    lay_out("{name} -> /here/releases/1.0")
    expect commands_to("finish", run_command("--releases releases .").stdout)
      == ["ln -sfn -- /here/releases/2.0 /here/{name}"]
  })
}

test "previous is a bookmark beside a link to the releases' folder too" with scenarios {
  with_disk(two_releases + ["public/a -> ../releases/2.0/bin/a"], () => {
    lay_out("/opt/releases -> /here/releases\n/opt/previous -> releases/1.0")
    expect run_command("--releases /opt/releases{each("", "/")} /opt .").exit_code == 0
  })
}

const unmounted: [Str] = ["releases/1.0/bin/a", "releases/1.0/bin/b", "releases/2.0 -> ../mnt/2.0"]

test "a link into a release whose disk isn't mounted can retreat" with scenarios {
  links = ["public/a -> ../releases/2.0/bin/a", "public/b -> ../releases/1.0/bin/b"]
  with_disk(unmounted + links, () => {
    result = survey("--from 1.0")
    expect result.exit_code == 3 and not result.stdout.contains("no plan covers it")
    expect commands_to("retreat", result.stdout)
      == ["ln -sfn -- ../releases/1.0/bin/a /here/public/a"]
  })
}

test "current is moved off a release whose disk isn't mounted" with scenarios {
  links = [
    "current -> releases/2.0",
    "public/a -> ../current/bin/a",
    "public/b -> ../current/bin/b",
  ]
  with_disk(unmounted + links, () => {
    result = survey()
    expect result.exit_code == 3 and not result.stdout.contains("no plan covers it")
    expect commands_to("finish the switch to 1.0", result.stdout)
      == ["ln -sfn -- releases/1.0 /here/current"]
  })
}

test "an unmounted release's own link isn't changed even as an operand" with scenarios {
  with_disk(unmounted + ["public/a -> ../releases/2.0/bin/a", "releases/2.0.1/bin/a"], () => {
    point("releases/2.0", "../mnt/2.0{each("", "/")}")
    expect commands_to("finish", survey(each("", "releases/2.0")).stdout)
      == ["ln -sfn -- ../releases/2.0.1/bin/a /here/public/a"]
  })
}

test "the column ./bin means bin" with scenarios {
  with_disk(halfway, () => {
    write_file("table", "./bin ./share/templates\n2.0 1.0\n")
    expect_verdict("--table table", 1, "Releases are mixed, as line 2 of the table allows.")
    write_file("table", "./bin bin\n1.0 1.0\n")
    expect_refusal(
      "--releases releases --table table public",
      "line 1 of the table: two columns cover the same component",
    )
  })
}

// One of the public links is in the releases' folder.
const public_among_releases: [Str] = [
  "acme/1.0/bin/a",
  "acme/1.0/tpl/t",
  "acme/2.0/bin/a",
  "acme/2.0/tpl/t",
  "acme/pub/t -> ../1.0/tpl/t",
  "bin/a -> ../acme/2.0/bin/a",
  "shortcut -> acme",
]

test "the releases' folder is refused as an operand, and a folder in it isn't" with scenarios {
  with_disk(public_among_releases, () => {
    expect_refusal(
      "--releases acme {each("acme bin", "shortcut bin", "bin/../acme/. bin", "bin ./acme/")}",
      "/here/acme is the releases' folder, so give the links or folders in it instead",
    )

    result = run_command("--releases acme acme/pub bin")
    expect result.exit_code == 3 and result.stdout.contains("tpl  1 link  stranded on 1.0")
  })
}

test "whatever folder an operand stands for, a stranded link in it never gets an all-clear"
    with scenarios {
  folder =
    each("/", "/opt", "/opt/r", "/opt/r/pub", "/opt/r/pub/deep", "/opt/r/2.0", "/mnt", "/mnt/3")
  with_disk(["/opt/r/1.0/a", "/opt/r/2.0/a", "/opt/r/pub/deep/", "/pub/a -> /opt/r/2.0/a"], () => {
    lay_out("/mnt/3/a\n/opt/r/3.0 -> /mnt/3\n/releases -> opt/r\n/way -> {folder}\n/far -> way")
    lay_out("{folder}/stranded -> /opt/r/1.0/a\n{folder}/sub/")
    operand = each(copy folder, "{folder}/", "{folder}/sub/..", "/way", "/way/.", "/far")
    result = run_command("--releases {each("/opt/r", "/releases")} /pub {operand}")

    // A link into a release, or deep into what may be one, is public and stands for no folder.
    is_link = operand == "/way" or operand == "/far"
    is_refused = match folder {
      "/opt/r" => true
      "/opt/r/2.0" | "/mnt/3" => not is_link
      "/opt/r/pub/deep" => is_link
      else => false
    }

    expect result.exit_code == if is_refused { 2 } else { 3 }
    expect result.stdout.is_empty() == is_refused
  })
}

test "the finish is the newest release, however the vendor spells it" with scenarios {
  (names, newest, next) = each(
    ("1.8 acme-1.9 1.10 v2.0", "v2.0", "1.10"),
    ("1.1.1b2 1.1.1 1.1.1a 1.1.1w", "1.1.1w", "1.1.1a"),
    ("1.9-5-linux 2.0-beta3-linux 2.0.0-RC1-linux 2.0-linux", "2.0-linux", "2.0.0-RC1-linux"),
  )

  with_layout("bin/c public/c\n", ["public/README"], () => {
    for name in names.words() { lay_out("releases/{name}/bin/a") }
    expect survey("--layout layout") == CommandResult {
      exit_code: 3,
      stdout: """
        No public link ends in a release.

        Can't finish the switch to {newest}, which has missing files:
          bin/c

        Can't retreat to {next}, which has missing files:
          bin/c

        """,
    }
  })
}

// The releases are on a bigger disk, and the switch stopped after it removed acme/current.
const linked_releases: [Str] = [
  "disk/releases/1.0/bin/a",
  "disk/releases/1.0/bin/b",
  "disk/releases/2.0/bin/a",
  "disk/releases/2.0/bin/b",
  "acme/releases -> ../disk/releases",
  "public/a -> ../acme/current/bin/a",
  "public/b -> ../acme/current/bin/b",
]

test "a missing current beside a link to the releases' folder is made again, unless it's skipped"
    with scenarios {
  with_disk(linked_releases, () => {
    arguments = "--releases acme/releases{each("", "/")} public"
    expect run_command(arguments) == CommandResult {
      exit_code: 3,
      stdout: """
        2 public links are broken. No public link ends in a release.

        Broken links:
          /here/public/a dangles, as there's no /here/acme/current
          /here/public/b dangles, as there's no /here/acme/current

        To finish the switch to 2.0, change 1 link:
          ln -sfn -- ../disk/releases/2.0 /here/acme/current

        To retreat to 1.0, change 1 link:
          ln -sfn -- ../disk/releases/1.0 /here/acme/current

        """,
    }

    expect commands_to("finish", run_command("{arguments} --skip acme/current").stdout)
      == ["a", "b"].map(it => "ln -sfn -- ../disk/releases/2.0/bin/{it} /here/public/{it}")
  })
}

test "a new link goes through the current beside a link to the releases' folder, if no other will do"
    with scenarios {
  (other, way) = each(
    ("public/", "acme/current"),
    ("disk/current -> releases/1.0", "acme/current"),
    ("disk/current -> releases/2.0", "disk/current"),
    ("disk/releases/current -> 2.0", "disk/releases/current"),
  )

  finished: [Str] = ["acme/current -> ../disk/releases/2.0", "disk/releases/2.0/bin/c", other]
  with_layout("bin/* public\n", linked_releases + finished, () => {
    expect commands_to(
      "finish",
      run_command("--releases acme/releases --layout layout public").stdout,
    ) == ["ln -sT -- ../{way}/bin/c /here/public/c"]
  })
}

test "no current is made inside a release, even if the link to the releases' folder is there"
    with scenarios {
  paths: [Str] = ["releases/2.0/all -> ..", "public/c -> ../releases/2.0/current/bin/a"]
  with_disk(switched + paths, () => {
    expect run_command("--releases releases/2.0/all public") == survey()
  })
}
