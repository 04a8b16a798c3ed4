// Which folders are releases, and a releases' folder that's behind a link.
import server/scenarios { CommandResult, run_command }
import ../fixtures { lay_out }
import ./reports { commands_to }
import ./samples { switched, two_releases }
import ./scenes { expect_refusal, survey, with_disk, with_layout }

fn expect_unexplained(arguments: Str, folder: Str) {
  expect_refusal(
    arguments,
    "a public link ends in {folder}, which has no digit in its name. If it's a release, name it "
      + "with --from or --to. If it's a public folder, give it as an operand.",
  )
}

// The releases are on a bigger disk, and the switch stopped after it removed acme/current.
const linked_releases: [Str] = [
  "disk/releases/1.0/bin/a",
  "disk/releases/1.0/bin/b",
  "disk/releases/2.0/bin/a",
  "disk/releases/2.0/bin/b",
  "acme/releases -> ../disk/releases",
  "public/a -> ../acme/current/bin/a",
  "public/b -> ../acme/current/bin/b",
]

test "releases that are behind links don't pass for one" with scenarios {
  (disk, exit_code) = each(
    ("/mnt/a\n/mnt/new/b\nreleases/1 -> /mnt\nreleases/2 -> /mnt/new", u8(2)),
    ("releases/store/1/a\nreleases/store/2/b\nreleases/1 -> store/1\nreleases/2 -> store/2", u8(2)),
    ("releases/1/a\n/mnt/2/b\nreleases/disk -> /mnt\nreleases/2 -> disk/2", u8(3)),
  )

  with_disk([disk, "public/a -> /here/releases/1/a", "public/b -> /here/releases/2/b"], () => {
    expect survey().exit_code == exit_code
  })
}

test "the releases' own folder doesn't pass for a release" with scenarios {
  with_disk(switched + ["public/bin/b -> ../../releases/1.0/bin/b"], () => {
    expect_refusal("--releases /here public", "/here isn't a folder with releases in it")
  })
}

test "a public folder among the releases doesn't pass for one when it's named by a link"
    with scenarios {
  split = [
    "releases/bin/a -> ../2.0/bin/a",
    "releases/bin/b -> ../1.0/bin/b",
    "way -> releases/bin",
  ]
  with_disk(two_releases + split, () => {
    result = run_command("--releases releases way")
    expect result == run_command("--releases releases releases/bin")
    expect result.exit_code == 3
  })
}

test "releases with no digit have to be named" with scenarios {
  named = two_releases.map(path => path.replace("1.0", "blue").replace("2.0", "green"))
  with_disk(named, () => {
    lay_out("public/a -> ../releases/green/bin/a\npublic/b -> ../releases/blue/bin/b")
    expect_unexplained("--releases releases --to green public", "/here/releases/blue")
    result = survey("--from blue --to green")
    expect result.exit_code == 3
    expect result.stdout.ends_with("""
      To finish the switch to green, change 1 link:
        ln -sfn -- ../releases/green/bin/b /here/public/b

      To retreat to blue, change 1 link:
        ln -sfn -- ../releases/blue/bin/a /here/public/a

      """)
  })
}

test "a shared folder among the releases has to be named just if a link ends in it" with scenarios {
  links = [
    "public/a -> ../releases/2.0/bin/a",
    "public/b -> ../releases/2.0/bin/b",
    "public/conf -> ../releases/2.0/etc/conf",
    "releases/1.0/etc/conf -> ../../shared/conf",
    "releases/2.0/etc/conf -> ../../shared/conf",
    "releases/shared/conf",
  ]

  with_disk(two_releases + links, () => {
    expect_unexplained("--releases releases public", "/here/releases/shared")
    expect survey("releases/shared").exit_code == 0
    fixtures.remove("public/conf")
    expect survey().exit_code == 0
  })
}

test "with no public links, there still has to be a release" with scenarios {
  paths = ["public/README", "releases/shared/conf", "named/blue/a", "named/green/a"]
  with_disk(two_releases + paths, () => {
    unused = CommandResult { exit_code: 3, stdout: "No public link ends in a release.\n" }
    expect survey() == unused
    expect run_command("--releases named --from blue --to green public") == unused
    expect_refusal("--releases /here public", "/here isn't a folder with releases in it")
  })
}

test "a release inside a folder with no digit is refused, however that's named" with scenarios {
  with_disk(two_releases + ["public/", "releases/store/3.0/", "releases/3.0 -> store/3.0"], () => {
    expect_refusal(
      "--releases releases public {each("", "releases/store", "--to store")}",
      "can't tell 3.0 from store, as one is inside the other",
    )
  })
}

test "a missing current beside a link to the releases' folder is made again, unless it's skipped"
    with scenarios {
  with_disk(linked_releases, () => {
    arguments = "--releases acme/releases{each("", "/")} public"
    expect run_command(arguments) == CommandResult {
      exit_code: 3,
      stdout: """
        2 public links are broken. No public link ends in a release.

        Broken links:
          /here/public/a dangles, as there's no /here/acme/current
          /here/public/b dangles, as there's no /here/acme/current

        To finish the switch to 2.0, change 1 link:
          ln -sfn -- ../disk/releases/2.0 /here/acme/current

        To retreat to 1.0, change 1 link:
          ln -sfn -- ../disk/releases/1.0 /here/acme/current

        """,
    }

    expect commands_to("finish", run_command("{arguments} --skip acme/current").stdout)
      == ["a", "b"].map(it => "ln -sfn -- ../disk/releases/2.0/bin/{it} /here/public/{it}")
  })
}

test "a new link goes through the current beside a link to the releases' folder, if no other will do"
    with scenarios {
  (other, way) = each(
    ("public/", "acme/current"),
    ("disk/current -> releases/1.0", "acme/current"),
    ("disk/current -> releases/2.0", "disk/current"),
    ("disk/releases/current -> 2.0", "disk/releases/current"),
  )

  finished: [Str] = ["acme/current -> ../disk/releases/2.0", "disk/releases/2.0/bin/c", other]
  with_layout("bin/* public\n", linked_releases + finished, () => {
    expect commands_to(
      "finish",
      run_command("--releases acme/releases --layout layout public").stdout,
    ) == ["ln -sT -- ../{way}/bin/c /here/public/c"]
  })
}

test "no current is made inside a release, even if the link to the releases' folder is there"
    with scenarios {
  paths: [Str] = ["releases/2.0/all -> ..", "public/c -> ../releases/2.0/current/bin/a"]
  with_disk(switched + paths, () => {
    expect run_command("--releases releases/2.0/all public") == survey()
  })
}
