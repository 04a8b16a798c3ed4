// Files that one release ships and another has dropped, as the manifests show.
import server/scenarios { CommandResult, write_file }
import ../fixtures { lay_out, point }
import ./reports { commands_to, lines_under }
import ./samples { no_links, halfway, link_to, usual_layout, usual_releases }
import ./scenes { expect_clean, survey, with_disk, with_layout }

// Gives each release a manifest that lists all that `paths` has in it.
fn write_manifests(paths: [Str]) {
  for release in ["releases/1.0/", "releases/2.0/"] {
    items = paths.filter_map(path => path.strip_prefix(release))
    write_file("{release}FILES", items.join("\n") + "\n")
  }
}

// 1.0 has been deleted, and 2.0 has no bin/old.
fn with_stale_link(paths: [Str], scene: fn()) {
  with_disk(["releases/2.0/bin/a", "releases/2.0/bin/b"], () => {
    write_file("releases/2.0/FILES", "bin/a\nbin/b\n")
    for (name, release) in [("a", "1.0"), ("b", "2.0"), ("old", "1.0")] {
      lay_out("public/{name} -> ../releases/{release}/bin/{name}")
    }

    for path in paths { lay_out(path) }
    scene()
  })
}

test "with manifests, a retreat removes the link to a new program" with scenarios {
  with_disk(halfway + ["releases/2.0/bin/new", "public/new -> /here/releases/2.0/bin/new"], () => {
    write_file("releases/1.0/FILES", "bin/tool\nshare/templates/letter\n")
    write_file("releases/2.0/FILES", "bin/new\nbin/tool\nshare/templates/letter\n")
    expect survey("--manifest FILES").stdout.ends_with("""
      To retreat to 1.0, change 2 links:
        rm -- /here/public/new
        ln -sfn -- /here/releases/1.0/bin/tool /here/public/tool

      """)
  })
}

test "a release may lack a path that the layout names only if the manifests show it was dropped"
    with scenarios {
  paths = usual_releases + ["releases/1.0/old"]
  with_layout("{usual_layout}old public/old", paths, () => {
    link_to("2.0", "bin/a bin/b share/tpl")
    write_manifests(paths)
    expect survey("--layout layout --manifest FILES").exit_code == 0

    write_manifests(each(usual_releases[..], paths + ["releases/2.0/old"]))
    result = survey("--layout layout --manifest FILES")
    expect result.exit_code == 3
    expect result.stdout.contains("finish the switch to 2.0, which has missing files:\n  old\n")
  })
}

test "a finish links the files that were added, and unlinks those that were dropped"
    with scenarios {
  added = ["lib/libx.so.2.0", "bin/new", "bin/helper", "bin/.keep"].map(it => "releases/2.0/{it}")
  paths = usual_releases.map(path => copy path) + added + ["releases/1.0/lib/libx.so.1.0"]
  with_layout("{usual_layout}lib/*.so* public/lib\nbin/helper -", paths, () => {
    write_manifests(paths)
    link_to("2.0", "bin/a")
    link_to("1.0", "bin/b share/tpl lib/libx.so.1.0")
    result = survey("--layout layout --manifest FILES")
    expect result.exit_code == 3 and not result.stdout.contains("missing")
    expect result.stdout.ends_with("""
      To finish the switch to 2.0, change 5 links:
        ln -sfn -- ../../releases/2.0/bin/b /here/public/bin/b
        ln -sT -- ../../releases/2.0/bin/new /here/public/bin/new
        rm -- /here/public/lib/libx.so.1.0
        ln -sT -- ../../releases/2.0/lib/libx.so.2.0 /here/public/lib/libx.so.2.0
        ln -sfn -- ../../releases/2.0/share/tpl /here/public/share/tpl

      To retreat to 1.0, change 1 link:
        ln -sfn -- ../../releases/1.0/bin/a /here/public/bin/a

      """)
  })
}

test "the link to a file that has moved is repointed, if the manifests show that" with scenarios {
  paths = usual_releases.map(path => path.replace("2.0/bin/b", "2.0/sbin/b"))
  with_layout("{usual_layout}sbin/* public/bin", paths, () => {
    write_manifests(paths)
    link_to("1.0", "bin/a bin/b share/tpl")
    result = survey("--layout layout --manifest FILES --to 2.0")
    expect result.exit_code == 0
    expect result.stdout.contains("""
      To finish the switch to 2.0, change 3 links:
        ln -sfn -- ../../releases/2.0/bin/a /here/public/bin/a
        ln -sfn -- ../../releases/2.0/sbin/b /here/public/bin/b

      """)
    expect survey("--layout layout --to 2.0").stdout
      .contains("2.0, which has missing files:\n  bin/b\n")
  })
}

test "a link into a deleted release is removed if no release lists or has its file" with scenarios {
  with_stale_link([], () => {
    expect survey("--manifest FILES") == CommandResult {
      exit_code: 3,
      stdout: """
        2 public links are broken. Release 2.0 is live.

        Components:
          bin  1 link  on 2.0

        Broken links:
          /here/public/a dangles, as there's no /here/releases/1.0
          /here/public/old dangles, as there's no /here/releases/1.0

        To finish the switch to 2.0, change 2 links:
          ln -sfn -- ../releases/2.0/bin/a /here/public/a
          rm -- /here/public/old

        """,
    }

    point("public/a", "../releases/2.0/bin/a")
    fixtures.remove("public/old")
    expect_clean("--manifest FILES")
  })
}

test "any other link to a file that no release lists still blocks the finish" with scenarios {
  (path, options) = each(
    ("public/", ""),
    ("releases/1.0 -> ../mnt/1.0", "--manifest FILES"),
    ("public/old -> ../releases/2.0/bin/old", "--manifest FILES"),
    ("public/old -> ../current/bin/old", "--manifest FILES"),
    ("public/other -> ../releases/2.0/bin/old", "--manifest FILES"),
    ("releases/1.5/bin/old", "--manifest FILES"),
  )

  with_stale_link([path, "releases/1.5/bin/a", "releases/1.5/bin/b"], () => {
    write_file("releases/1.5/FILES", each("bin/a\nbin/b\n", ""))
    expect lines_under("Can't finish the switch to 2.0, which has", survey(options).stdout)
      == ["bin/old"]
  })
}

test "a path of the layout is needed even if its link leads into a deleted release" with scenarios {
  with_stale_link([], () => {
    write_file("layout", "bin/old public/{each("old", "other")}\n")
    report = survey("--layout layout --manifest FILES").stdout
    expect lines_under("Can't finish the switch to 2.0, which has", report) == ["bin/old"]
  })
}

test "a stale link that the layout doesn't name is removed, or gives up its place" with scenarios {
  (line, command) = each(
    ("bin/* public", "rm -- /here/public/old"),
    ("bin/b public/old", "ln -sfn -- ../releases/2.0/bin/b /here/public/old"),
  )

  with_stale_link([], () => {
    write_file("layout", "{line}\n")
    expect commands_to("finish", survey("--layout layout --manifest FILES").stdout)
      == ["ln -sfn -- ../releases/2.0/bin/a /here/public/a", command]
  })
}

// With no public links, the survey has nothing to report but its plans.
fn expect_plans(options: Str, finish: Str, retreat: Str) {
  expect survey("--layout layout --manifest FILES {options}") == CommandResult {
    exit_code: 3,
    stdout: "No public link ends in a release.\n\n{finish}\n\n{retreat}\n",
  }
}

test "all that a whole manifest lists is needed, and one that's cut short rules its release out"
    with scenarios {
  with_layout("bin/* public/bin\n", no_links, () => {
    write_file("releases/1.0/FILES", "./bin/a\nshare/my notes\nlib/x.so\n")
    write_file("releases/2.0/FILES", "bin/a\nlib/x")
    expect_plans(
      "",
      "Can't finish the switch to 2.0, whose manifest is missing or cut short.",
      "Can't retreat to 1.0, which has missing files:\n  'share/my notes'\n  lib/x.so",
    )
  })
}

test "a manifest shows that a file was dropped, even if its own release lacks that file"
    with scenarios {
  with_layout("bin/old public/old\n", no_links + ["releases/3.0/bin/a"], () => {
    write_file("releases/2.0/FILES", "bin/a\nbin/old\n")
    write_file("releases/3.0/FILES", "bin/a\n")
    expect_plans(
      "--from 2.0",
      "No link has to change to finish the switch to 3.0.",
      "Can't retreat to 2.0, which has missing files:\n  bin/old",
    )
  })
}

test "a manifest that's cut short doesn't show that a file was dropped" with scenarios {
  with_layout("bin/old public/old\n", no_links + ["releases/1.0/bin/old"], () => {
    write_file("releases/1.0/FILES", "bin/old\nbin/a")
    write_file("releases/2.0/FILES", "bin/a\n")
    expect_plans(
      "",
      "Can't finish the switch to 2.0, which has missing files:\n  bin/old",
      "Can't retreat to 1.0, whose manifest is missing or cut short.",
    )
  })
}
