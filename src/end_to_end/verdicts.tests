// The report's verdict on what's live, and its exit code.
import server/scenarios { CommandResult, write_file }
import ../fixtures { lay_out, point }
import ./samples { halfway, switched }
import ./scenes { expect_refusal, expect_verdict, survey, with_disk }

test "each link is listed with its release" with scenarios {
  with_disk(halfway, () => {
    expect survey("--links").stdout.contains("""
      Public links:
        /here/public/letter ends in 1.0, at /here/releases/1.0/share/templates/letter
        /here/public/tool ends in 2.0, at /here/releases/2.0/bin/tool

      """)
  })
}

test "the first line and the exit code give the verdict" with scenarios {
  with_disk(halfway, () => {
    expect_verdict(
      "",
      3,
      "Releases are mixed, and there's no table to say that they're compatible.",
    )
    write_file("table", "bin share/templates\n1.0 2.0\n")
    expect_verdict(
      "--table table",
      3,
      "Releases are mixed, and no row of the table allows the mixture.",
    )
    write_file("table", "bin share/templates\n2.0 1.0\n")
    expect_verdict("--table table", 1, "Releases are mixed, as line 2 of the table allows.")
    point("public/other", "gone")
    expect_verdict(
      "--table table",
      3,
      "1 public link is broken. Releases are mixed, as line 2 of the table allows.",
    )
    fixtures.remove("public/other")
    point("public/tool", "/here/releases/1.0/bin/tool")
    expect_verdict("", 0, "Release 1.0 is live.")
    point("public/tool", "tool")
    expect_verdict("", 3, "1 public link is broken. Release 1.0 is live.")
  })
}

test "the column ./bin means bin" with scenarios {
  with_disk(halfway, () => {
    write_file("table", "./bin ./share/templates\n2.0 1.0\n")
    expect_verdict("--table table", 1, "Releases are mixed, as line 2 of the table allows.")
    write_file("table", "./bin bin\n1.0 1.0\n")
    expect_refusal(
      "--releases releases --table table public",
      "line 1 of the table: two columns cover the same component",
    )
  })
}

test "two dots in a target don't hide that a component is split" with scenarios {
  with_disk(halfway + ["/mnt/bin/helper", "/mnt/lib/x", "releases/3.0 -> /mnt"], () => {
    point("public/helper", "/here/releases/3.0/lib/../bin/helper")
    write_file("table", "bin lib share\n2.0 3.0 1.0\n")
    expect_verdict(
      "--table table",
      3,
      "Releases are mixed, and the component bin is split between them.",
    )
  })
}

test "a linked folder doesn't hide that a component below it is split" with scenarios {
  with_disk(halfway + ["public/share -> /here/releases/2.0/share"], () => {
    write_file("table", "bin share\n2.0 1.0,2.0\n")
    expect_verdict(
      "--table table",
      3,
      "Releases are mixed, and the component share is split between them.",
    )
  })
}

test "all isn't well while the live release lacks a file that its manifest lists" with scenarios {
  with_disk(switched, () => {
    lay_out("releases/1.0/lib/core.so")
    for release in ["1.0", "2.0"] {
      write_file("releases/{release}/FILES", "bin/a\nbin/b\nlib/core.so\n")
    }

    expect survey("--manifest FILES") == CommandResult {
      exit_code: 3,
      stdout: """
        Release 2.0 is live, but it has missing files.

        Components:
          bin  2 links  on 2.0

        Missing files:
          lib/core.so

        Can't finish the switch to 2.0, which has missing files:
          lib/core.so

        To retreat to 1.0, change 2 links:
          ln -sfn -- ../../releases/1.0/bin/a /here/public/bin/a
          ln -sfn -- ../../releases/1.0/bin/b /here/public/bin/b

        """,
    }

    mistyped = survey("--manifest FILE")
    expect mistyped.exit_code == 3
    expect mistyped.stdout.starts_with(
      "Release 2.0 is live, but its manifest is missing or cut short.\n"
    )
  })
}

test "all isn't well while a linked folder of the live release leads into another" with scenarios {
  with_disk(switched, () => {
    lay_out("current -> releases/1.0\npublic/tpl -> ../releases/2.0/share/tpl")
    for release in ["1.0", "2.0"] {
      lay_out("releases/{release}/data/t")
      lay_out("releases/{release}/share/tpl/t -> ../../../../current/data/t")
    }

    result = survey()
    expect result.exit_code == 3
    expect result.stdout.starts_with("Release 2.0 is live, but it has missing files.\n")
    expect result.stdout.ends_with("""
      Missing files:
        share/tpl/t (it leads into 1.0)

      To finish the switch to 2.0, change 1 link:
        ln -sfn -- releases/2.0 /here/current

      """)
    point("current", "releases/2.0")
    expect survey().exit_code == 0
  })
}
