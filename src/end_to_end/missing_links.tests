// What a layout calls for, and the links that are reported as missing.
import server/scenarios { CommandResult, write_file }
import ../fixtures { point }
import ./reports { lines_under }
import ./samples { link_to, no_links, usual_layout, usual_releases, with_usual_layout }
import ./scenes { expect_refusal, survey, with_layout }

test "a layout is refused by the line that's wrong" with scenarios {
  (text, complaint) = each(
    (
      "# My links\nbin/* public/bin\nshare/*/index public/share\n",
      "line 3 of the layout: * can only be in the path's last name",
    ),
    (
      "bin/* public/bin\nbin/a elsewhere/a\n",
      "line 2 of the layout: the search for public links wouldn't reach its place",
    ),
    (
      "share/* public/share\nshare/man/* public/share/man\n",
      "line 2 of the layout: it gives a release a place below another of its places",
    ),
  )

  with_layout(text, no_links + ["elsewhere/README", "releases/2.0/share/man/a.1"], () => {
    expect_refusal("--releases releases --layout layout public", complaint)
    expect_refusal("--releases releases --layout /gone public", "there's no layout at /gone")
  })
}

test "a missing link spoils a mixture that the table allows, unless only one release has it"
    with scenarios {
  with_usual_layout(["releases/2.0/bin/new"], () => {
    link_to("2.0", "bin/a bin/b")
    link_to("1.0", "share/tpl")
    write_file("table", "bin share/tpl\n2.0 1.0\n")
    expect survey("--layout layout --table table").exit_code == 1

    fixtures.remove("public/bin/b")
    result = survey("--layout layout --table table")
    expect result.exit_code == 3
    expect result.stdout.starts_with(
      "1 public link is missing. Releases are mixed, as line 2 of the table allows.\n"
    )
  })
}

test "missing links are counted and listed after broken ones" with scenarios {
  with_usual_layout(["public/bin/b -> gone"], () => {
    link_to("2.0", "bin/a")
    expect survey("--layout layout").stdout.starts_with("""
      1 public link is broken. 2 public links are missing. Release 2.0 is live.

      Components:
        bin  1 link  on 2.0

      Broken links:
        /here/public/bin/b dangles, as there's no /here/public/bin/gone (no plan covers it)

      Missing links:
        /here/public/bin/b, for bin/b (the place is taken)
        /here/public/share/tpl, for share/tpl

      """)
  })
}

test "the empty place of a file that has moved is one missing link, for its newest path"
    with scenarios {
  paths = usual_releases.map(path => path.replace("2.0/bin/b", "2.0/sbin/b"))
  with_layout("bin/* public/bin\nsbin/* public/bin\nshare/tpl public/tpl\n", paths, () => {
    link_to("2.0", "bin/a")
    point("public/tpl", "../releases/1.0/share/tpl")
    write_file("table", "bin share/tpl\n2.0 1.0\n")
    expect survey("--layout layout --table table") == CommandResult {
      exit_code: 3,
      stdout: """
        1 public link is missing. Releases are mixed, as line 2 of the table allows.

        Components:
          bin        1 link  on 2.0
          share/tpl  1 link  stranded on 1.0

        Missing links:
          /here/public/bin/b, for sbin/b

        To finish the switch to 2.0, change 2 links:
          ln -sT -- ../../releases/2.0/sbin/b /here/public/bin/b
          ln -sfn -- ../releases/2.0/share/tpl /here/public/tpl

        To retreat to 1.0, change 2 links:
          ln -sfn -- ../../releases/1.0/bin/a /here/public/bin/a
          ln -sT -- ../../releases/1.0/bin/b /here/public/bin/b

        """,
    }

    expect lines_under("Missing links:", survey("--layout layout --to 1.0").stdout)
      == ["/here/public/bin/b, for sbin/b"]
  })
}

test "with a layout, there's no guess about files whose neighbors have links" with scenarios {
  with_layout(each("", "{usual_layout}bin/b -"), usual_releases, () => {
    link_to("2.0", "bin/a share/tpl")
    expect survey("--layout layout") == CommandResult {
      exit_code: 0,
      stdout: """
        Release 2.0 is live.

        Components:
          bin        1 link  on 2.0
          share/tpl  1 link  on 2.0

        """,
    }
  })
}

test "a path that's called for has to be there, and so does all that it has in a release in use"
    with scenarios {
  with_layout("{usual_layout}doc public/doc", usual_releases + ["releases/1.0/share/tpl/u"], () => {
    link_to("1.0", "bin/a bin/b")
    expect survey("--layout layout --to 2.0").stdout.contains("""
      Can't finish the switch to 2.0, which has missing files:
        doc
        share/tpl/u

      """)
  })
}
