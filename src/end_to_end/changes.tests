// Something changes while a survey is under way.
import io
import sim
import server/scenarios { CommandResult, main_host, write_file }
import ../fixtures { lay_out, point }
import ./samples { halfway, through_current, with_manifests }
import ./scenes { survey, with_disk }

// Runs a survey, and calls `meddle` just before the given file operation. Returns none if the
// survey had ended by then.
fn survey_during(operation: Int, options: Str, meddle: concurrent fn()) -> CommandResult? {
  (result, meddled) =
    sim.pause_at_file_operation(operation, 1m, () => survey(options), _ => meddle())

  if meddled is none { none } else { result }
}

// The different results of flipping current before each file operation in turn.
fn results_of_flips(options: Str) -> List<CommandResult> {
  var results = List<CommandResult>()
  while survey_during(results.size + 1, options, () => point("current", "releases/2.0"))
      is some(result) {
    results.push(result)
    point("current", "releases/1.0")
  }

  results.dedup()
  results
}

// Makes a change before each file operation in turn. Each survey has to describe the installation
// as it was before the change or after it, and at least one has to have started again.
fn expect_no_blend(options: Str, change: concurrent fn(), undo: fn()) {
  change()
  after = survey(options)
  undo()
  before = survey(options)
  expect before != after

  var operation = 1, was_repeated = false
  while survey_during(operation, options, change) is some(result) {
    (stdout, changed) = result.stdout.cut_text("\nChanged during the survey")
    expect CommandResult { ..result, stdout } == after or result == before
    if changed is not none { was_repeated = true }
    undo()
    operation += 1
  }

  expect was_repeated
}

fn point_directly(release: Str) {
  for name in ["a", "b"] {
    point("public/{name}", "/here/releases/{release}/bin/{name}")
  }
}

fn point_or_remove(link: Str, target: Str) {
  if target.is_empty() { fixtures.remove(link) } else { point(link, target) }
}

// The programs are behind current, and so is the table, which each release ships.
fn with_shipped_tables(scene: fn()) {
  with_disk(halfway + ["current -> releases/1.0"], () => {
    point("public/tool", "/here/current/bin/tool")
    write_file("releases/1.0/table", "bin share\n* *\n")
    write_file("releases/2.0/table", "bin share\n2.0 2.0\n")
    scene()
  })
}

test "what's reached through a link that flips is examined again" with scenarios {
  with_disk(through_current, () => {
    [early, midway, late] = results_of_flips("") else panic("expected three different results")
    expect late == survey()
    point("current", "releases/2.0")
    expect early == survey()
    expect midway.stdout == early.stdout + """

      Changed during the survey, which was then repeated:
        /here/current, in the chain of 2 public links

      """
  })
}

test "a survey that runs out of attempts reports nothing" with scenarios {
  with_disk(through_current, () => {
    expect results_of_flips("--attempts 1")[1] == CommandResult {
      exit_code: 4,
      stderr: "which-release: the installation keeps changing, most recently at /here/current\n",
    }
  })
}

test "links that are all switched at once are never reported as a mixture" with scenarios {
  with_disk(through_current, () => {
    point_directly("2.0")
    after = survey()
    point_directly("1.0")
    before = survey()

    var operation = 1
    while survey_during(operation, "", () => point_directly("2.0")) is some(result) {
      expect result == before or result.stdout.starts_with(after.stdout)
      point_directly("1.0")
      operation += 1
    }
  })
}

test "a shared link that's made again during the survey isn't reported as missing" with scenarios {
  with_disk(through_current, () => {
    expect_no_blend("", () => point("current", "releases/2.0"), () => fixtures.remove("current"))
  })
}

test "a refusal has to hold still too" with scenarios {
  with_disk(through_current, () => {
    expect_no_blend(
      "--to 3.0",
      () => lay_out("releases/3.0/"),
      () => fixtures.remove("releases/3.0"),
    )
  })
}

test "a destination's file that's deleted during the survey is noticed" with scenarios {
  with_manifests(
    () => expect_no_blend(
      "--manifest FILES",
      () => fixtures.remove("releases/2.0/lib/first"),
      () => lay_out("releases/2.0/lib/first"),
    )
  )
}

test "a release that's never whole isn't offered, though each file is there at some time"
    with scenarios {
  with_manifests(() => {
    write_file("releases/2.0/FILES", "lib/first\nlib/other\n")
    expect_no_blend(
      "--manifest FILES",
      () => io.rename("releases/2.0/lib/first", "releases/2.0/lib/other"),
      () => io.rename("releases/2.0/lib/other", "releases/2.0/lib/first"),
    )
  })
}

test "a file that appears in a linked folder during the survey is asked for" with scenarios {
  with_disk(
    halfway + ["releases/1.0/doc/", "releases/2.0/doc/", "public/doc -> /here/releases/1.0/doc"],
    () => {
      expect_no_blend(
        "",
        () => lay_out("releases/1.0/doc/new"),
        () => fixtures.remove("releases/1.0/doc/new"),
      )
    },
  )
}

test "a live release's file that's deleted during the survey is noticed, with no plan to it"
    with scenarios {
  with_disk(through_current + ["releases/1.0/lib/x", "releases/3.0/"], () => {
    write_file("releases/1.0/FILES", "lib/x\n")
    expect_no_blend(
      "--manifest FILES --from 2.0 --to 3.0",
      () => fixtures.remove("releases/1.0/lib/x"),
      () => lay_out("releases/1.0/lib/x"),
    )
  })
}

test "a manifest that's rewritten during the survey is read again" with scenarios {
  with_manifests(
    () => expect_no_blend(
      "--manifest FILES",
      () => write_file("releases/2.0/FILES", "lib/other\n"),
      () => write_file("releases/2.0/FILES", "lib/first\n"),
    )
  )
}

test "a table that's reached through a link that flips is read again" with scenarios {
  with_shipped_tables(
    () => expect_no_blend(
      "--table current/table",
      () => point("current", "releases/2.0"),
      () => point("current", "releases/1.0"),
    )
  )
}

test "a table that's rewritten during the survey is read again" with scenarios {
  with_shipped_tables(
    () => expect_no_blend(
      "--table current/table",
      () => {
        point("public/tool", "/here/releases/2.0/bin/tool")
        write_file("releases/1.0/table", "bin share\n1.0 1.0\n")
      },
      () => {
        point("public/tool", "/here/releases/1.0/bin/tool")
        write_file("releases/1.0/table", "bin share\n* *\n")
      },
    )
  )
}

test "a layout that's mended during the survey is read again" with scenarios {
  with_disk(through_current, () => {
    expect_no_blend(
      "--layout layout",
      () => write_file("layout", "bin/* public\n"),
      () => write_file("layout", "bin/*\n"),
    )
  })
}

test "a file that takes a link's place during the survey is noticed" with scenarios {
  with_disk(through_current, () => {
    write_file("layout", "bin/a public/c\n")
    expect_no_blend("--layout layout", () => lay_out("public/c"), () => fixtures.remove("public/c"))
  })
}

test "a private folder that's opened during the survey is looked at again" with scenarios {
  with_disk(
    through_current + ["/private/key", "public/_key -> /private/key", "public/z -> /private/key"],
    () => {
      expect_no_blend(
        "",
        () => main_host().edit_disk(disk => { disk.denied = [] }),
        () => main_host().edit_disk(disk => { disk.denied = ["/private/key"] }),
      )
    },
  )
}

test "a skipped link that comes, flips or goes doesn't get the survey repeated" with scenarios {
  (first, second) = each(("", "one"), ("one", "two"), ("one", ""))
  link = each("public/x", "public/other/x")
  with_disk(through_current + ["public/other/"], () => {
    expected = survey()
    options = "--attempts 1 --skip public/x --skip public/other"
    var operation = 1
    loop {
      point_or_remove(link, first)
      result = survey_during(operation, options, () => point_or_remove(link, second)) else break
      expect result == expected
      operation += 1
    }

    expect operation > 20
  })
}

test "a link on the way to a skipped place that flips is followed again" with scenarios {
  with_disk(through_current + ["public/one/x -> gone", "public/two/"], () => {
    expect_no_blend(
      "--skip way/x",
      () => point("way", "public/two"),
      () => point("way", "public/one"),
    )
  })
}
