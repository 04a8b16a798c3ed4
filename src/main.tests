// Tests of the command line. The other tests that run the real main are in end_to_end/, by subject.
import server/scenarios { run_command, write_file }
import ./end_to_end/samples { halfway, no_links, through_current }
import ./end_to_end/scenes { expect_refusal, expect_verdict, with_disk, with_layout }
import ./fixtures { lay_out }

// One of the public links is in the releases' folder.
const public_among_releases: [Str] = [
  "acme/1.0/bin/a",
  "acme/1.0/tpl/t",
  "acme/2.0/bin/a",
  "acme/2.0/tpl/t",
  "acme/pub/t -> ../1.0/tpl/t",
  "bin/a -> ../acme/2.0/bin/a",
  "shortcut -> acme",
]

test "a command line that doesn't fit the disk is refused" with scenarios {
  with_disk(halfway, () => {
    write_file("table", "bin lib\n1.0\n")
    expect_refusal(
      "--releases releases --table table public",
      "line 2 of the table: a row needs one cell for each column",
    )
    expect_refusal("--releases releases --table gone public", "there's no table at /here/gone")
    expect_refusal("--releases releases --to 3.0 public", "there's no release named 3.0")
    expect run_command("--releases releases --from 1.0 --to 1.0 public").exit_code == 2
    expect_refusal(
      "--releases releases public releases/1.0",
      "/here/releases/1.0 is inside a release, so it isn't public",
    )
    expect_refusal("--releases x public", "/here/x isn't a folder with releases in it")
    expect_refusal("--releases public public", "/here/public isn't a folder with releases in it")
    expect_refusal("--releases releases x", "/here/x is neither a folder nor a link")
    expect_refusal(
      "--releases releases releases/1.0/bin",
      "/here/releases/1.0/bin is inside a release, so it isn't public",
    )
    lay_out("releases/store/3.0/\nreleases/3.0 -> store/3.0")
    expect_refusal(
      "--releases releases public",
      "can't tell 3.0 from store, as one is inside the other",
    )
  })
}

test "a command line is refused even if there are no public links" with scenarios {
  (arguments, message) = each(
    (
      "--layout layout .",
      "line 2 of the layout: the search for public links wouldn't reach its place",
    ),
    ("--to 3.0 public", "there's no release named 3.0"),
    ("public releases/2.0/bin", "/here/releases/2.0/bin is inside a release, so it isn't public"),
    ("--table table public", "line 4 of the table: a row needs one cell for each column"),
  )

  with_layout("bin/a public/a\n. previous\n", no_links, () => {
    write_file("table", "# From the vendor\nbin share\n2.0 1.0\n1.0\n")
    expect_refusal("--releases releases {arguments}", message)
  })
}

test "a stranded link is found under whichever operand it is" with scenarios {
  with_disk(through_current, () => {
    lay_out(
      "first/\nsecond/\nthird/\n{each("first", "second", "third")}/a -> /here/releases/2.0/bin/a"
    )
    expect_verdict(
      "first second third",
      3,
      "Releases are mixed, and the component bin is split between them.",
    )
  })
}

test "the releases' folder is refused as an operand, and a folder in it isn't" with scenarios {
  with_disk(public_among_releases, () => {
    expect_refusal(
      "--releases acme {each("acme bin", "shortcut bin", "bin/../acme/. bin", "bin ./acme/")}",
      "/here/acme is the releases' folder, so give the links or folders in it instead",
    )

    result = run_command("--releases acme acme/pub bin")
    expect result.exit_code == 3 and result.stdout.contains("tpl  1 link  stranded on 1.0")
  })
}

test "whatever folder an operand stands for, a stranded link in it never gets an all-clear"
    with scenarios {
  folder =
    each("/", "/opt", "/opt/r", "/opt/r/pub", "/opt/r/pub/deep", "/opt/r/2.0", "/mnt", "/mnt/3")
  with_disk(["/opt/r/1.0/a", "/opt/r/2.0/a", "/opt/r/pub/deep/", "/pub/a -> /opt/r/2.0/a"], () => {
    lay_out("/mnt/3/a\n/opt/r/3.0 -> /mnt/3\n/releases -> opt/r\n/way -> {folder}\n/far -> way")
    lay_out("{folder}/stranded -> /opt/r/1.0/a\n{folder}/sub/")
    operand = each(copy folder, "{folder}/", "{folder}/sub/..", "/way", "/way/.", "/far")
    result = run_command("--releases {each("/opt/r", "/releases")} /pub {operand}")

    // A link into a release, or deep into what may be one, is public and stands for no folder.
    is_link = operand == "/way" or operand == "/far"
    is_refused = match folder {
      "/opt/r" => true
      "/opt/r/2.0" | "/mnt/3" => not is_link
      "/opt/r/pub/deep" => is_link
      else => false
    }

    expect result.exit_code == if is_refused { 2 } else { 3 }
    expect result.stdout.is_empty() == is_refused
  })
}
