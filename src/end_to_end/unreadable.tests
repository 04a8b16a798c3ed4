// A folder is private, or the disk fails.
import file_details
import server/scenarios { main_host }
import ../fixtures { lay_out, point }
import ./samples { halfway, through_current, with_manifests }
import ./scenes { expect_refusal, expect_verdict, survey, with_disk }

test "what can't be read isn't taken to be missing" with scenarios {
  with_disk(halfway, () => {
    main_host().edit_disk(disk => { disk.denied = ["releases/2.0/bin/tool"] })
    expect_refusal("--releases releases public", `"/here/releases/2.0/bin/tool": access is denied`)
  })
}

test "a disk error at any step stops the survey, and never changes its answer" with scenarios {
  with_manifests(() => {
    lay_out("/etc/other\npublic/other -> /etc/other")
    expected = survey("--manifest FILES")
    var calls_before = 0
    loop {
      main_host().edit_disk(disk => { disk.failing_calls = [calls_before] })
      result = survey("--manifest FILES")
      expect result == expected or (result.exit_code == 2 and result.stdout.is_empty())
      if not main_host().edit_disk(disk => disk.failing_calls.is_empty()) { break }
      calls_before += 1
    }

    expect calls_before > 20
  })
}

test "someone else's link into a private folder is reported, and the survey goes on"
    with scenarios {
  with_disk(halfway + ["/private/tool", "public/other -> /private/tool"], () => {
    main_host().edit_disk(disk => { disk.denied = ["/private/tool"] })
    report = survey().stdout
    expect report.starts_with("1 public link is broken.")
    expect report.contains(
      "/here/public/other can't be followed, as access to /private/tool is denied"
    )
    expect report.contains("To finish the switch to 2.0")
  })
}

test "a release's file that leads somewhere private breaks its link, and doesn't pass for supplied"
    with scenarios {
  with_disk(
    halfway + ["/private/key", "releases/2.0/bin/key", "public/key -> /here/releases/1.0/bin/key"],
    () => {
      point("releases/1.0/bin/key", "/private/key")
      main_host().edit_disk(disk => { disk.denied = ["/private/key"] })
      result = survey()
      expect result.exit_code == 3
      expect result.stdout.ends_with("""
        Broken links:
          /here/public/key can't be followed, as access to /private/key is denied

        To finish the switch to 2.0, change 2 links:
          ln -sfn -- /here/releases/2.0/bin/key /here/public/key
          ln -sfn -- ../releases/2.0/share/templates/letter /here/public/letter

        Can't retreat to 1.0, which has missing files:
          bin/key (access to /private/key is denied)

        """)
    },
  )
}

test "a link that climbs back out of a private folder is broken" with scenarios {
  with_disk(
    through_current + ["/private/", "public/c -> /private/../here/releases/1.0/bin/a"],
    () => {
      file_details.chmod("/private", 0)
      expect_verdict("", 3, "1 public link is broken. Release 1.0 is live.")
    },
  )
}
