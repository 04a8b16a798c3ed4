import system { FakeDisk }
import ./fixtures { at, lay_out }

with Fs, Disk, FileInfo, FileControl = FakeDisk.new()

fn skipping(paths: Str) -> Skips {
  var view = View()
  find(edit view, paths.words().map(path => at(path)))
}

test "links on the way to a place are followed, and one that's there isn't" {
  lay_out("/pub/bin/file\n/pub/bin/x -> file\n/way -> pub/bin\n/gone -> pub/new\n/loop -> loop")
  (path, place) = each(
    ("/way", "/way"),
    ("/way/x", "/pub/bin/x"),
    ("/way/.", "/pub/bin"),
    ("/way/..", "/pub"),
    ("/way/../bin/./x", "/pub/bin/x"),
    ("/way/new/./deep/x", "/pub/bin/new/deep/x"),
    ("/way/x/y", "/pub/bin/file/y"),
    ("/gone/x", "/pub/new/x"),
    ("/loop", "/loop"),
    ("/loop/x", ""),
  )

  expect skipping(path).named.map(it => places.absolute(it)).join("") == place
}

test "a place covers what's below it, and not a name that only begins like its own" {
  lay_out("/pub/bin/")
  skipped = skipping("/pub/bin /pub/bin /pub/new/../lib")
  expect ["/pub/bin", "/pub/bin/a/b"].all(path => skipped.covers(at(path)))
  expect not ["/pub", "/pub/bin2", "/pub/lib", "/bin"].any(path => skipped.covers(at(path)))
  expect skipping("/").covers([]) and skipping("/").covers(at("/pub"))
}
