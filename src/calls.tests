import io
import system { FakeDisk }
import ./fixtures { at, inventory_of, lay_out }

with Fs, Disk, FileInfo, FileControl = FakeDisk.new()

const two_releases = "/r/1/bin/a\n/r/2/bin/a\n/pub/"

fn calls_for(text: Str, disk: Str, starts: Str = "/pub", manifest: Str? = none) -> Calls {
  lay_out(two_releases)
  lay_out(disk)
  var view = View()
  inventory = inventory_of(edit view, starts, manifest)
  find(edit view, inventory, layout.parse(text, []))
}

// What release 2 calls for, as in "/pub/a=bin/a", or why the layout is refused.
fn called_for(text: Str, disk: Str = "", starts: Str = "/pub", manifest: Str? = none) -> Text {
  calls = calls_for(text, disk, starts, manifest) catch LayoutError(e) {
    return "line {e.line_number} is {e.mistake.name}"
  }

  calls.of("2").map(call => "{places.absolute(call.place)}={call.item.join("/")}").join(" ")
}

test "a pattern calls for each match that the release has, and a plain line for its one path" {
  disk = "/r/1/bin/old\n/r/2/bin/.keep\n/r/2/bin/b -> gone\n/r/2/bin/c/\n/r/2/bin/helper"
  expect called_for("bin/helper -\nbin/* pub\nlib/* pub\nbin/helper pub/h\ndoc pub/x/y", disk)
    == "/pub/a=bin/a /pub/b=bin/b /pub/c=bin/c /pub/h=bin/helper /pub/x/y=doc"
}

test "of two lines for one place the first wins, however the place is spelled" {
  place = each("pub/a", "/pub/./a/", "way/a", "pub/../pub/a")
  expect called_for("bin/* pub\nother {place}", "/way -> pub") == "/pub/a=bin/a"
  expect called_for("other {place}\nbin/* pub", "/way -> pub") == "/pub/a=other"
}

test "a dropped path isn't called for, and leaves its place to a later line" {
  lay_out("/r/1/bin/b\n/r/2/sbin/b")
  io.save("/r/1/FILES", "bin/b\n")
  io.save("/r/2/FILES", "sbin/b\n")
  text = "bin/b pub/b\nsbin/b pub/b\nunlisted pub/c"
  expect called_for(text, manifest: "FILES") == "/pub/b=sbin/b /pub/c=unlisted"
  expect called_for(text) == "/pub/b=bin/b /pub/c=unlisted"
}

test "a folder that leads through current has the release's own matches, wherever current is" {
  lay_out(each("", "/current -> r/0", "/current -> r/1", "/current -> r/2"))
  expect called_for("lib/* pub", "/r/1/lib64/x.1\n/r/2/lib64/x.2\n/r/2/lib -> /current/lib64")
    == "/pub/x.2=lib/x.2"
}

test "a place below another of any one release's is refused, by the lower place's line" {
  expect called_for("doc pub/doc\nbin/* pub/doc/deep") == "line 2 is nested"
  expect called_for("bin/* pub/doc/deep\ndoc pub/doc") == "line 1 is nested"
  expect called_for("old/* pub\nbin/a pub/x/a", "/r/1/old/x") == "line 2 is nested"
  expect called_for("old/* pub\nnew/* pub/x", "/r/2/old/x\n/r/2/new/y") == "line 2 is nested"
}

test "a place may be below one that only another release has" {
  expect called_for("old/* pub\nnew/* pub/x", "/r/1/old/x\n/r/2/new/y") == "/pub/x/y=new/y"
}

test "a place that the search wouldn't reach is refused" {
  lay_out("/r/3 -> /pub/disk\n/pub/disk/\n/r/4 -> /pub/unmounted\n/etc/file\n/r/shared/")
  (place, disk, starts) = each(
    ("/a", "", "/pub"),
    ("/etc/new/a", "", "/pub"),
    ("/pub/new/../../a", "", "/pub"),
    ("/pub/x/a", "/pub/x -> /etc", "/pub"),
    ("/pub/x/a", "/pub/x -> /etc/file", "/pub"),
    ("/pub/x/a", "/pub/x -> /r/1/bin", "/"),
    ("/pub/x/a", "/pub/x -> /r/0/bin", "/"),
    ("/pub/x/a", "/pub/x -> /current/bin", "/"),
    ("/current/a", "", "/"),
    ("/previous", "", "/"),
    ("/previous/a", "", "/"),
    ("/r/a", "", "/"),
    ("/r/shared/a", "", "/"),
    ("/pub/disk/a", "", "/pub"),
    ("/pub/unmounted/a", "", "/pub"),
  )

  expect called_for("none/* /etc\nbin/a {place}\nbin/a /etc/a", disk, starts)
    == "line 2 is unreached"
}

test "a place in a private folder is refused by its line" {
  lay_out("/private/x/")
  Fs.denied = ["/private/x"]
  expect called_for("bin/a /private/x/a") == "line 1 is unreached"
}

test "a place is where the links on the way lead, and may be an operand itself" {
  expect called_for("bin/* /pub/x/new", "/usr/\n/pub/x -> ../usr", "/usr") == "/usr/new/a=bin/a"
  expect called_for("bin/* /etc", "/etc/a -> /r/1/bin/a", "/etc/a") == "/etc/a=bin/a"
  expect called_for("bin/* /r/shared", "/r/shared/", "/r/shared") == "/r/shared/a=bin/a"
}

test "a place is filled by any link that asks for its path, and taken by anything else" {
  (disk, occupancy) = each(
    ("/pub/x/a -> /r/1/bin/a", Occupancy.filled),
    ("/pub/x/a -> /r/0/bin/a", Occupancy.filled),
    ("/pub/x/a -> /current/bin/a", Occupancy.filled),
    ("/pub/x -> y\n/pub/y/a -> b\n/pub/y/b -> /r/2/bin/./a", Occupancy.filled),
    ("", Occupancy.empty),
    ("/pub/x/", Occupancy.empty),
    ("/pub/x/a", Occupancy.taken),
    ("/pub/x/a/", Occupancy.taken),
    ("/pub/x/a -> gone", Occupancy.taken),
    ("/pub/x/a -> /r/2/bin", Occupancy.taken),
    ("/pub/x", Occupancy.taken),
    ("/pub/x -> gone", Occupancy.taken),
    ("/pub/x -> x", Occupancy.taken),
    ("/pub/x -> y\n/pub/y", Occupancy.taken),
  )

  expect calls_for("bin/a pub/x/a", disk).of("2").map(call => call.occupancy) == [occupancy]
}

test "a link is only missing if some release is in use, and all in use call for its place" {
  calls = calls_for("sbin/* pub\nbin/* pub", "/r/2/bin/new\n/r/1/bin/b\n/r/2/sbin/b")
  (in_use, missing) =
    each(("", ""), ("1", "bin/a bin/b"), ("2", "bin/a sbin/b bin/new"), ("1 2", "bin/a sbin/b"))
  expect calls.missing(in_use.words().map(name => copy name)).map(call => call.item)
    == missing.words().map(path => at(path))
}

test "a place that releases want for different paths is missing unless it's filled for one" {
  (holder, missing) = each(
    (" -> /r/1/bin/b", ""),
    (" -> /r/2/sbin/b", ""),
    (" -> /r/1/sbin/b", ""),
    (" -> /r/2/bin/a", "sbin/b is taken"),
    ("", "sbin/b is taken"),
  )

  disk = "/r/1/bin/b\n/r/2/sbin/b\n/pub/a -> /r/1/bin/a\n/pub/b{holder}"
  found = calls_for("sbin/* pub\nbin/* pub", disk).missing(["1", "2"])
  expect found.map(call => "{call.item.join("/")} is {call.occupancy.name}").join("") == missing
}
