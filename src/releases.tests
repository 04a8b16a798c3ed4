import system { FakeDisk }
import ./fixtures { at, lay_out }
import ./namings { Naming }

with Fs, Disk, FileInfo, FileControl = FakeDisk.new()

test "only real folders are releases" {
  lay_out("/r/1.10/\n/r/1.9/\n/r/current -> 1.9\n/r/notes\n/r/lost+found/\n/r/bin/")
  var view = View()
  expect find(edit view, at("/r"), []).names == ["1.9", "1.10"]
  chosen: List<Text> = ["bin", "current", "lost+found", "notes"]
  expect find(edit view, at("/r"), chosen).names == ["bin", "1.9", "1.10"]
}

// The order in which releases with these names are found.
fn oldest_first(names: [Text]) -> List<Text> {
  for name in names { lay_out("/r/{name}/") }
  var view = View()
  find(edit view, at("/r"), chosen: names).names
}

test "versions sort as people number them" {
  listed = each(
    "1.09 1.10 2.0-beta 2.0-rc2 2.0-rc10 2.0 2.0.1 99999999999999999999",
    "1.1.1 1.1.1a 1.1.1w Acme-1.9 2.0b1 2.0-RC1 2.0.0-rc2 v2.0 2.0-hotfix1 2.0-5 2.0.1-1",
    "1.9 2.0-rc1-linux 2.0-linux",
    "Green blue-green blue _ 0",
  )

  names: List<Text> = listed.words().map(name => copy name)
  expect oldest_first(names) == names
}

test "generated names are in the model's order" (generated: [Naming; 6]) {
  // Only names of one version are told apart by the rest.
  var namings = generated[..] + generated[..].map(it => it.with_version_of(generated[0]))
  namings.sort_with((one, other) => one.is_older(other))
  var names = namings.map(naming => naming.text())
  names.dedup()
  expect oldest_first(names) == names
}

test "a release holds only what's in its own folder" {
  releases = Releases { folder: at("/r"), names: ["1.0"] }
  expect releases.holding(at(each("/r/1.0", "/r/1.0/bin/tool"))) == "1.0"
  expect releases.holding(at(each("/r", "/r/1.0.1/bin", "/s/1.0"))) is none
}

test "a release may be kept on another disk" {
  lay_out(
    "/r/1/\n/mnt/new/\n/r/2.0 -> /mnt/new\n/r/2 -> 2.0\n/r/v1 -> 1\n/r/logs -> /tmp\n/r/3 -> /"
  )
  var view = View()
  found = find(edit view, at("/r"), [])
  expect found.names == ["1", "2.0"]
  expect found.holding(at("/mnt/new/bin/tool")) == "2.0"
}

test "a link whose folder is inside another release's, or around it, is refused" {
  lay_out("/mnt/one/inner/\n/r/1 -> /mnt/one\n/r/2 -> {each("/mnt", "/mnt/one/inner")}")
  var view = View()
  expect find(edit view, at("/r"), []) fails Nested { one: "2", other: "1" }
}

test "a shortcut into a release isn't another release" {
  lay_out(each("/r/1/lib/", "/mnt/one/lib/\n/r/1 -> /mnt/one"))
  lay_out("/r/current -> 1\n/r/lib64 -> {each("1", "current")}/lib")
  var view = View()
  expect find(edit view, at("/r"), []).names == ["1"]
}

test "a second link to an older release's folder isn't another release" {
  lay_out("/mnt/one/inner/\n/r/1 -> /mnt/one\n/r/2 -> /mnt/one")
  var view = View()
  found = find(edit view, at("/r"), [])
  expect found.names == ["1"]
  expect found.holding(at("/mnt/one/inner/tool")) == "1"
}

test "releases that are side by side on another disk are told apart" {
  lay_out("/mnt/a/\n/mnt/ab/\n/mnt/file\n/r/1 -> /mnt/a\n/r/2 -> /mnt/ab")
  lay_out("/r/3 -> /mnt/file\n/r/4 -> /mnt/gone")
  var view = View()
  found = find(edit view, at("/r"), [])
  expect found.names == ["1", "2"]
  expect found.split(at("/mnt/ab/share/doc/guide")) == ("2", at("share/doc/guide"))
  expect found.holding(at("/mnt/file")) is none
}

test "a numbered link among the releases may only lead to one whose numbers begin with its own" {
  releases = Releases { folder: at("/r"), names: [] }
  expect releases.may_point(at("/r/v1"), each("1", "1.5", "01.5", "acme-1.0-rc2"))
  expect not releases.may_point(at("/r/v1"), each("2.0", "10.0", "2.1", "0.1", "blue"))
  expect releases.may_point(at("/r/1.4.x"), each("1.4", "1.4.2"))
  expect not releases.may_point(at("/r/1.4.x"), each("1", "1.40", "1.5", "14"))
  expect releases.may_point(at(each("/r/stable", "/v1", "/s/v1", "/r/bin/v1")), "2.0")
}
