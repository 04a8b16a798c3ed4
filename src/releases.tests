import system { FakeDisk }
import ./fixtures { at, lay_out }

with Fs, Disk, FileInfo, FileControl = FakeDisk.new()

test "only real folders are releases" {
  lay_out("/r/1.10/\n/r/1.9/\n/r/current -> 1.9\n/r/notes\n/r/lost+found/\n/r/bin/")
  var view = View()
  expect find(edit view, at("/r"), [at("/r/bin")]).names == ["1.9", "1.10"]
}

test "versions sort as people number them" {
  names = [
    "1.09", "1.10", "2.0-beta", "2.0-rc2", "2.0-rc10", "2.0", "2.0.1", "99999999999999999999",
  ]
  for i in 1..names.size { expect version_key(names[i - 1]) < version_key(names[i]) }
}

test "a release holds only what's in its own folder" {
  releases = Releases { folder: at("/r"), names: ["1.0"] }
  expect releases.holding(at(each("/r/1.0", "/r/1.0/bin/tool"))) == "1.0"
  expect releases.holding(at(each("/r", "/r/1.0.1/bin", "/s/1.0"))) is none
}

test "a release may be kept on another disk" {
  lay_out(
    "/r/1/\n/mnt/new/\n/r/2.0 -> /mnt/new\n/r/2 -> 2.0\n/r/v1 -> 1\n/r/logs -> /tmp\n/r/3 -> /"
  )
  var view = View()
  found = find(edit view, at("/r"), [])
  expect found.names == ["1", "2.0"]
  expect found.holding(at("/mnt/new/bin/tool")) == "2.0"
}
