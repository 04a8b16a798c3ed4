import system { FakeDisk }
import ./fixtures { at, inventory_of, lay_out }

with Fs, Disk, FileInfo, FileControl = FakeDisk.new()

test "a file is pointed out unless its folder is mostly private, or is linked as a whole" {
  for item in "bin/a bin/new lib/a lib/b lib/c doc/a doc/b".words() { lay_out("/r/1/{item}") }
  lay_out("/pub/1 -> /r/1/bin/a\n/pub/2 -> /r/1/lib/a\n/pub/3 -> /r/1/doc/a\n/pub/4 -> /r/1/doc")
  var view = View()
  inventory = inventory_of(edit view)
  expect find(edit view, inventory.releases, inventory.links, "1") == [at("bin/new")]
}
