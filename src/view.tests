import system { FakeDisk }
import tasks
import ./fixtures { at, lay_out, point }

with Fs, Disk, FileInfo, FileControl = FakeDisk.new()

test "a view keeps its first answer, and notices a link that flipped, even there and back" {
  lay_out("/current -> 1")
  var view = View()
  expect view.look(at("/current")) == :link("1")
  expect view.changes().is_empty()

  point("/current", "2")
  expect view.look(at("/current")) == :link("1")
  expect view.changes().keys() == [at("/current")]

  // The inode is used again, so the clock has to tick for the links to differ.
  expect tasks.sleep(10ms) is :woke
  point("/current", "1")
  expect view.changes().keys() == [at("/current")]
}

test "a new link changes a public folder, and a new log doesn't" {
  lay_out("/pub/")
  var view = View()
  expect view.list(at("/pub"), :links_and_folders).is_empty()

  lay_out("/pub/log")
  expect view.changes().is_empty()

  lay_out("/pub/tool -> x")
  expect view.changes().keys() == [at("/pub")]
}
