import io
import system { FakeDisk }
import tasks
import ./fixtures { at, lay_out, point, remove }

with Fs, Disk, FileInfo, FileControl = FakeDisk.new()

test "a view keeps its first answer, and notices a link that flipped, even there and back" {
  lay_out("/current -> 1")
  var view = View()
  expect view.look(at("/current")) == :link("1")
  expect view.changes().is_empty()

  point("/current", "2")
  expect view.look(at("/current")) == :link("1")
  expect view.changes().keys() == [at("/current")]

  // The inode is used again, so the clock has to tick for the links to differ.
  expect tasks.sleep(10ms) is :woke
  point("/current", "1")
  expect view.changes().keys() == [at("/current")]
}

test "a new link changes a public folder, and a new log doesn't" {
  lay_out("/pub/")
  var view = View()
  expect view.list(at("/pub"), :links_and_folders(except: [])).is_empty()

  lay_out("/pub/log")
  expect view.changes().is_empty()

  lay_out("/pub/tool -> x")
  expect view.changes().keys() == [at("/pub")]
}

// What may be at /d/x.
table Occupant | disk: Str {
  nothing      | "/d/"
  file         | "/d/x"
  folder       | "/d/x/"
  link         | "/d/x -> 1"
  other_link   | "/d/x -> 2"
}

test "whatever a view saw, it notices anything else in its place" {
  (first, second) = (each(Occupant.all), each(Occupant.all))
  lay_out(first.disk)
  var view = View()
  seen = view.look(at("/d/x"))
  if second != first {
    remove("/d/x")
    lay_out(second.disk)
  }

  expect view.look(at("/d/x")) == seen
  expect view.changes().keys() == if second == first { [] } else { [at("/d/x")] }
}

test "a file that comes, goes or is renamed changes a folder that was listed in full" {
  lay_out("/d/a")
  var view = View()
  expect view.list(at("/d"), :everything) == ["a"]
  expect view.changes().is_empty()

  remove("/d/a")
  lay_out(each("/d/a\n/d/b", "/d/", "/d/b"))
  expect view.list(at("/d"), :everything) == ["a"]
  expect view.changes().keys() == [at("/d")]
}

test "a file that was read changes with its contents, even if its size doesn't" {
  io.save("/FILES", "a\n")
  var view = View()
  expect view.read(at("/FILES")) == "a\n".bytes
  expect view.changes().is_empty()

  io.save("/FILES", each("b\n", "a\nb\n", ""))
  expect view.read(at("/FILES")) == "a\n".bytes
  expect view.changes().keys() == [at("/FILES")]
}

test "what has gone since it was read is a change, and not an error" {
  lay_out("/d/")
  io.save("/d/FILES", "a\n")
  var view = View()
  _ = view.list(at("/d"), :everything)
  _ = view.read(at("/d/FILES"))

  io.remove_tree("/d")
  if each(false, true) { lay_out("/d") }
  expect view.changes().keys() == [at("/d"), at("/d/FILES")]
}

test "what can't be read isn't taken to be empty" {
  lay_out("/folder/a\n/file")
  Fs.denied = ["/folder", "/file"]
  var view = View()
  expect view.list(at("/folder"), :everything) fails io.Error { reason: :denied, .. }
  expect view.read(at("/file")) fails io.Error { reason: :denied, .. }
}

test "the longest name that Linux allows is found, and a longer one is absent" {
  longest = "/" + "x".repeat(255)
  lay_out(longest)
  var view = View()
  expect view.look(at(longest)) == :present(:file)
  expect view.look(at("{longest}x")) == :absent
}
