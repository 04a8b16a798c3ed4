import system { FakeDisk }
import ./fixtures { at, lay_out, point, real_path }

with Fs, Disk, FileInfo, FileControl = FakeDisk.new()

fn chain_of(path: Str) -> Chain {
  var view = View()
  follow(edit view, at(path))
}

test "a chain records each link, including one in the middle of a path" {
  lay_out("/r/1/bin/tool\n/current -> r/1\n/pub/tool -> ../current/bin/tool")
  expect chain_of("/pub/tool") == Chain {
    hops: [
      Hop { place: at("/pub/tool"), target: "../current/bin/tool", rest: [] },
      Hop { place: at("/current"), target: "r/1", rest: at("bin/tool") },
    ],
    end: :found(at("/r/1/bin/tool"), :file),
  }
}

test "two dots climb from where a link led, and stop at the root" {
  lay_out("/r/1/bin/\n/short -> /r/1/bin")
  expect chain_of("/../short/..").end == :found(at("/r/1"), :folder)
}

test "a broken chain says where it stopped" {
  lay_out("/file\n/gone -> r/2/tool\n/slash -> file/\n/self -> self")
  expect chain_of("/gone").end == :missing(at("/r"), at("2/tool"))
  expect chain_of("/slash").end == :missing(at("/file/."), [])
  expect chain_of("/self").end == :looped
}

test "forty links are followed, and no more" {
  lay_out("/0")
  for n in 1..=41 { point("/{n}", "{n - 1}") }
  expect chain_of("/40").end == :found(at("/0"), :file)
  expect chain_of("/41").end == :looped
}

table Step | text: Str {
  folder   | "d"
  file     | "f"
  x        | "x"
  y        | "y"
  up       | ".."
  stay     | "."
  slash    | ""
}

type Target = List<Step> where 1 <= it.size <= 4

test "a chain ends where the disk says that it does" (targets: [Target; 4]) {
  lay_out("/f\n/d/f\n/d/d/")
  links = ["/x", "/y", "/d/x", "/d/y"]
  for i, link in links {
    target = targets[i].map(step => step.text).join("/")
    point(link, if target.is_empty() { "/" } else { target })
  }

  for link in links {
    end: Text? = if chain_of(link).end is :found(place, _) { places.absolute(place) } else { none }
    expect end == real_path(link)
  }
}
