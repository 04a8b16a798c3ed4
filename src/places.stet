// Paths as lists of names, so that "1.0" is never taken for a prefix of "1.0.1".

// The names to step through, as a link's target spells them. They may include "." and "..".
pub type Route = List<Text>

// Where something really is: the names from the root, with no ".", ".." or link before the last.
pub type Place = List<Text>

// A final slash becomes ".", because it demands a folder just as "/." does.
pub fn route_of(path: Str) -> Route {
  var route = Route()
  for name in path.split('/') {
    if not name.is_empty() { route.push(name) }
  }

  if path.ends_with("/") { route.push(".") }
  route
}

// It keeps "..", whose meaning depends on the links before it.
pub fn without_dots(route: [Text]) -> Route { route.filter(name => name != ".") }

pub fn absolute(place: [Text]) -> Text { "/" + place.join("/") }

// The target by which a link in `folder` reaches `place`.
pub fn relative(folder: [Text], place: [Text]) -> Text {
  var common = 0
  while common < folder.size and place.get(common) == folder[common] { common += 1 }
  steps = folder[common..].map(_ => copy "..") + place[common..]
  if steps.is_empty() { "." } else { steps.join("/") }
}

pub fn child(folder: [Text], name: Str) -> Place {
  var place = copy folder
  place.push(name)
  place
}

// The root is its own parent.
pub fn parent(place: [Text]) -> [Text] {
  if place.is_empty() { place } else { place[..place.size - 1] }
}

// Whether `place` is `folder` or is somewhere below it.
pub fn is_within(place: [Text], folder: [Text]) -> Bool {
  claim result
    == (folder.size <= place.size and every i in 0..folder.size { place[i] == folder[i] })

  folder.size <= place.size and place[..folder.size] == folder
}

pub fn overlap(a: [Text], b: [Text]) -> Bool { is_within(a, b) or is_within(b, a) }

expect route_of("/a//../b") == ["a", "..", "b"]
expect route_of("a/") == ["a", "."]
expect not is_within(route_of("r/1.0.1/bin"), route_of("r/1.0"))
expect relative(route_of("a/b/c"), route_of("a/d")) == "../../d"
expect relative(route_of("a"), route_of("a")) == "."
