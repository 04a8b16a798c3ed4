// A release's own list of what it ships, with one path on each line, as `find .` prints them.
import system
import ./chains
import ./places { Route }
import ./releases { Releases }
import ./view { View }

// `shipped` has the listed items, and the folders above them.
pub type Manifest { pub readonly listed: List<Route>, shipped: Set<Route> }
  // One that listed nothing would pass an empty folder for a release that has dropped every file.
  claim not @listed.is_empty()

// The installed releases' manifests that can be used.
pub data Manifests { by_release: Map<Text, Manifest> = Map() }

// Returns none if the file is missing, blank or unfinished, or is really another release's.
pub fn load(edit view: View, releases: Releases, release: Text, item: Route) -> Manifest? {
  end = chains.follow(edit view, releases.route_to(release, item)).end
  :found(place, :file) = end else return none
  if releases.holding(place) is some(owner) and owner != release { return none }
  parse(system.decode_file_name(view.read(place)))
}

// `item` is none if the releases have no manifests.
pub fn load_all(edit view: View, releases: Releases, item: Route?) -> Manifests {
  var all = Manifests {}
  route = item else return all
  for release in releases.names {
    all.by_release[release] = load(edit view, releases, release, route) else continue
  }

  all
}

pub fn Manifest.ships(self, item: Route) -> Bool { @shipped.has(item) }

pub fn Manifests.any_ships(self, item: Route) -> Bool {
  @by_release.any((_, manifest) => manifest.ships(item))
}

// One with no final newline was cut short as it was unpacked.
fn parse(text: Str) -> Manifest? {
  if not text.ends_with("\n") { return none }

  var listed = List<Route>(), shipped = Set<Route>()
  for line in text.lines() {
    item = places.without_dots(places.route_of(line))
    for depth in 1..=item.size { shipped.add(item[..depth]) }
    if not item.is_empty() { listed.push(item) }
  }

  if listed.is_empty() { none } else { Manifest { listed, shipped } }
}

test "a manifest ships what it lists, and the folders above that" {
  manifest = parse(".\n./bin/a b\r\n\nshare/\n") else panic("it's finished")
  expect manifest.listed.map(item => item.join("/")) == ["bin/a b", "share"]
  expect manifest.ships(["bin"]) and not manifest.ships(["share", "x"])
  expect parse(each("", "bin/a\nbin/")) is none
}
