// The installed releases, and which of them a place belongs to.
import ./chains
import ./places { Place, Route }
import ./view { View }

// Each name is that of a folder in `folder`. They're in order, oldest first. `manifest` is where
// each one lists its files, if they do.
pub data Releases { folder: Place, names: List<Text>, manifest: Route? = none }

// A link such as `current` isn't a release, and nor is a folder that the user named as public.
pub fn find(edit view: View, folder: Place, public: [Place], manifest: Route? = none) -> Releases {
  names = view.list(folder, :links_and_folders).filter(name => {
    place = places.child(folder, name)
    name != "lost+found" and not public.has(place) and view.look(place) is :present(:folder)
  })

  Releases { folder, names: names.sorted_by(name => version_key(name)), manifest }
}

// The way to an item, such as bin/tool, in one release.
pub fn Releases.route_to(self, release: Str, item: [Text]) -> Route {
  places.child(@folder, release) + item
}

// The files that a release supplies directly in one of its folders, if it has that folder.
pub fn Releases.files_in(self, edit view: View, release: Str, item: Route) -> List<Route> {
  :found(folder, :folder) = chains.follow(edit view, @route_to(release, item)).end else return []
  names = view.list(folder, :everything).filter(name => {
    chains.follow(edit view, places.child(folder, name)).end is :found(_, :file)
  })

  names.map(name => places.child(item, name))
}

// The release whose folder is `place`, or has it somewhere below.
pub fn Releases.holding(self, place: [Text]) -> Text? {
  claim every name: Text {
    (result == name) == (@names.has(name) and is_below(place, @folder, name))
  }

  if not places.is_within(place, @folder) { return none }
  name = try place.get(@folder.size)
  if @names.has(name) { name } else { none }
}

// Whether a name that's missing from `place` would have led to the top of a release.
pub fn Releases.is_entrance(self, place: Place) -> Bool {
  places.parent(place) == @folder or @is_current(place)
}

// Whether `place` is the customary one for the link to the live release, in or beside their folder.
pub fn Releases.is_current(self, place: Place) -> Bool {
  place == places.child(@folder, "current")
    or place == places.child(places.parent(@folder), "current")
}

spec fn is_below(place: [Text], folder: [Text], name: Text) -> Bool {
  place.size > folder.size and place[..folder.size] == folder and place[folder.size] == name
}

// How a run of characters sorts against a different kind of run. A word comes before the end of a
// name, so 2.0-rc1 is older than 2.0, which is older than 2.0.1.
type Run = word | end | number

// Numbers are compared by their length and then as text, so that none is too large.
fn version_key(name: Str) -> List<(Int, Int, List<u8>)> {
  var key = List<(Int, Int, List<u8>)>()
  for run in name.bytes.chunks_by(byte => (byte.is_digit(), byte.is_letter())) {
    if run[0].is_digit() {
      digits = run[run.skip(0, "0")..]
      key.push((Int(Run.number), digits.size, copy digits))
    } else if run[0].is_letter() {
      key.push((Int(Run.word), 0, copy run))
    }
  }

  key.push((Int(Run.end), 0, []))
  key
}
