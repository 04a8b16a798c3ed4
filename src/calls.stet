// Works out from the layout which links each release calls for, and what is in their places.
import ./layout { Layout, LayoutError, Line }
import ./links { Link }
import ./manifests { Manifest }
import ./needs
import ./places { Place, Route }
import ./releases { Releases }
import ./view { View }
import ./ways { Way }

// A place is filled if its link asks for the right item, wherever that link ends.
pub type Occupancy = filled | empty | taken

// A link that a release calls for. `route` is its place as the layout spells it.
pub data Call { place: Place, route: Route, item: Route, occupancy: Occupancy, line_number: Int }

pub data Calls { has_layout: Bool = false, by_release: Map<Text, Map<Place, Call>> = Map() }

pub fn Calls.of(self, release: Text) -> List<Call> { @by_release.get(release)?.values() else [] }

// The items that a release calls for, and whose places have no link that asks for them.
pub fn Calls.unlinked_items(self, release: Text) -> List<Route> {
  @of(release).filter(call => call.occupancy is not :filled).map(call => call.item)
}

// The links that every release in use calls for, and that aren't there, in order of their places.
pub fn Calls.missing(self, in_use: [Text]) -> List<Call> {
  first = in_use.first() else return []
  missing = @of(first).filter(call => {
    call.occupancy is not :filled and in_use.all(release => @includes(release, call))
  })

  missing.sorted_by(call => call.place[..])
}

fn Calls.includes(self, release: Text, call: Call) -> Bool {
  @by_release.get(release) is some(called) and called.get(call.place)?.item == call.item
}

// `starts` has the places where the search for public links begins. If the layout gives any release
// a place that it can't have, this fails with the first such line.
pub fn find(
  edit view: View,
  releases: Releases,
  starts: [Place],
  public: [Link],
  laid_out: Layout,
) -> Calls {
  start_set = Set.of(starts)
  asked = Map.of_pairs(public.filter_map(link => (link.place, try link.request?.item)))
  manifests_by_release = load_manifests(edit view, releases)
  all_manifests = manifests_by_release.values()
  var calls = Calls { has_layout: true }, errors = List<LayoutError>()
  for line in laid_out.lines {
    is_pattern = layout.is_pattern(line.path)
    folder = if is_pattern { line.place[..] } else { places.parent(line.place) }
    way = ways.follow(edit view, releases, start_set, folder)
    for release in releases.names {
      edit called = calls.by_release.get_or_insert(release, Map())
      for item in items_of(edit view, releases, release, laid_out, line) {
        if manifests_by_release.get(release) is some(own)
            and needs.is_dropped(edit view, releases, release, item, own, all_manifests) {
          continue
        }

        name = (if is_pattern { item.last() } else { line.place.last() })
          else panic("a match and a place both end in a name")
        place = places.child(way.folder, name)
        if not way.is_reached(releases, start_set, place) {
          errors.push(LayoutError { line_number: line.number, mistake: :unreached })
        } else if not called.has(place) {
          route = places.child(folder, name)
          occupancy = occupancy_of(edit view, way, place, is_asked_for: asked.get(place) == item)
          called[place] = Call { place, route, item, occupancy, line_number: line.number }
        }
      }
    }
  }

  for _, called in calls.by_release {
    for place, call in called {
      if any depth in 0..place.size { called.has(place[..depth]) } {
        errors.push(LayoutError { line_number: call.line_number, mistake: :nested })
      }
    }
  }

  if errors.min_by(error => error.line_number) is some(error) { fail error }
  calls
}

fn occupancy_of(edit view: View, way: Way, place: Place, is_asked_for: Bool) -> Occupancy {
  if is_asked_for { return :filled }
  if way.is_blocked or view.look(place) is not :absent { :taken } else { :empty }
}

fn load_manifests(edit view: View, releases: Releases) -> Map<Text, Manifest> {
  item = releases.manifest else return Map()
  Map.of_pairs(
    releases.names.filter_map(name => (name, try manifests.load(edit view, releases, name, item)))
  )
}

// What a line names in one release.
fn items_of(
  edit view: View,
  releases: Releases,
  release: Text,
  laid_out: Layout,
  line: Line,
) -> List<Route> {
  if not layout.is_pattern(line.path) { return [line.path] }

  parent = places.parent(line.path)
  folder = own_folder(edit view, releases, release, parent) else return []
  items = view.list(folder, :everything).map(name => places.child(parent, name))
  items.filter(item => laid_out.selects(line.path, item))
}

// A release's folder may lead through a shared link, and so into whichever release is live. What
// counts is what it would hold once that link had flipped.
fn own_folder(edit view: View, releases: Releases, release: Text, item: [Text]) -> Place? {
  chain = releases.follow(edit view, releases.route_to(release, item))
  if links.request_at_end(releases, chain) is some(request)
      and request.release != release
      and releases.follow(edit view, releases.route_to(release, request.item)).end
        is :found(own, :folder) {
    return own
  }

  if chain.end is :found(folder, :folder) { folder } else { none }
}
