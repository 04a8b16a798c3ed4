// Works out from the layout which links each release calls for, and what is in their places.
import ./drops
import ./flips { ForPreview }
import ./inventories { Inventory }
import ./layout { Layout, LayoutError, Line }
import ./links { Link }
import ./manifests
import ./places { Place, Route }
import ./previews
import ./releases { Releases }
import ./view { View }
import ./ways { Way }

// A place is filled if its link asks for the right item, wherever that link ends.
pub type Occupancy = filled | empty | taken

// A link that a release calls for. `route` is its place as the layout spells it.
pub data Call { place: Place, route: Route, item: Route, occupancy: Occupancy, line_number: Int }

pub data Calls { has_layout: Bool = false, by_release: Map<Text, Map<Place, Call>> = Map() }

pub fn Calls.of(self, release: Text) -> List<Call> { @by_release.get(release)?.values() else [] }

pub fn Calls.items(self, release: Text) -> List<Route> {
  @by_release.get(release)?.map((_, call) => call.item) else []
}

// The items that a release calls for, and whose places have no link that asks for them.
pub fn Calls.unlinked_items(self, release: Text) -> List<Route> {
  @of(release).filter(call => call.occupancy is not :filled).map(call => call.item)
}

// The newest release's calls at the places that every release in use calls for, and that are filled
// for none of them, in order of their places. `in_use` has the oldest release first.
pub fn Calls.missing(self, in_use: [Text]) -> List<Call> {
  claim if in_use.is_empty() { result.is_empty() }
  claim if in_use.last() is some(newest) {
    every call: Call {
      result.has(call)
        == (@of(newest).has(call) and every release in in_use {
          @by_release.get(release) is some(by_place)
            and by_place.get(call.place) is some(own)
            and own.occupancy is not :filled
        })
    }
  }

  newest = in_use.last() else return []
  missing = @of(newest).filter(call => in_use.all(release => @lacks_link(release, call.place)))
  missing.sorted_by(call => call.place[..])
}

fn Calls.lacks_link(self, release: Text, place: Place) -> Bool {
  by_place = @by_release.get(release) else return false
  by_place.get(place) is some(call) and call.occupancy is not :filled
}

// If the layout gives any release a place that it can't have, this fails with the first such line.
pub fn find(edit view: View, inventory: Inventory, laid_out: Layout) -> Calls {
  claim if succeeds {
    every release: Text {
      every call in result.of(release) { is_sound(call, inventory) }
    }
  }

  releases = inventory.releases
  asked = items_by_place(inventory.links)
  loaded = manifests.load_all(edit view, releases, inventory.manifest)
  flippable = flips.for_preview(inventory)
  all_ways = laid_out.lines.map(line => ways.follow(edit view, inventory, line.folder()))
  var by_release = Map<Text, Map<Place, Call>>(), errors = List<LayoutError>()
  for release in releases.names {
    invariant every _, done in by_release {
      every _, call in done { is_sound(call, inventory) }
    }

    var by_place = Map<Place, Call>()
    for at, line in laid_out.lines {
      invariant every _, call in by_place { is_sound(call, inventory) }

      way = all_ways[at]
      for item in items_of(edit view, releases, flippable, release, laid_out, line) {
        invariant every _, call in by_place { is_sound(call, inventory) }

        if loaded.by_release.get(release) is some(own)
            and drops.is_dropped(edit view, releases, release, item, own, loaded) {
          continue
        }

        name = line.name_for(item)
        place = places.child(way.folder, name)
        if not way.is_reached(inventory, place) {
          errors.push(LayoutError { line_number: line.number, mistake: :unreached })
        } else if not by_place.has(place) {
          route = places.child(line.folder(), name)
          occupancy = occupancy_of(edit view, way, place, is_asked_for: asked.get(place) == item)
          by_place[place] = Call { place, route, item, occupancy, line_number: line.number }
        }
      }
    }

    errors.append(nested_in(by_place))
    by_release[release] = by_place
  }

  if errors.min_by(error => error.line_number) is some(error) { fail error }
  Calls { has_layout: true, by_release }
}

// Its place isn't skipped or in a release, and is only filled by a public link that asks for its
// item, and only empty if nothing was seen there.
pub spec fn is_sound(call: Call, inventory: Inventory) -> Bool {
  not inventory.spared.skipped.covers(call.place)
    and inventory.releases.holding(call.place) is none
    and match call.occupancy {
      :filled => is_asked_at(call.place, call.item, inventory.links)
      :empty => View.look(place: call.place) returned :absent
      :taken => true
    }
}

spec fn is_asked_at(place: Place, item: Route, public: [Link]) -> Bool {
  any link in public {
    link.place == place and link.request is some(request) and request.item == item
  }
}

fn items_by_place(public: [Link]) -> Map<Place, Route> {
  claim every place, item in result { is_asked_at(place, item, public) }

  var items = Map<Place, Route>()
  for link in public {
    if link.request is some(request) { items[link.place] = request.item }
  }

  items
}

fn nested_in(by_place: Map<Place, Call>) -> List<LayoutError> {
  nested =
    by_place.filter((place, _) => any depth in 0..place.size { by_place.has(place[..depth]) })
  nested.map((_, call) => LayoutError { line_number: call.line_number, mistake: :nested })
}

fn occupancy_of(edit view: View, way: Way, place: Place, is_asked_for: Bool) -> Occupancy {
  if is_asked_for { return :filled }
  if way.is_blocked or view.look(place) is not :absent { :taken } else { :empty }
}

// What a line names in one release.
fn items_of(
  edit view: View,
  releases: Releases,
  flippable: ForPreview,
  release: Text,
  laid_out: Layout,
  line: Line,
) -> List<Route> {
  if not layout.is_pattern(line.path) { return [line.path] }

  parent = places.parent(line.path)
  folder = own_folder(edit view, releases, flippable, release, parent) else return []
  items = view.list(folder, :everything).map(name => places.child(parent, name))
  items.filter(item => laid_out.selects(line.path, item))
}

// The folder that the release would have if it were live. If even that is in another release, it's
// this one's own copy, if it has one.
fn own_folder(
  edit view: View,
  releases: Releases,
  flippable: ForPreview,
  release: Text,
  item: [Text],
) -> Place? {
  chain = previews.follow(edit view, releases, flippable, release, item).chain
  if links.request_at_end(releases, chain) is some(request)
      and request.release != release
      and releases.follow(edit view, releases.route_to(release, request.item)).end
        is :found(own, :folder) {
    return own
  }

  if chain.end is :found(folder, :folder) { folder } else { none }
}
