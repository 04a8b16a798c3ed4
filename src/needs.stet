// What a release has to supply before it can be a destination.
import ./chains
import ./links { Link }
import ./places { Place, Route }
import ./releases { Releases }
import ./view { Kind, View }

// `kind` is none if either will do.
pub data Need { item: Route, kind: Kind? = none }

// Whatever a public link asks for, and in a linked folder, whatever any release in use has there.
pub fn infer(edit view: View, releases: Releases, public: [Link]) -> List<Need> {
  asked = asked_by(public)
  var needs = Set.of(asked)
  for release in links.releases_in_use(releases, public) {
    for need in asked {
      if need.kind is not some(:file) {
        needs.extend(contents(edit view, releases, release, need.item))
      }
    }
  }

  needs.keys()
}

fn asked_by(public: [Link]) -> List<Need> {
  var needs = Set<Need>()
  for link in public {
    request = link.request else continue
    kind: Kind? = if link.chain.end is :found(_, found) { found } else { none }
    needs.add(Need { item: request.item, kind })
  }

  needs.keys()
}

// All that can be reached below one of a release's folders, without leaving the releases.
fn contents(edit view: View, releases: Releases, release: Text, top: Route) -> List<Need> {
  var found = List<Need>(), entered = Set<Place>(), pending: List<Route> = [top]
  while pending.pop() is some(item) {
    :found(place, kind) =
      chains.follow(edit view, releases.route_to(release, item)).end else continue
    if item != top { found.push(Need { item, kind }) }
    if kind is :file or releases.holding(place) is none or entered.has(place) { continue }

    entered.add(place)
    for name in view.list(place, :everything) { pending.push(places.child(item, name)) }
  }

  found
}
