// Proposes the link changes that would move an installation to one release. Whether they'd work is
// for the plans module to decide.
import ./chains { Chain, Changes, Hop }
import ./links { Link, Request }
import ./places { Place, Route }
import ./releases { Releases }
import ./view { View }

// A link in a chain that leads into the release by itself, and the item that it leads to.
data Lever { hop: Hop, item: Route }

// `needed` has the items that the destination has to supply.
pub fn propose(
  edit view: View,
  releases: Releases,
  public: [Link],
  destination: Text,
  needed: [Route],
) -> Changes {
  claim if succeeds {
    every _, change in result { change is :point(_) }
  }

  var changes = Changes()
  users = links.count_users(public)
  for link in public {
    if missing_current(releases, link.chain) is some(place) {
      make_again(edit changes, place, releases.route_to(destination, []))
      continue
    }

    request = link.request else continue
    if request.release == destination { continue }
    lever = shared_lever(edit view, releases, link, request.release, users) else continue
    point(edit changes, lever.hop, releases.route_to(destination, lever.item))
  }

  // The destination's own links may lead through `current`, even if no public link does.
  for item in needed {
    chain = releases.follow(edit view, releases.route_to(destination, item), changes)
    if missing_current(releases, chain) is some(place) {
      make_again(edit changes, place, releases.route_to(destination, []))
    } else if chain.hops.first_where(hop => releases.is_current(hop.place)) is some(current) {
      behind = releases.follow(edit view, places.child(current.place, "."), changes)
      if links.request_of(releases, behind) is some(request) and request.release != destination {
        point(edit changes, current, releases.route_to(destination, request.item))
      }
    }
  }

  // Whatever the shared links don't carry along is repointed by itself.
  for link in public {
    request = link.request else continue
    chain = releases.follow(edit view, link.place, changes)
    if links.request_of(releases, chain) != Request { release: destination, item: request.item } {
      point(edit changes, link.chain.hops[0], releases.route_to(destination, request.item))
    }
  }

  changes
}

// The link that the vendor would have flipped to move this one, if that isn't the public link
// alone. It's the one that most public links use, and of equals the first, so that with
// current -> v1 -> 1.0 it's current.
fn shared_lever(
  edit view: View,
  releases: Releases,
  link: Link,
  release: Text?,
  users: Map<Place, Int>,
) -> Lever? {
  var levers = List<Lever>()
  for hop in link.chain.hops {
    if releases.holding(hop.place) is not none { break }  // A release's own links are left alone.
    if hop.place == link.place and users[hop.place] == 1 { continue }

    // A missing name only passes for a deleted release when it's wanted as a folder.
    route = if release is none { places.child(hop.place, ".") } else { hop.place }
    request = links.request_of(releases, releases.follow(edit view, route)) else continue
    if request.release == release { levers.push(Lever { hop, item: request.item }) }
  }

  levers.min_by(lever => -users[lever.hop.place])
}

// A switch that removes `current` before it makes the new one can stop in between.
fn missing_current(releases: Releases, chain: Chain) -> Place? {
  if chain.end is :missing(place, _) and releases.is_current(place) { place } else { none }
}

fn make_again(edit changes: Changes, link: Place, to: Route) {
  changes[link] = :point(places.relative(places.parent(link), to))
}

// A relative link stays relative, so that the installation can still be moved.
fn point(edit changes: Changes, link: Hop, to: Route) {
  changes[link.place] = :point(
    if link.target.starts_with("/") {
      places.absolute(to)
    } else {
      places.relative(places.parent(link.place), to)
    }
  )
}
