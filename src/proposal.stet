// Proposes the link changes that would move an installation to one release. Whether they'd work is
// for the plans module to decide.
import ./calls { Call }
import ./chains { Chain, Changes, Hop }
import ./flips
import ./links { Link, Request }
import ./places { Place, Route }
import ./releases { Releases }
import ./sparing { Spared }
import ./view { View }

// A link in a chain that leads into the release by itself, and the item that it leads to.
data Lever { hop: Hop, item: Route }

// `needed` has the items that the destination has to supply.
pub fn propose(
  edit view: View,
  releases: Releases,
  spared: Spared,
  public: [Link],
  destination: Text,
  needed: [Route],
) -> Changes {
  claim if succeeds {
    every _, change in result { change is :point(_) }
  }

  claim if succeeds { spares_bookmarks_and_skips(result, spared, public) }

  var changes = flip_shared_links(edit view, releases, spared, public, destination)
  flip_current_for_needs(edit view, edit changes, releases, spared, needed, destination)
  repoint_the_rest(edit view, edit changes, releases, public, destination)
  changes
}

// Flips the links that carry several public ones along, and makes a missing `current` again.
fn flip_shared_links(
  edit view: View,
  releases: Releases,
  spared: Spared,
  public: [Link],
  destination: Text,
) -> Changes {
  var changes = Changes()
  users = links.count_users(public)
  flippable = flips.for_plan(edit view, releases, spared, public)
  for link in public {
    invariant spares_bookmarks_and_skips(changes, spared, public)

    if missing_current(releases, spared, link.chain) is some(place) {
      make_again(edit changes, place, releases.route_to(destination, []))
      continue
    }

    request = link.request else continue
    if request.release == destination { continue }
    lever = shared_lever(edit view, releases, link, request.release, users, place => {
      flippable.allows(releases, place, destination)
    }) else continue

    point(edit changes, lever.hop, releases.route_to(destination, lever.item))
  }

  changes
}

// The destination's own links may lead through `current`, even if no public link does.
fn flip_current_for_needs(
  edit view: View,
  edit changes: Changes,
  releases: Releases,
  spared: Spared,
  needed: [Route],
  destination: Text,
) {
  for item in needed {
    chain = releases.follow(edit view, releases.route_to(destination, item), changes)
    if missing_current(releases, spared, chain) is some(place) {
      make_again(edit changes, place, releases.route_to(destination, []))
    } else if chain.hops.first_where(hop => releases.is_current(hop.place)) is some(current) {
      if spared.skipped.covers(current.place) { continue }
      behind = links.request_behind(edit view, releases, current.place, changes)
      if behind is some(request) and request.release != destination {
        point(edit changes, current, releases.route_to(destination, request.item))
      }
    }
  }
}

// Whatever the shared links don't carry along is repointed by itself.
fn repoint_the_rest(
  edit view: View,
  edit changes: Changes,
  releases: Releases,
  public: [Link],
  destination: Text,
) {
  for link in public {
    request = link.request else continue
    chain = releases.follow(edit view, link.place, changes)
    if links.request_of(releases, chain) != Request { release: destination, item: request.item } {
      own = Hop { place: link.place, target: link.chain.hops[0].target, rest: [] }
      point(edit changes, own, releases.route_to(destination, request.item))
    }
  }
}

// Adds the links that the destination calls for, wherever the place is empty or `changes`
// would remove its link.
pub fn add_links(
  edit view: View,
  edit changes: Changes,
  releases: Releases,
  spared: Spared,
  called: [Call],
  destination: Text,
) {
  claim if succeeds { adds_just_called(changes, old changes, spared, called) }

  // `current` may be one of them, and then the others can go through it.
  for call in called {
    invariant adds_just_called(changes, old changes, spared, called)

    if not releases.is_current(call.place) { continue }
    add_link(edit view, edit changes, spared, call, releases.route_to(destination, []))
  }

  top = entrance(edit view, releases, destination, changes)
  for call in called {
    invariant adds_just_called(changes, old changes, spared, called)

    if releases.is_current(call.place) { continue }
    add_link(edit view, edit changes, spared, call, top)
  }
}

// `top` is the way into the destination.
fn add_link(edit view: View, edit changes: Changes, spared: Spared, call: Call, top: Route) {
  claim if succeeds { adds_just_called(changes, old changes, spared, [call]) }

  if call.occupancy is :filled { return }

  target = places.relative(places.parent(call.place), top + call.item)
  if call.occupancy is :taken {
    if changes.get(call.place) is some(:remove) { changes[call.place] = :point(target) }
    return
  }

  assert_not_spared(spared, call.place)
  changes[call.place] = :create(target)
  for depth in reverse 0..call.place.size {
    folder = copy call.place[..depth]
    if changes.has(folder) or view.look(folder) is not :absent { break }
    assert_not_spared(spared, folder)
    changes[folder] = :make_folder
  }
}

// calls.find refuses a layout that would put a link or a folder at a spared place. Most of that is
// only tested, so it's checked again here, and the claims on a plan rely on this check.
fn assert_not_spared(spared: Spared, place: Place) {
  if spared.has(place) {
    panic("a layout that would fill a bookmark's place or a skipped one is refused")
  }
}

// A link through `current` is carried along by the next flip, so that's the way in if it will do.
fn entrance(edit view: View, releases: Releases, destination: Text, changes: Changes) -> Route {
  for current in releases.currents() {
    behind = links.request_behind(edit view, releases, current, changes)
    if behind == Request { release: destination, item: [] } { return current }
  }

  releases.route_to(destination, [])
}

// A link is only created at a place that's called for and empty, and a folder where there's
// nothing.
pub spec fn fills_just_empty(changes: Changes, called: [Call]) -> Bool {
  every place, change in changes {
    (if change is :create(_) {
      any call in called { call.place == place and call.occupancy is :empty }
    }) and if change is :make_folder { View.look(place: place) returned :absent }
  }
}

// No earlier change is lost, and any other is for one of the calls.
pub spec fn adds_just_called(
  changes: Changes,
  earlier: Changes,
  spared: Spared,
  called: [Call],
) -> Bool {
  (every place, _ in earlier { changes.has(place) }) and every place, change in changes {
    earlier.get(place) == change or match change {
      :create(_) => not spared.has(place)
        and any call in called { call.place == place and call.occupancy is :empty }
      :make_folder => not spared.has(place)
        and not earlier.has(place)
        and View.look(place: place) returned :absent
      :point(_) => earlier.has(place)
        and any call in called { call.place == place and call.occupancy is :taken }
      :remove => false
    }
  }
}

// No bookmark or skipped place is changed, unless it's a public link.
pub spec fn spares_bookmarks_and_skips(changes: Changes, spared: Spared, public: [Link]) -> Bool {
  every place, _ in changes {
    if spared.bookmarks.has(place) or spared.skipped.covers(place) {
      any link in public { link.place == place }
    }
  }
}

// The link that the vendor would have flipped to move this one, if that isn't the public link
// alone. It's the one that most public links use, and of equals the first, so that with
// current -> v1 -> 1.0 it's current.
fn shared_lever(
  edit view: View,
  releases: Releases,
  link: Link,
  release: Text?,
  users: Map<Place, Int>,
  may_flip: fn(Place) -> Bool,
) -> Lever? {
  claim if succeeds and result is some(lever) { may_flip(lever.hop.place) }

  var levers = List<Lever>()
  for hop in link.chain.hops {
    if releases.holding(hop.place) is not none { break }  // A release's own links are left alone.
    if hop.place == link.place and users[hop.place] == 1 { continue }

    // An installed release is recognized without being wanted as a folder.
    behind = if release is none {
      links.request_behind(edit view, releases, hop.place)
    } else {
      links.request_of(releases, releases.follow(edit view, hop.place))
    }

    request = behind else continue
    if request.release != release { continue }

    // Flipping a later link would change where this one leads too.
    if not may_flip(hop.place) { break }
    levers.push(Lever { hop, item: request.item })
  }

  levers.min_by(lever => -users[lever.hop.place])
}

// A switch that removes `current` before it makes the new one can stop in between. If its place is
// skipped, it's not for a plan to fill.
fn missing_current(releases: Releases, spared: Spared, chain: Chain) -> Place? {
  :missing(place, _) = chain.end else return none
  if releases.is_current(place) and not spared.skipped.covers(place) { place } else { none }
}

fn make_again(edit changes: Changes, link: Place, to: Route) {
  changes[link] = :point(places.relative(places.parent(link), to))
}

// A relative link stays relative, so that the installation can still be moved.
fn point(edit changes: Changes, link: Hop, to: Route) {
  changes[link.place] = :point(
    if link.target.starts_with("/") {
      places.absolute(to)
    } else {
      places.relative(places.parent(link.place), to)
    }
  )
}
