// Decides which files a release has dropped on purpose. A file is dropped if another release
// shipped it, and this one neither lists it nor has it. Any other file that it lacks is missing.
import ./flips
import ./links { Link }
import ./manifests { Manifest, Manifests }
import ./places { Route }
import ./previews
import ./releases { Releases }
import ./view { View }

// `own` is the release's manifest. An item that no manifest lists may be the site's own, so it
// isn't dropped.
pub fn is_dropped(
  edit view: View,
  releases: Releases,
  release: Text,
  item: Route,
  own: Manifest,
  all: Manifests,
) -> Bool {
  all.any_ships(item) and is_left_out(edit view, releases, release, item, own)
}

// The dropped items among those that links ask for. These have one more way to have been shipped:
// the manifest that listed a stale link's item was deleted with its release, so it's enough that no
// installed release has that item. `called_for` has the items that the layout wants.
pub fn among_linked(
  edit view: View,
  releases: Releases,
  release: Text,
  public: [Link],
  called_for: [Route],
  own: Manifest,
  all: Manifests,
) -> Set<Route> {
  // Nothing that the release lists or has counts as dropped.
  claim if succeeds {
    every item in result {
      not own.ships(item) and is_absent(release: release, item: item) returned true
    }
  }

  // A link that no manifest accounts for is only let go if it dangles already.
  claim if succeeds {
    every link in public {
      if link.request is some(request) and result.has(request.item) {
        link.chain.end is :missing(_, _) or all.any_ships(request.item)
      }
    }
  }

  var dropped = Set<Route>()
  stale = stale_items(releases, public, called_for)
  for item in unlisted_items(public, own) {
    invariant every done in dropped { not own.ships(done) }
    invariant every done in dropped { all.any_ships(done) or stale.has(done) }

    was_shipped = all.any_ships(item)
      or (stale.has(item)
        and releases.names.all(name => is_absent(edit view, releases, name, item)))
    if was_shipped and is_left_out(edit view, releases, release, item, own) { dropped.add(item) }
  }

  dropped
}

fn unlisted_items(public: [Link], own: Manifest) -> Set<Route> {
  var items = Set<Route>()
  for link in public {
    if link.request is some(request) and not own.ships(request.item) { items.add(request.item) }
  }

  items
}

fn is_left_out(
  edit view: View,
  releases: Releases,
  release: Text,
  item: Route,
  own: Manifest,
) -> Bool {
  not own.ships(item) and is_absent(edit view, releases, release, item)
}

fn is_absent(edit view: View, releases: Releases, release: Text, item: Route) -> Bool {
  // A gap anywhere else says nothing about this release, and may close when a shared link flips.
  claim if succeeds and result {
    last Releases.follow(route: releases.route_to(release, item)) returned chain
      and chain.end is :missing(place, _)
      and releases.holding(place) == release
  }

  // The folder is followed as if `current` had flipped, so that it's the release's own. The file
  // isn't, because a link through `current` is something that the release did ship. With the flip,
  // one whose target was never unpacked would pass for a dropped file.
  way = previews.follow(edit view, releases, flips.just_current(), release, places.parent(item))
  end = releases.follow(edit view, releases.route_to(release, item), way.flipped).end
  end is :missing(place, _) and releases.holding(place) == release
}

// The items that are only wanted by stale links, and not by the layout.
fn stale_items(releases: Releases, public: [Link], called_for: [Route]) -> Set<Route> {
  claim every link in public {
    if link.request is some(request) and result.has(request.item) { is_stale(link, releases) }
  }

  var stale =
    Set.of(public.filter(link => is_stale(link, releases)).filter_map(link => link.request?.item))
  if stale.is_empty() { return stale }

  for link in public {
    if link.request is some(request) and not is_stale(link, releases) {
      _ = stale.swap_remove(request.item)
    }
  }

  for item in called_for { _ = stale.swap_remove(item) }
  stale
}

// The first release on the link's way has been deleted. One that's unmounted may come back, and so
// may whichever one a missing `current` stood for.
fn is_stale(link: Link, releases: Releases) -> Bool {
  link.request is some(request)
    and request.release is none
    and link.chain.end is :missing(gap, _)
    and releases.is_entrance(gap, is_wanted_as_folder: true)
    and not releases.is_current(gap)
}
