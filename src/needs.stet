// What a release has to supply before it can be a destination.
import ./calls { Calls }
import ./drops
import ./flips { ForPreview }
import ./inventories { Inventory }
import ./links { Link }
import ./manifests
import ./places { Place, Route }
import ./previews
import ./releases { Releases }
import ./view { Kind, View }

// `kind` is none if either will do.
pub data Need { item: Route, kind: Kind? = none }

// `dropped` has the linked items that the release is known not to ship. Their links have to go.
pub data Requirements { needs: List<Need>, dropped: Set<Route> = Set() }

pub fn Requirements.drops(self, link: Link) -> Bool {
  // The claims on a plan let such a link be removed.
  claim if result { link.request is some(request) and @dropped.has(request.item) }

  link.request is some(request) and @dropped.has(request.item)
}

// What the link asks for is needed, as the kind of thing that the link has now.
pub spec fn cover(needs: [Need], link: Link) -> Bool {
  if link.request is some(request) {
    any need in needs {
      need.item == request.item and if link.chain.end is :found(_, kind) { need.kind == kind }
    }
  }
}

pub spec fn include(needs: [Need], items: [Route]) -> Bool {
  every item in items {
    any need in needs { need.item == item }
  }
}

// What the release calls for is judged as if links asked for it, and wasn't dropped.
// Returns none if the release should have a manifest, and has no whole one.
pub fn of_release(
  edit view: View,
  inventory: Inventory,
  calls: Calls,
  release: Text,
) -> Requirements? {
  claim if succeeds and result is some(required) {
    every link in inventory.links { required.drops(link) or cover(required.needs, link) }
  }

  claim if succeeds and result is some(required) {
    include(required.needs, calls.unlinked_items(release))
  }

  // Without manifests, nothing counts as dropped.
  claim if succeeds and inventory.manifest is none {
    result is some(required) and required.dropped.is_empty()
  }

  claim if succeeds and inventory.manifest is some(item) {
    last from_manifests(release: release, manifest_item: item) returned required
      and identical(result, required)
  }

  match inventory.manifest {
    some(manifest_item) => from_manifests(edit view, inventory, calls, release, manifest_item)
    none => Requirements {
      needs: infer(edit view, inventory, calls.unlinked_items(release), release),
    }
  }
}

// All that the release lists, and whatever else is asked or called for, unless it was dropped.
fn from_manifests(
  edit view: View,
  inventory: Inventory,
  calls: Calls,
  release: Text,
  manifest_item: Route,
) -> Requirements? {
  claim if succeeds and result is some(required) {
    every link in inventory.links { required.drops(link) or cover(required.needs, link) }
  }

  claim if succeeds and result is some(required) {
    include(required.needs, calls.unlinked_items(release))
  }

  // All that the release's own manifest lists is needed, and none of that counts as dropped.
  claim if succeeds and result is some(required) {
    any manifests.load(_, _, name, _) returned some(own) {
      name == release
        and (every item in own.listed {
          any need in required.needs { need.item == item }
        })
        and every item in required.dropped { not own.ships(item) }
    }
  }

  // What's dropped was decided for this release and all the links, by the installed manifests.
  claim if succeeds and result is some(required) {
    last manifests.load_all returned loaded
      and last drops.among_linked(_, _, name, judged, _, _, all) returned dropped
      and name == release
      and identical(judged, inventory.links)
      and identical(all, loaded)
      and identical(dropped, required.dropped)
  }

  releases = inventory.releases
  public = inventory.links

  // This comes first, so that no other manifest is read for a release that's ruled out.
  own = try manifests.load(edit view, releases, release, manifest_item)
  all = manifests.load_all(edit view, releases, manifest_item)
  dropped = drops.among_linked(edit view, releases, release, public, calls.items(release), own, all)

  // Two links may want different kinds of one item, so neither need replaces the other.
  var needs = asked_by(public)
  needs.retain(need => not dropped.has(need.item))
  needs.append(calls.unlinked_items(release).map(item => Need { item }))
  linked = Set.of(needs.map(need => need.item))
  needs.append(own.listed.filter(item => not linked.has(item)).map(item => Need { item }))
  Requirements { needs, dropped }
}

// Whatever is asked or called for, and in such a folder, whatever the destination or any release
// in use has there.
fn infer(
  edit view: View,
  inventory: Inventory,
  called_for: [Route],
  destination: Text,
) -> List<Need> {
  claim if succeeds {
    every link in inventory.links { cover(result, link) }
  }

  claim if succeeds { include(result, called_for) }

  releases = inventory.releases
  asked = asked_by(inventory.links) + called_for.map(item => Need { item })
  var needs = Set.of(asked)
  var sources = inventory.releases_in_use()
  sources.push_unique(destination)
  flippable = flips.for_preview(inventory)
  for release in sources {
    for need in asked {
      if need.kind is not some(:file) {
        needs.extend(contents(edit view, releases, flippable, release, need.item, destination))
      }
    }
  }

  needs.keys()
}

fn asked_by(public: [Link]) -> List<Need> {
  claim every link in public { cover(result, link) }

  var needs = Set<Need>()
  for at, link in public {
    invariant every done in public[..at] { cover(needs.keys(), done) }

    request = link.request else continue
    kind: Kind? = if link.chain.end is :found(_, found) { found } else { none }
    needs.add(Need { item: request.item, kind })
  }

  needs.keys()
}

// All that could be reached below one of a release's folders if it were live, without leaving the
// releases. In the destination itself, a link that leads nowhere counts too, as it shows that a
// file is missing.
fn contents(
  edit view: View,
  releases: Releases,
  flippable: ForPreview,
  release: Text,
  top: Route,
  destination: Text,
) -> List<Need> {
  var found = List<Need>(), entered = Set<(Place, Place?)>(), pending: List<Route> = [top]
  while pending.pop() is some(item) {
    source = previews.follow(edit view, releases, flippable, release, item).chain.end
    :found(place, kind) = source else {
      if release == destination or source is :denied(_) { found.push(Need { item }) }
      continue
    }

    if item != top { found.push(Need { item, kind }) }
    if kind is :file or releases.holding(place) is none { continue }

    // Two names for one folder may be two folders in the destination, and each has to be complete.
    end = previews.follow(edit view, releases, flippable, destination, item).chain.end
    counterpart: Place? = if end is :found(there, _) { there } else { none }
    if entered.has((place, counterpart)) { continue }

    entered.add((place, counterpart))
    for name in view.list(place, :everything) { pending.push(places.child(item, name)) }
  }

  found
}
