// A release's own links may lead through a shared link, and so into whichever release is live. To
// learn what the release has, they're followed as if the shared links had flipped to it.
import ./chains { Chain, Changes }
import ./links { Link }
import ./places { Place, Route }
import ./releases { Releases }
import ./view { View }

// The links that a plan may flip besides `current`: the public ones, and those that they go through
// on their way into a release.
pub type SharedLinks { public: Set<Place> = Set(), on_the_way: Set<Place> = Set() }

// `chain` is where an item leads with the `flips` made.
pub data Preview { chain: Chain, flips: Changes }

pub fn just_current() -> SharedLinks { SharedLinks {} }

pub fn shared_links(releases: Releases, public: [Link]) -> SharedLinks {
  var found = SharedLinks {}
  for link in public {
    if link.request is none { continue }
    found.public.add(link.place)
    for hop in link.chain.hops[1..] {
      if releases.holding(hop.place) is not none or releases.skipped.covers(hop.place) { break }
      found.on_the_way.add(hop.place)
    }
  }

  found
}

pub fn follow(
  edit view: View,
  releases: Releases,
  shared: SharedLinks,
  release: Text,
  item: [Text],
) -> Preview {
  var flips = Changes()
  loop {
    chain = releases.follow(edit view, releases.route_to(release, item), flips)
    (link, behind) = next_flip(edit view, releases, shared, release, chain, flips)
      else return Preview { chain, flips }
    flips[link] = :point(places.absolute(releases.route_to(release, behind)))
  }
}

// The chain's first shared link that has yet to flip to the release, and the item that it leads to.
// A missing `current` is one too.
fn next_flip(
  edit view: View,
  releases: Releases,
  shared: SharedLinks,
  release: Text,
  chain: Chain,
  flips: Changes,
) -> (Place, Route)? {
  var passed = chain.hops.map(hop => hop.place)
  if chain.end is :missing(gap, _) { passed.push(gap) }
  for place in passed {
    if flips.has(place) or not shared.may_flip(releases, place, release) { continue }
    request = links.request_behind(edit view, releases, place, flips) else continue
    if request.release != release { return (place, request.item) }
  }

  none
}

// What a release has doesn't depend on whether `current` is skipped.
fn SharedLinks.may_flip(self, releases: Releases, place: Place, release: Text) -> Bool {
  releases.is_current(place)
    or @public.has(place)
    or (@on_the_way.has(place) and releases.may_point(place, release))
}
