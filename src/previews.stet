// A release's own links may lead through a shared link, and so into whichever release is live. To
// learn what the release has, they're followed as if the shared links had flipped to it.
import ./chains { Chain, Changes }
import ./flips { ForPreview }
import ./links
import ./places { Place, Route }
import ./releases { Releases }
import ./view { View }

// `chain` is where an item leads once the links in `flipped` are changed.
pub data Preview { chain: Chain, flipped: Changes }

pub fn follow(
  edit view: View,
  releases: Releases,
  flippable: ForPreview,
  release: Text,
  item: [Text],
) -> Preview {
  var flipped = Changes()
  loop {
    chain = releases.follow(edit view, releases.route_to(release, item), flipped)
    (link, behind) = next_flip(edit view, releases, flippable, release, chain, flipped)
      else return Preview { chain, flipped }
    flipped[link] = :point(places.absolute(releases.route_to(release, behind)))
  }
}

// The chain's first shared link that has yet to flip to the release, and the item that it leads to.
// A missing `current` is one too.
fn next_flip(
  edit view: View,
  releases: Releases,
  flippable: ForPreview,
  release: Text,
  chain: Chain,
  flipped: Changes,
) -> (Place, Route)? {
  var passed = chain.hops.map(hop => hop.place)
  if chain.end is :missing(gap, _) { passed.push(gap) }
  for place in passed {
    if flipped.has(place) or not flippable.allows(releases, place, release) { continue }
    request = links.request_behind(edit view, releases, place, flipped) else continue
    if request.release != release { return (place, request.item) }
  }

  none
}
