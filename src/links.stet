// Finds the public links, and attributes each to the release where its chain ends.
import ./chains { Chain, Changes, End }
import ./places { Place, Route }
import ./releases { Releases }
import ./sparing { Spared }
import ./view { View }

pub type Attribution = release(Text) | outside | broken

// What a chain asks of the first release that it enters, such as lib/libx.so. That's what it would
// ask of another release, even if this one's own links go on to lib/libx.so.1.
// `release` is none if the chain stops where a release, or the link to one, used to be, or on the
// way to one whose disk isn't mounted.
pub data Request { release: Text?, item: Route }

pub data Link { place: Place, chain: Chain, attribution: Attribution, request: Request? }

// It's broken, and nothing says what it should lead to.
pub fn Link.is_lost(self) -> Bool {
  // The claims on a plan leave such a link out, so it can't be one that works or asks for a file.
  claim if result { @attribution is :broken and @request is none }

  @attribution is :broken and @request is none
}

// Examines each link that's at or below one of the `starts`, in order of their paths.
pub fn examine_all(
  edit view: View,
  releases: Releases,
  spared: Spared,
  starts: [Place],
) -> List<Link> {
  // No link that's found is left out.
  claim if succeeds {
    last find_public returned found and result.map(link => link.place) == found
  }

  claim if succeeds { are_attributed(result, releases) }

  // No skipped link is public, and a bookmark only is if the user named it.
  claim if succeeds {
    every link in result { not spared.hides(link.place, Set.of(starts)) }
  }

  find_public(edit view, releases, spared, starts).map(place => examine(edit view, releases, place))
}

pub fn attribute(releases: Releases, end: End) -> Attribution {
  claim (result is :broken) == (end is not :found(_, _))
  claim every name: Text {
    (result == :release(name)) == (end is :found(place, _) and releases.holding(place) == name)
  }

  :found(place, _) = end else return :broken
  :release(releases.holding(place) else return :outside)
}

// Each link's attribution is that of its own chain's end.
pub spec fn are_attributed(links: [Link], releases: Releases) -> Bool {
  every link in links { link.attribution == attribute(releases, link.chain.end) }
}

// A release is live exactly when a link ends in it, and none ends in another.
pub fn live_release(links: [Link]) -> Text? {
  claim every release: Text { (result == release) == is_only_release(links, release) }

  first = try links.first_where(link => link.attribution is :release(_))
  :release(release) = first.attribution else return none
  is_alone = links.all(link => {
    link.attribution is not :release(_) or link.attribution == first.attribution
  })

  if is_alone { release } else { none }
}

pub spec fn is_only_release(links: [Link], release: Text) -> Bool {
  (any link in links { link.attribution == :release(release) }) and every link in links {
    if link.attribution is :release(name) { name == release }
  }
}

// The releases that any chain enters first or ends in, oldest first.
pub fn releases_in_use(releases: Releases, links: [Link]) -> List<Text> {
  releases.names.filter(name => {
    links.any(
      link => link.attribution == :release(name)
        or (link.request is some(request) and request.release == name)
    )
  })
}

// For each link in any chain, the number of public links whose chains have it.
pub fn count_users(links: [Link]) -> Map<Place, Int> {
  var users = Map<Place, Int>()
  for link in links {
    for place in Set.of(link.chain.hops.map(hop => hop.place)) { users.increment(place) }
  }

  users
}

fn examine(edit view: View, releases: Releases, place: Place) -> Link {
  claim if succeeds { Releases.follow(route: place) returned (result.chain) }

  chain = releases.follow(edit view, place)

  // No plan may move an unmounted release's own link, even if the user named it.
  request = if releases.is_unmounted(place) { none } else { request_of(releases, chain) }
  Link { place, attribution: attribute(releases, chain.end), request, chain }
}

// A chain that's about to climb back out of a link, as in lib64/../bin/tool, has yet to show which
// item it wants.
pub fn request_of(releases: Releases, chain: Chain) -> Request? {
  var requests = chain.hops.filter_map(hop => request_at(releases, hop.place, hop.rest))
  if request_at_end(releases, chain) is some(request) { requests.push(request) }
  requests.first_where(request => not request.item.has("..")) else requests.first()
}

// What the link at `place` asks for when it's used as a folder, as it is by a link that goes
// through it. That's why "." is added: a missing name only passes for a deleted release if it's
// wanted as a folder.
pub fn request_behind(
  edit view: View,
  releases: Releases,
  place: Place,
  changes: Changes = Changes(),
) -> Request? {
  request_of(releases, releases.follow(edit view, places.child(place, "."), changes))
}

// What the end of a chain asks of the release that it's in, or of the one that's gone from there.
pub fn request_at_end(releases: Releases, chain: Chain) -> Request? {
  // Whatever `current` leads to is meant to be a folder.
  is_of_current = chain.hops.any(hop => releases.is_current(hop.place) and hop.rest.is_empty())
  match chain.end {
    :found(place, _) => request_at(releases, place, [])
    :missing(place, rest) => {
      if releases.is_entrance(place, is_wanted_as_folder: is_of_current or not rest.is_empty()) {
        return Request { release: none, item: places.without_dots(rest) }
      }

      if releases.unmounted_item(place + rest) is some(item)
          and (is_of_current or not item.is_empty() or rest.last() == ".") {
        return Request { release: none, item }
      }

      request_at(releases, place, rest)
    }
    :looped | :denied(_) => none
  }
}

fn request_at(releases: Releases, place: Place, rest: [Text]) -> Request? {
  (release, below) = try releases.split(place)
  Request { release, item: places.without_dots(below + rest) }
}

// The search follows no link, and stays out of the releases, whose own links aren't public. It
// skips a bookmark, which is meant to be on another release, and doesn't look at a skipped place.
fn find_public(
  edit view: View,
  releases: Releases,
  spared: Spared,
  starts: [Place],
) -> List<Place> {
  claim if succeeds {
    every place in result { not spared.hides(place, Set.of(starts)) }
  }

  var found = Set<Place>(), pending = copy starts
  start_set = Set.of(starts)
  skipped_names = spared.skipped.names_by_folder()
  while pending.pop() is some(place) {
    invariant every link in found { not spared.hides(link, start_set) }

    if spared.skipped.covers(place) { continue }
    match view.look(place) {
      :link(_) => if not spared.hides(place, start_set) { found.add(place) }
      :present(:folder) => if place != releases.folder and releases.holding(place) is none {
        names = view.list(place, :links_and_folders(except: skipped_names.get(place) else []))
        for name in names { pending.push(places.child(place, name)) }
      }
      :present(:file) | :absent => {}
    }
  }

  found.keys().sorted()
}
