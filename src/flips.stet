// Which shared links may flip to a release. A plan asks so that it can change them, and a preview
// asks so that it can tell what the release would have if it were live.
//
// Both begin with the rule in `may_flip`. A plan then spares three kinds of link for the user's
// sake, which a preview takes to flip all the same:
// - a skipped `current`
// - a link that a bookmark goes through
// - an unmounted release's own link
// None of those changes what a release has, which is all that a preview is after. If a file needs
// a flip that the plan won't make, the plan's rehearsal finds that file missing.
import ./inventories { Inventory }
import ./links { Link }
import ./places { Place }
import ./releases { Releases }
import ./sparing { Spared }
import ./view { View }

pub type ForPlan { spared: read Spared, public: Set<Place>, behind_bookmarks: List<Place> }

// `on_the_way` has the links that public ones go through before they reach a release.
pub type ForPreview {
  bookmarks: List<Place> = [],
  public: Set<Place> = Set(),
  on_the_way: Set<Place> = Set(),
}

// A public link has to move anyway. Any other must still be what its name says after the flip,
// which rules out a bookmark, and a numbered alias of another series.
fn may_flip(
  releases: Releases,
  bookmarks: [Place],
  place: Place,
  release: Text,
  is_public: Bool,
) -> Bool {
  claim if bookmarks.has(place) and not is_public { not result }

  is_public or (not bookmarks.has(place) and releases.may_point(place, release))
}

pub fn for_plan(edit view: View, releases: Releases, spared: Spared, public: [Link]) -> ForPlan {
  claim if succeeds { identical(result.spared, spared) }
  claim if succeeds {
    every place in result.public {
      any link in public { link.place == place }
    }
  }

  surveyed = Set.of(public.map(link => link.place))
  ways_back = spared.bookmarks.filter(place => not surveyed.has(place))
  hops = ways_back.flat_map(place => releases.follow(edit view, place).hops)

  // `current` is there to be flipped, even if a bookmark goes through it.
  behind_bookmarks = hops.map(hop => hop.place).filter(place => not releases.is_current(place))
  ForPlan { spared, public: surveyed, behind_bookmarks }
}

// `place` is `current`, or is on a public link's way into a release.
pub fn ForPlan.allows(self, releases: Releases, place: Place, release: Text) -> Bool {
  claim if result {
    not @spared.skipped.covers(place) and if @spared.bookmarks.has(place) { @public.has(place) }
  }

  if @spared.skipped.covers(place) { return false }
  if releases.is_unmounted(place) { return false }  // Its disk may come back.

  // To flip it would lose the way back as surely as to change the bookmark itself.
  is_public = @public.has(place)
  if not is_public and @behind_bookmarks.has(place) { return false }
  may_flip(releases, @spared.bookmarks, place, release, is_public)
}

// A plan only asks about links that it meets on a public link's way, while a preview may meet any
// link, so those ways are collected here. Each ends at its first skipped link. A plan's goes on
// past a skipped link that doesn't choose the release.
pub fn for_preview(inventory: Inventory) -> ForPreview {
  releases = inventory.releases
  spared = inventory.spared
  var found = ForPreview { bookmarks: spared.bookmarks }
  for link in inventory.links {
    if link.request is none { continue }
    found.public.add(link.place)
    for hop in link.chain.hops[1..] {
      if releases.holding(hop.place) is not none or spared.skipped.covers(hop.place) { break }
      found.on_the_way.add(hop.place)
    }
  }

  found
}

// This is for deciding what's dropped, which has to be known before a plan can pick its other
// flips.
pub fn just_current() -> ForPreview { ForPreview {} }

pub fn ForPreview.allows(self, releases: Releases, place: Place, release: Text) -> Bool {
  if releases.is_current(place) { return true }
  is_public = @public.has(place)
  (is_public or @on_the_way.has(place))
    and may_flip(releases, @bookmarks, place, release, is_public)
}
