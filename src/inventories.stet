// What a survey finds on the disk before it judges anything, and where it was told to look.
import ./links { Link, are_attributed }
import ./places { Place, Route }
import ./releases { Releases }
import ./skips { Skips }
import ./sparing { Spared }
import ./view { View }

pub type Inventory {
  pub readonly releases: Releases,
  pub readonly spared: Spared,
  pub readonly manifest: Route?,    // where each release lists its files, if they do
  pub readonly starts: Set<Place>,  // where the search for public links begins
  pub readonly links: List<Link>,   // the public links that it found
}
  claim are_attributed(@links, @releases)

  // A skipped link isn't public, and a bookmark only is if the search starts at it.
  claim every link in @links { not @spared.skipped.covers(link.place) }
  claim every link in @links {
    if @spared.bookmarks.has(link.place) { @starts.has(link.place) }
  }

pub fn gather(
  edit view: View,
  take releases: Releases,
  skipped: Skips,
  starts: [Place],
  manifest: Route?,
) -> Inventory {
  spared = Spared(releases, skipped)
  found = links.examine_all(edit view, releases, spared, starts)
  Inventory { releases, spared, manifest, starts: Set.of(starts), links: found }
}

pub fn Inventory.releases_in_use(self) -> List<Text> { links.releases_in_use(@releases, @links) }
