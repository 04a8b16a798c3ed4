// The places that the search passes over and that a plan leaves alone: those that the user has
// skipped, and the bookmarks, where a link named `previous` is the user's way back.
import ./places { Place }
import ./releases { Releases }
import ./skips { Skips }

pub type Spared { pub readonly skipped: Skips, pub readonly bookmarks: List<Place> }
  // So `current` is never a bookmark.
  claim every place in @bookmarks { place.last() == "previous" }

pub fn Spared.new(releases: Releases, take skipped: Skips) -> Spared {
  Spared { skipped, bookmarks: releases.bookmark_places() }
}

pub fn Spared.has(self, place: Place) -> Bool { @bookmarks.has(place) or @skipped.covers(place) }

// Whether a link at `place` isn't public. A bookmark is, if it's among the search's `starts`.
pub fn Spared.hides(self, place: Place, starts: Set<Place>) -> Bool {
  @skipped.covers(place) or (@bookmarks.has(place) and not starts.has(place))
}
