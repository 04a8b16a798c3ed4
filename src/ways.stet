// The way to a folder that's to hold public links, and may not exist yet.
import ./inventories { Inventory }
import ./places { Place }
import ./view { View }

// `folder` is where it really is, or would be once it was made. If something that's no folder
// blocks the way, the names go on from there as they were spelled.
pub data Way { folder: Place, is_searched: Bool, is_blocked: Bool = false }

pub fn follow(edit view: View, inventory: Inventory, route: [Text]) -> Way {
  releases = inventory.releases
  var here = Place()
  for at, name in route {
    next = places.child(here, name)
    end = releases.follow(edit view, next).end
    if end is :found(folder, :folder) {
      here = folder
      continue
    }

    // No folder may be made where a release, `current` or a bookmark belongs.
    is_open = match end {
      :found(file, _) => is_searched(inventory, file)
      :missing(gap, _) => is_searched(inventory, gap)
        and not releases.is_entrance(gap, is_wanted_as_folder: true)
        and not inventory.spared.has(gap)
      :looped => is_searched(inventory, next)
      :denied(_) => false
    }

    // The kernel can't climb back out of a folder that isn't there.
    return Way {
      folder: here + route[at..],
      is_searched: is_open and not route[at..].has(".."),
      is_blocked: is_open and view.look(next) is not :absent,
    }
  }

  Way { folder: here, is_searched: is_searched(inventory, here) }
}

// Whether the search would find a link at `place`, which is directly in this way's folder.
pub fn Way.is_reached(self, inventory: Inventory, place: Place) -> Bool {
  releases = inventory.releases
  if releases.holding(place) is not none or releases.unmounted_item(place) is not none {
    return false
  }

  (@is_searched or inventory.starts.has(place))
    and not inventory.spared.hides(place, inventory.starts)
}

// Whether the search would go into a folder at `place`.
fn is_searched(inventory: Inventory, place: Place) -> Bool {
  releases = inventory.releases
  if releases.holding(place) is not none or inventory.spared.skipped.covers(place) { return false }
  for depth in reverse 0..=place.size {
    if place[..depth] == releases.folder { return false }
    if inventory.starts.has(place[..depth]) { return true }
  }

  false
}
