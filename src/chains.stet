// Follows a path one name at a time, as path_resolution(7) describes, to learn what realpath(3)
// doesn't tell: which links it passes through, and where it stops if it's broken.
import ./places { Place, Route }
import ./view { Kind, Node, View }

const max_hops = 40  // Linux's MAXSYMLINKS. A path that needs more fails with ELOOP.

// A link that was followed, and the names that were still to come after it.
pub data Hop { place: Place, target: Text, rest: Route }

pub type End = found(Place, Kind) | missing(Place, rest: Route) | looped | denied(Place)

pub data Chain { hops: List<Hop>, end: End }

// `point` replaces any link that's there, while `create` and `make_folder` need an empty place.
pub type Change = point(target: Text) | create(target: Text) | make_folder | remove
pub type Changes = Map<Place, Change>

// Follows `route` from the root.
pub fn follow(edit view: View, route: [Text]) -> Chain {
  var hops = List<Hop>()
  end = walk(edit view, Changes(), route, edit hops)
  Chain { hops, end }
}

// Follows `route` as if the changes had been made. If it fails, `hops` shows how far it got.
pub fn walk(edit view: View, changes: Changes, route: [Text], edit hops: List<Hop>) -> End {
  var here = Place(), kind = Kind.folder
  var pending = route.reversed()
  while pending.pop() is some(name) {
    if kind is :file {
      return :missing(places.child(here, name), pending.reversed())
    }

    if name == ".." {
      _ = view.look(places.child(here, name))  // It's denied if the folder may not be searched.
      _ = here.pop()
    }

    if name is "." | ".." { continue }

    here.push(name)

    // The links in /proc, as behind /dev/stdout, differ for each process, so a chain ends there.
    if here is ["proc", _] { return :found(here, :file) }

    match look_after(edit view, changes, here) {
      :absent => return :missing(here, pending.reversed())
      :present(found) => kind = found
      :link(target) => {
        if hops.size == max_hops { return :looped }
        hops.push(Hop { place: here, target, rest: pending.reversed() })
        here.truncate(if target.starts_with("/") { 0 } else { here.size - 1 })
        pending.append(places.route_of(target).reversed())
      }
    }
  }

  :found(here, kind)
}

fn look_after(edit view: View, changes: Changes, place: Place) -> Node {
  match changes.get(place) {
    some(:point(target)) => :link(target)
    some(:create(target)) => :link(target)
    some(:make_folder) => :present(:folder)
    some(:remove) => :absent
    none => view.look(place)
  }
}

// Where the route's last name is, without following a link there. None if its folder is missing.
pub fn locate(edit view: View, route: [Text]) -> Place? {
  :found(folder, :folder) = follow(edit view, places.parent(route)).end else return none
  match route.last() else "." {
    "." => folder
    ".." => copy places.parent(folder)
    name => places.child(folder, name)
  }
}
