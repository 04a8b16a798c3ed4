// The places that the user has left out of the survey.
import io
import ./chains
import ./places { Place, Route }
import ./view { View }

pub data Skips { named: Set<Place> = Set() }

// The routes begin at the root.
pub fn find(edit view: View, routes: [Route]) -> Skips {
  var found = Skips {}, denials = List<io.Error>()
  for route in routes {
    place = place_of(edit view, route) catch e {
      if e.reason is not :denied { fail e }
      denials.push(e)
      continue
    }

    found.named.add(place else continue)
  }

  // A way that can't be read might lead to any link, but nothing in a skipped folder is an error.
  for denial in denials {
    if not found.covers(places.route_of(denial.path)) { fail denial }
  }

  found
}

// Whether `place` is a skipped one, or is somewhere below one.
pub fn Skips.covers(self, place: Place) -> Bool {
  claim result == any skipped in @named { places.is_within(place, skipped) }

  not @named.is_empty() and any depth in 0..=place.size { @named.has(place[..depth]) }
}

// The last names of the skipped places, by the folder that each is in.
pub fn Skips.names_by_folder(self) -> Map<Place, List<Text>> {
  var names = Map<Place, List<Text>>()
  for place in @named {
    name = place.last() else continue
    names.get_or_insert(places.parent(place), []).push(name)
  }

  names
}

// Where the route's last name is, or would be if its folders were made.
pub fn place_of(edit view: View, route: Route) -> Place? {
  if chains.locate(edit view, route) is some(place) { return place }
  :missing(gap, rest) = chains.follow(edit view, route).end else return none
  places.without_dots(gap + rest)
}
