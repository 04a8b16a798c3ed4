// The places that the user has left out of the survey.
import ./chains
import ./places { Place, Route }
import ./view { View }

pub data Skips { named: Set<Place> = Set() }

// The routes begin at the root.
pub fn find(edit view: View, routes: [Route]) -> Skips {
  Skips { named: Set.of(routes.filter_map(route => place_of(edit view, route))) }
}

// Whether `place` is a skipped one, or is somewhere below one.
pub fn Skips.covers(self, place: Place) -> Bool {
  not @named.is_empty() and any depth in 0..=place.size { @named.has(place[..depth]) }
}

// Where the route's last name is, or would be if its folders were made.
pub fn place_of(edit view: View, route: Route) -> Place? {
  if chains.locate(edit view, route) is some(place) { return place }
  :missing(gap, rest) = chains.follow(edit view, route).end else return none
  places.without_dots(gap + rest)
}
