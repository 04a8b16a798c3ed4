// Puts the parts of a survey together.
import ./chains
import ./links { Link }
import ./places { Place, Route }
import ./releases { Releases }
import ./view { View }

// What the user asked for. The routes begin at the root.
pub data Scope { releases: Route, public: List<Route> }

// Why the scope doesn't fit what's on the disk.
pub type ScopeError = no_releases(Route) | not_public(Route) | inside_release(Route)

pub data Survey { releases: Releases, links: List<Link> }

pub fn run(scope: Scope) -> Survey {
  var view = View()
  examine(edit view, scope)
}

fn examine(edit view: View, scope: Scope) -> Survey {
  named = scope.public.map(route => {
    chains.locate(edit view, route) else fail ScopeError.not_public(route)
  })

  installed = find_releases(edit view, scope.releases, named)
  public = named.map(place => starting_point(edit view, installed, place))
  found = links.examine_all(edit view, installed, public)
  Survey { releases: installed, links: found }
}

fn find_releases(edit view: View, route: Route, public: [Place]) -> Releases {
  :found(folder, :folder) =
    chains.follow(edit view, route).end else fail ScopeError.no_releases(route)
  installed = releases.find(edit view, folder, public)
  if installed.names.is_empty() { fail ScopeError.no_releases(route) }
  installed
}

// A link to an ordinary folder, such as /bin, stands for that folder. Any other is a public link.
fn starting_point(edit view: View, installed: Releases, named: Place) -> Place {
  if installed.holding(named) is not none { fail ScopeError.inside_release(named) }

  end = chains.follow(edit view, named).end
  if end is :found(folder, :folder) and installed.holding(folder) is none { return folder }
  if view.look(named) is not :link(_) { fail ScopeError.not_public(named) }
  named
}
