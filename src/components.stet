// Infers which links belong together, from where the releases keep the files that they supply.
import ./chains
import ./links { Link }
import ./places { Route }
import ./releases { Releases }
import ./view { View }

// The component of the files at the top of a release, and of a link to a whole release.
const top: Route = ["."]

// `name` is a folder in the releases. `live` has the release that each of its links ends in.
pub data Component { name: Route, live: List<Text> }

pub fn Component.is_split(self) -> Bool { @live.any(release => release != @live[0]) }

// Groups the links that end in a release, in order of the groups' names.
pub fn infer(edit view: View, releases: Releases, links: [Link]) -> List<Component> {
  var live = Map<Route, List<Text>>(), has_files = Map<Route, Bool>()
  for link in links {
    :release(release) = link.attribution else continue
    request = link.request else panic("a chain that ends in a release has entered one")
    name = name_for(edit view, releases, request.item, edit has_files)
    live.get_or_insert(name, []).push(release)
  }

  live.keys().sorted().map(name => Component { name, live: live[name] })
}

// The topmost folder on the item's path in which some release supplies a file. A folder that only
// has other folders, as share/ often does, just keeps components apart. `has_files` is a cache.
fn name_for(
  edit view: View,
  releases: Releases,
  item: Route,
  edit has_files: Map<Route, Bool>,
) -> Route {
  for depth in 1..=item.size {
    folder: Route = item[..depth]
    if has_files.get_or_insert_by(folder, () => any_supplies_files(edit view, releases, folder)) {
      return folder
    }
  }

  is_folder = releases.names.any(name => {
    chains.follow(edit view, releases.route_to(name, item)).end is :found(_, :folder)
  })

  if is_folder and not item.is_empty() { item } else { top }
}

fn any_supplies_files(edit view: View, releases: Releases, item: Route) -> Bool {
  releases.names.any(release => not releases.files_in(edit view, release, item).is_empty())
}
