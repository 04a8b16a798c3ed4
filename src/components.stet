// Infers which links belong together, from where the releases keep the files that they supply.
import ./links { Link }
import ./places { Route }
import ./releases { Releases }
import ./view { View }

// The component of the files at the top of a release, and of a link to a whole release.
pub const top: Route = ["."]

// `name` is a folder in the releases. `live` has the release that each of its links ends in.
pub data Component { name: Route, live: List<Text> }

pub fn Component.is_split(self) -> Bool { @live.any(release => release != @live[0]) }

// Groups the links that end in a release, in order of the groups' names.
pub fn infer(edit view: View, releases: Releases, links: [Link]) -> List<Component> {
  claim if succeeds { accounts_for(result, links) }

  // Each link is in the component that was named for its own item.
  claim if succeeds {
    every link in links {
      if link.attribution is :release(release) {
        link.request is some(request) and any component in result {
          component.live.has(release) and name_for(item: request.item) returned (component.name)
        }
      }
    }
  }

  var live = Map<Route, List<Text>>(), is_component = linked_folders(links)
  for at, link in links {
    invariant every release: Text {
      live.values().sum(group => group.count(it => it == release))
        == links[..at].count(it => it.attribution == :release(release))
    }

    invariant every done in links[..at] {
      if done.attribution is :release(release) {
        done.request is some(request) and any name, group in live {
          group.has(release) and name_for(item: request.item) returned name
        }
      }
    }

    :release(release) = link.attribution else continue
    request = link.request else panic("a chain that ends in a release has entered one")
    name = name_for(edit view, releases, request.item, edit is_component)
    live.get_or_insert(name, []).push(release)
  }

  live.keys().sorted().map(name => Component { name, live: live[name] })
}

// Each link that ends in a release is counted once, under that release, and nothing else is. No two
// components have one name, which could hide that it's split.
pub spec fn accounts_for(components: [Component], links: [Link]) -> Bool {
  (every release: Text {
    components.sum(component => component.live.count(live => live == release))
      == links.count(link => link.attribution == :release(release))
  })
    and every i, one in components {
      every j, other in components { i == j or one.name != other.name }
    }
}

// If the counts agree, each link's release is in some component.
pub proof fn none_is_left_out(components: [Component], links: [Link], release: Text) {
  require accounts_for(components, links)
  require any link in links { link.attribution == :release(release) }
  claim any component in components { component.live.has(release) }

  prove links.count(link => link.attribution == :release(release)) > 0
}

// A link to a folder serves all that's below it, so that's one component.
fn linked_folders(links: [Link]) -> Map<Route, Bool> {
  var linked = Map<Route, Bool>()
  for link in links {
    request = link.request else continue
    if link.attribution is :release(_) and link.chain.end is :found(_, :folder) {
      linked[request.item] = true
    }
  }

  linked
}

// The topmost folder on the item's path that's linked, or in which some release supplies a file.
// Any other just keeps components apart, as share/ often does. `known` has the answers so far.
fn name_for(
  edit view: View,
  releases: Releases,
  item: Route,
  edit known: Map<Route, Bool>,
) -> Route {
  for depth in 1..=item.size {
    folder: Route = item[..depth]
    if known.get_or_insert_by(folder, () => any_supplies_files(edit view, releases, folder)) {
      return folder
    }
  }

  top
}

fn any_supplies_files(edit view: View, releases: Releases, item: Route) -> Bool {
  releases.names.any(release => not releases.files_in(edit view, release, item).is_empty())
}
