// Notices files whose links a switch may not have made yet. Nothing says where such links belong,
// or that they should exist, so they're pointed out and left out of the plan.
import ./links { Link }
import ./places { Route }
import ./releases { Releases }
import ./view { View }

// The release's files that no public link reaches, in folders where at least half are reached.
pub fn find(edit view: View, releases: Releases, public: [Link], release: Text) -> List<Route> {
  asked = Set.of(public.filter_map(link => link.request?.item))
  var unlinked = List<Route>()
  for folder in Set.of(asked.map(item => copy places.parent(item))) {
    files = releases.files_in(edit view, release, folder)
    left_out = files.filter(item => not is_reached(item, asked))
    if 2 * left_out.size <= files.size { unlinked.append(left_out) }
  }

  unlinked.sorted()
}

// Whether a link asks for the item, or for a folder above it.
fn is_reached(item: Route, asked: Set<Route>) -> Bool {
  any depth in 0..=item.size { asked.has(item[..depth]) }
}
