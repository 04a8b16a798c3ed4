// The survey's only window on the installation. It reads each thing once and remembers it, so all
// the chains that pass through a shared link see the same target.
import file_details
import io
import system
import ./places { Place }

pub type Kind = file | folder  // Pipes, sockets and devices count as files.
pub type Node = absent | present(Kind) | link(target: Text)

pub type View { nodes: Map<Place, Node> = Map(), listings: Map<Place, List<Text>> = Map() }

pub fn View.new() -> View { View {} }

// What's at `place`, without following a link there.
pub fn View.look(edit self, place: Place) -> Node {
  @nodes.get_or_insert_by(place, () => read_node(place))
}

// The names in a folder, sorted.
pub fn View.list(edit self, folder: Place) -> List<Text> {
  @listings.get_or_insert_by(folder, () => io.list_names(path_of(folder)))
}

// A link may lead anywhere, so its target has to be able to name any path.
fn path_of(place: Place) -> Path { system.any_path(places.absolute(place)) }

fn read_node(place: Place) -> Node {
  metadata = file_details.metadata(path_of(place), follow: false) else return :absent
  match metadata.kind {
    :link => :link(system.decode_file_name(file_details.link_target(path_of(place))))
    :folder => :present(:folder)
    else => :present(:file)
  }
}
