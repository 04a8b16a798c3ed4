// The survey's only window on the installation. It reads each thing once and remembers it, so all
// the chains that pass through a shared link see the same target, and so that it can tell afterward
// whether what it saw still holds.
import file_details
import io
import system { FileTime }
import ./places { Place, Route }

const max_name_bytes = 255  // Linux's NAME_MAX. A link can ask for a longer name, but none exists.

pub type Kind = file | folder  // Pipes, sockets and devices count as files.
pub type Node = absent | present(Kind) | link(target: Text)

// A link can't be edited, only replaced. So its identity shows a flip even if it has flipped back,
// unless it got the same inode within one tick of the clock. `node` is none if access was denied.
data Sighting { node: Node?, link_identity: Identity? = none }
data Identity { device: Int, inode: Int, changed: FileTime }

// Leave out files where they don't matter, so that a busy log folder doesn't count as a change.
// What's named in `except` isn't even looked at.
pub type Listing = everything | links_and_folders(except: List<Text>)

// It can't be copied, as what a copy went on to read wouldn't be checked.
pub unique type View {
  sightings: Map<Place, Sighting> = Map(),
  listings: Map<(Place, Listing), List<Text>> = Map(),
  contents: Map<Route, List<u8>> = Map(),
}

pub fn View.new() -> View { View {} }

// What's at `place`, without following a link there.
pub fn View.look(edit self, place: Place) -> Node {
  claim if succeeds {
    @sightings.get(place) is some(sighting) and sighting.node == result
  }

  // A survey may go on after a denial, so that has to be checked for changes too.
  claim if fails io.Error { reason: :denied, .. } { @sightings.has(place) }
  claim @remembers(old self)

  @sightings.get_or_insert_by(place, () => read_sighting(place)).node
    else fail io.error(path_of(place), :denied)
}

// The names in a folder, sorted.
pub fn View.list(edit self, folder: Place, listing: Listing) -> List<Text> {
  claim if succeeds { @listings.get((folder, listing)) == result }
  claim @remembers(old self)

  @listings.get_or_insert_by((folder, listing), () => read_names(folder, listing))
}

// Unlike the others, this follows any links on the way to `file`.
pub fn View.read(edit self, file: Route) -> List<u8> {
  claim if succeeds { @contents.get(file) == result }
  claim @remembers(old self)

  @contents.get_or_insert_by(file, () => read_contents(file))
}

// Reads everything again, and returns the places that differ. If none does, and no change was
// undone in between, all that this view has said was true when this call began.
pub fn View.changes(self) -> Set<Place> {
  // Whatever isn't reported has been read again, and was the same.
  claim if succeeds {
    every place, seen in @sightings { result.has(place) or read_sighting(place) returned seen }
  }

  claim if succeeds {
    every key, names in @listings { result.has(key.0) or read_names(key.0, key.1) returned names }
  }

  claim if succeeds {
    every file, bytes in @contents { result.has(file) or read_contents(file) returned bytes }
  }

  var changed = Set<Place>()
  for place, sighting in @sightings {
    if read_sighting(place) != sighting { changed.add(place) }
  }

  for (folder, listing), names in @listings {
    if read_names(folder, listing) != names { changed.add(folder) }
  }

  for file, bytes in @contents {
    if read_contents(file) != bytes { changed.add(file) }
  }

  changed
}

// Whether this view still has every answer that it had earlier.
spec fn View.remembers(self, earlier: View) -> Bool {
  (every place, seen in earlier.sightings { @sightings.get(place) == seen })
    and (every key, names in earlier.listings { @listings.get(key) == names })
    and every file, bytes in earlier.contents { @contents.get(file) == bytes }
}

pub fn is_too_long(name: Str) -> Bool { system.raw_name_bytes(name).size > max_name_bytes }

// A link may lead anywhere, so its target has to be able to name any path.
fn path_of(place: Place) -> Path { system.any_path(places.absolute(place)) }

fn read_sighting(place: Place) -> Sighting {
  inspect(place) catch io.Error { reason: :denied, .. } { Sighting { node: none } }
}

fn inspect(place: Place) -> Sighting {
  if place.last() is some(name) and is_too_long(name) { return Sighting { node: :absent } }

  path = path_of(place)
  loop {
    metadata = file_details.metadata(path, follow: false) else return Sighting { node: :absent }
    if metadata.kind is :folder { return Sighting { node: :present(:folder) } }
    if metadata.kind is not :link { return Sighting { node: :present(:file) } }

    target = file_details.link_target(path) catch e {
      if is_gone(e) { return Sighting { node: :absent } }
      if e.reason is :invalid { continue }  // Something that isn't a link has just replaced it.
      fail e
    }

    identity = Identity {
      device: metadata.device,
      inode: metadata.inode,
      changed: metadata.changed,
    }

    return Sighting { node: :link(system.decode_file_name(target)), link_identity: identity }
  }
}

// A folder that has just gone has no names. Its own sighting will show that it changed.
fn read_names(folder: Place, listing: Listing) -> List<Text> {
  names = io.list_names(path_of(folder)) catch e {
    if is_gone(e) { return [] }
    fail e
  }

  match listing {
    :everything => names
    :links_and_folders(except) => {
      left_out = Set.of(except)
      names.filter(name => {
        if left_out.has(name) { return false }
        metadata = file_details.metadata(path_of(places.child(folder, name)), follow: false)
        metadata?.kind is some(:link | :folder)
      })
    }
  }
}

// The same goes for a file that has just gone. A named pipe is refused, as it would hang the
// survey.
fn read_contents(file: Route) -> List<u8> {
  file_details.open_regular_file(path_of(file)).read_all() catch e {
    if is_gone(e) { return [] }
    fail e
  }
}

fn is_gone(error: io.Error) -> Bool { error.reason is :missing | :not_folder }
