// The installed releases, which of them a place belongs to, and the customary places around their
// folder, where links such as `current` are kept.
import ./chains { Chain, Changes, End, Hop }
import ./places { Place, Route }
import ./versions
import ./view { View }

pub type Releases {
  pub readonly folder: Place,
  pub readonly names: List<Text>,  // in `folder`, oldest first
  named_as: Place? = none,         // where the user sees `folder`, which may be a link to it
  relocated: List<Relocated> = [],
  unmounted: List<Unmounted> = [],
  others: List<Place> = [],  // the folders in `folder` that aren't releases
}
  // No release is inside another, so no place is in two.
  claim every release in @relocated { are_apart(release.home, @folder) }
  claim every i, one in @relocated {
    every j, other in @relocated { i == j or are_apart(one.home, other.home) }
  }

  claim every release in @relocated { @names.has(release.name) }

// A release that's kept elsewhere, as on another disk, and has a link in the place of its folder.
data Relocated { name: Text, home: Place }

// A release whose link dangles, as when its disk isn't mounted, so it isn't among the installed
// ones. `home` is where it would be.
data Unmounted { name: Text, home: Place }

// One would-be release is inside the other, so a mixture of the two would pass for one release.
pub data Nested { one: Text, other: Text }

// A folder is a release if it's named like a version, or the user has `chosen` it. A link is one
// only if it's named like a version and leads to a folder of its own, unlike `current`, `logs` or
// `v2 -> 2.0`. `named_as` is where the user sees the folder, which may be a link to it.
pub fn find(edit view: View, folder: Place, chosen: [Text], named_as: Place? = none) -> Releases {
  var found = Releases { folder, names: [], named_as }
  var overlapping = List<Relocated>(), dangling = List<(Place, Unmounted)>()
  for name in view.list(folder, :links_and_folders(except: []))
      .sorted_by(name => versions.sort_key(name)) {
    place = places.child(folder, name)
    if view.look(place) is :present(:folder) {
      is_release = is_versioned(name) or (chosen.has(name) and name != "lost+found")
      if is_release { found.names.push(name) } else { found.others.push(place) }
    } else if is_versioned(name) and found.own_end(edit view, place) is some(end) {
      match end {
        :found(home, :folder) if found.overlaps(home) => overlapping.push(Relocated { name, home })
        :found(home, :folder) => {
          found.names.push(name)
          found.relocated.push(Relocated { name, home })
        }
        :missing(gap, rest) =>
          dangling.push((gap, Unmounted { name, home: places.without_dots(gap + rest) }))
        :found(_, :file) | :looped | :denied(_) => {}
      }
    }
  }

  // A link that breaks off in a release, or where one used to be, is just an alias or a shortcut.
  for (gap, link) in dangling {
    if found.holding(gap) is none and not found.is_entrance(gap, is_wanted_as_folder: true) {
      found.unmounted.push(link)
    }
  }

  for link in overlapping {
    if found.nested_with(link.home) is some(other) { fail Nested { one: link.name, other } }
  }

  found
}

pub fn is_versioned(name: Str) -> Bool { name.bytes.any(byte => byte.is_digit()) }

// Where a link's chain ends, if it isn't an alias of another link.
fn Releases.own_end(self, edit view: View, link: Place) -> End? {
  chain = chains.follow(edit view, link)
  is_alias = chain.hops.any(hop => {
    hop.place != link and places.is_within(hop.place, @folder) and not @is_gateway(hop)
  })

  if is_alias { none } else { chain.end }
}

// A link among the releases that only leads to where some are kept, as `disk` does in disk/2.0.
fn Releases.is_gateway(self, hop: Hop) -> Bool {
  hop.place.size == @folder.size + 1
    and not is_versioned(hop.place[@folder.size])
    and not @is_current(hop.place)
    and not places.without_dots(hop.rest).is_empty()
}

fn Releases.overlaps(self, home: Place) -> Bool {
  places.overlap(home, @folder) or @relocated.any(it => places.overlap(home, it.home))
}

// The folder that has `home` inside it, or the reverse. A second name for a release does no harm,
// and nor does a shortcut into a numbered folder, such as `lib64 -> 1.0/lib64`.
fn Releases.nested_with(self, home: Place) -> Text? {
  if places.overlap(home, @folder) {
    owner = try home.get(@folder.size)
    return if home.size == @folder.size + 1 or is_versioned(owner) { none } else { owner }
  }

  @relocated.first_where(it => it.home != home and places.overlap(home, it.home))?.name
}

// The way to an item, such as bin/tool, in one release.
pub fn Releases.route_to(self, release: Str, item: [Text]) -> Route {
  places.child(@folder, release) + item
}

// Follows `route` as if the changes had been made. A link into a private folder is just broken, and
// shouldn't stop the survey. The releases have to be readable, though.
pub fn Releases.follow(
  self,
  edit view: View,
  route: [Text],
  changes: Changes = Changes(),
) -> Chain {
  var hops = List<Hop>()
  end = chains.walk(edit view, changes, route, edit hops) catch e {
    barrier = places.route_of(e.path)
    if e.reason is not :denied or @encloses(barrier) { fail e }
    End.denied(barrier)
  }

  Chain { hops, end }
}

// The files that a release supplies directly in one of its folders, if it has that folder.
pub fn Releases.files_in(self, edit view: View, release: Str, item: Route) -> List<Route> {
  :found(folder, :folder) = @follow(edit view, @route_to(release, item)).end else return []
  names = view.list(folder, :everything).filter(name => {
    @follow(edit view, places.child(folder, name)).end is :found(_, :file)
  })

  names.map(name => places.child(item, name))
}

// The release whose folder is `place`, or has it somewhere below.
pub fn Releases.holding(self, place: [Text]) -> Text? {
  claim if result is some(name) { @holds(name, place) and @names.has(name) }
  claim every name: Text {
    if @holds(name, place) { result == name }
  }

  @split(place)?.0
}

// That release, and the names that lead from its top to `place`.
pub fn Releases.split(self, place: [Text]) -> (Text, Route)? {
  if places.is_within(place, @folder)
      and place.get(@folder.size) is some(name)
      and @names.has(name) {
    return (name, place[@folder.size + 1..])
  }

  release = try @relocated.first_where(it => places.is_within(place, it.home))
  (release.name, place[release.home.size..])
}

// The folder among the releases that isn't one, and is `place` or has it somewhere below.
pub fn Releases.other_holding(self, place: Place) -> Place? {
  @others.first_where(other => places.is_within(place, other))
}

// Whether `place` is in the releases' folder, or in a release that's kept elsewhere.
fn Releases.encloses(self, place: Place) -> Bool {
  places.is_within(place, @folder) or @holding(place) is not none
}

// Whether what's missing from `place` would have been the top of a release.
pub fn Releases.is_entrance(self, place: Place, is_wanted_as_folder: Bool) -> Bool {
  name = place.last() else return false
  @is_current(place)
    or (places.parent(place) == @folder and is_versioned(name) and is_wanted_as_folder)
}

// The item that `route` would lead to in an unmounted release, if its disk came back.
pub fn Releases.unmounted_item(self, route: [Text]) -> Route? {
  wanted = places.without_dots(route)
  release = try @unmounted.first_where(it => places.is_within(wanted, it.home))
  wanted[release.home.size..]
}

// Whether `place` is the link that stands for an unmounted release.
pub fn Releases.is_unmounted(self, place: Place) -> Bool {
  name = @name_in_folder(place) else return false
  @unmounted.any(release => release.name == name)
}

// The last name of `place`, if it's directly in the releases' folder.
fn Releases.name_in_folder(self, place: Place) -> Text? {
  if places.parent(place) == @folder { place.last() } else { none }
}

// The customary places for a link with this name: beside the releases' folder, in it, and beside
// the link that names it. The last is the same as the first if there's no such link.
fn Releases.customary_places(self, name: Str) -> (Place, Place, Place) {
  (
    places.child(places.parent(@folder), name),
    places.child(@folder, name),
    places.child(places.parent(@named_as else @folder), name),
  )
}

// Where a link named `previous` is the user's way back.
pub fn Releases.bookmark_places(self) -> List<Place> {
  (beside, inside, beside_link) = @customary_places("previous")
  [inside, beside, beside_link]
}

// Where the link to the live release may be, in the order that a new link prefers them. A plan may
// write there, so a place inside a release doesn't count.
pub fn Releases.currents(self) -> List<Place> {
  (beside, inside, beside_link) = @customary_places("current")
  if @named_as is some(link) and @holding(link) is not none { return [beside, inside] }
  [beside, inside, beside_link]
}

pub fn Releases.is_current(self, place: Place) -> Bool {
  place.last() == "current" and @currents().has(place)
}

// Whether the link at `place` would still be what its name says if it led into `release`. Among the
// releases, v1 wouldn't if it led to 2.0 or 10.0.
pub fn Releases.may_point(self, place: Place, release: Text) -> Bool {
  series = versions.numbers_in(@name_in_folder(place) else return true)
  versions.numbers_in(release).first_items(series.size) == series
}

spec fn Releases.holds(self, name: Text, place: [Text]) -> Bool {
  (@names.has(name) and begins_with(place, @folder) and place.get(@folder.size) == name)
    or any release in @relocated { release.name == name and begins_with(place, release.home) }
}

spec fn are_apart(a: [Text], b: [Text]) -> Bool { not begins_with(a, b) and not begins_with(b, a) }

spec fn begins_with(place: [Text], folder: [Text]) -> Bool {
  place.size >= folder.size and place[..folder.size] == folder
}
