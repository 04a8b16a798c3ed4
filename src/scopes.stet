// Finds on the disk what the command line names, and refuses a command line that doesn't fit.
import system
import ./calls { Calls }
import ./chains
import ./directions { Switch }
import ./inventories { Inventory }
import ./layout { LayoutError }
import ./links
import ./places { Place, Route }
import ./releases { Nested, Releases }
import ./skips { Skips }
import ./view { View }

// What the user asked for. The routes begin at the root.
pub data Scope {
  releases: Route,
  operands: List<Route>,
  skipped: List<Route> = [],
  table: Source = :given(""),
  layout: LayoutSource? = none,
  manifest: Route? = none,
  switch: Switch = Switch {},
}

// The table and the layout may be behind a shared link too, if the releases ship them.
pub type Source = given(Text) | file(Route)
pub data LayoutSource { source: Source, working_folder: Route }

// Why the scope doesn't fit what's on the disk.
pub type ScopeError =
  | no_releases(Route)
  | not_public(Route)
  | inside_release(Route)
  | releases_operand(Place)
  | skipped_operand(Place)
  | skip_in_release(Place)
  | not_installed(Text)
  | unexplained(Place)
  | no_table(Route)
  | no_layout(Route)
  | bad_layout(LayoutError)
  | nested(Nested)

pub fn read_table(edit view: View, scope: Scope) -> Text {
  read_source(edit view, scope.table, route => :no_table(route))
}

// If several things are wrong, the order of these steps decides which one the user is told of.
pub fn take_inventory(edit view: View, scope: Scope) -> Inventory {
  // Only the user can say that a name with no digit is a release's.
  claim if succeeds {
    every name in result.releases.names {
      releases.is_versioned(name) or scope.switch.from == name or scope.switch.to == name
    }
  }

  // What's skipped is what was found for the user's places, and none of those is in a release.
  claim if succeeds {
    last skips.find(_, routes) returned left_out
      and routes == scope.skipped
      and identical(left_out, result.spared.skipped)
  }

  claim if succeeds { holds_no_skip(result.releases, result.spared.skipped) }

  skipped = skips.find(edit view, scope.skipped)
  operands = scope.operands.map(route => locate_operand(edit view, skipped, route))
  installed = find_releases(edit view, scope)
  refuse_skips_in_releases(installed, skipped)
  starts = operands.map(operand => starting_point(edit view, installed, operand))
  refuse_unsearchable(installed, skipped, starts)
  inventory = inventories.gather(edit view, installed, skipped, starts, scope.manifest)
  refuse_unexplained(inventory)
  inventory
}

pub fn find_calls(edit view: View, scope: Scope, inventory: Inventory) -> Calls {
  claim if succeeds {
    every release: Text {
      every call in result.of(release) { calls.is_sound(call, inventory) }
    }
  }

  given = scope.layout else return Calls {}
  text = read_source(edit view, given.source, route => :no_layout(route))
  calls.find(edit view, inventory, layout.parse(text, given.working_folder)) catch LayoutError(e) {
    fail ScopeError.bad_layout(e)
  }
}

fn read_source(edit view: View, source: Source, if_absent: fn(Route) -> ScopeError) -> Text {
  match source {
    :given(text) => text
    :file(route) => {
      if chains.follow(edit view, route).end is not :found(_, _) { fail if_absent(route) }

      // It's opened by its route, as the chain of /dev/stdin ends in /proc and not at the file.
      system.decode_file_name(view.read(route))
    }
  }
}

fn locate_operand(edit view: View, skipped: Skips, route: Route) -> Place {
  if skips.place_of(edit view, route) is some(place) { refuse_skipped(skipped, place) }
  chains.locate(edit view, route) else fail ScopeError.not_public(route)
}

fn find_releases(edit view: View, scope: Scope) -> Releases {
  claim if succeeds {
    every name in result.names {
      releases.is_versioned(name) or scope.switch.from == name or scope.switch.to == name
    }
  }

  route = scope.releases
  :found(folder, :folder) =
    chains.follow(edit view, route).end else fail ScopeError.no_releases(route)
  chosen = [scope.switch.from, scope.switch.to][..].filter_map(name => name)
  named_as = chains.locate(edit view, places.without_dots(route))
  installed = releases.find(edit view, folder, chosen, named_as) catch Nested(pair) {
    fail ScopeError.nested(pair)
  }

  if installed.names.is_empty() { fail ScopeError.no_releases(route) }
  for name in chosen {
    if not installed.names.has(name) { fail ScopeError.not_installed(name) }
  }

  installed
}

fn refuse_skips_in_releases(installed: Releases, skipped: Skips) {
  claim if succeeds { holds_no_skip(installed, skipped) }

  for place in skipped.named {
    if installed.holding(place) is not none { fail ScopeError.skip_in_release(place) }
  }
}

spec fn holds_no_skip(installed: Releases, skipped: Skips) -> Bool {
  every place in skipped.named { installed.holding(place) is none }
}

fn refuse_skipped(skipped: Skips, operand: Place) {
  if skipped.covers(operand) { fail ScopeError.skipped_operand(operand) }
}

// The search would pass over these, and so find no stranded link there.
fn refuse_unsearchable(installed: Releases, skipped: Skips, starts: [Place]) {
  for place in starts { refuse_skipped(skipped, place) }
  if starts.has(installed.folder) { fail ScopeError.releases_operand(installed.folder) }
}

// A folder with no digit in its name may be a release, hold several, or be shared by all. Any guess
// could pass a mixture for one release, so the user has to say.
fn refuse_unexplained(inventory: Inventory) {
  for link in inventory.links {
    :found(place, _) = link.chain.end else continue
    if inventory.releases.other_holding(place) is some(folder)
        and not inventory.starts.has(folder) {
      fail ScopeError.unexplained(folder)
    }
  }
}

// A link that reaches a folder without entering a release, as /bin does, stands for that folder.
// Any other is a public link, and so is one that ends deep in what may be an unnamed release.
fn starting_point(edit view: View, installed: Releases, operand: Place) -> Place {
  if installed.holding(operand) is not none { fail ScopeError.inside_release(operand) }

  chain = installed.follow(edit view, operand)
  enters_release = links.request_of(installed, chain) is not none
  if chain.end is :found(folder, :folder) and not enters_release {
    is_deep = installed.other_holding(folder) is some(other) and other != folder
    if folder == operand or not is_deep { return folder }
  }

  if view.look(operand) is not :link(_) { fail ScopeError.not_public(operand) }
  operand
}
