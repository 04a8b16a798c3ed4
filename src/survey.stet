// Puts the parts of a survey together.
import system
import ./calls { Call, Calls }
import ./chains
import ./components { Component }
import ./directions { Evidence, Switch }
import ./inventories { Inventory }
import ./layout { LayoutError }
import ./links { Link }
import ./places { Place, Route }
import ./plans { Plan, Shortfall }
import ./releases { Nested, Releases }
import ./skips { Skips }
import ./view { View }

// What the user asked for. The routes begin at the root.
pub data Scope {
  releases: Route,
  public: List<Route>,
  skipped: List<Route> = [],
  table: Source = :given(""),
  layout: LayoutSource? = none,
  manifest: Route? = none,
  switch: Switch = Switch {},
}

// The table and the layout may be behind a shared link too, if the releases ship them.
pub type Source = given(Text) | file(Route)
pub data LayoutSource { source: Source, working_folder: Route }

// Why the scope doesn't fit what's on the disk.
pub type ScopeError =
  | no_releases(Route)
  | not_public(Route)
  | inside_release(Route)
  | releases_operand(Place)
  | skipped_operand(Place)
  | skip_in_release(Place)
  | not_installed(Text)
  | unexplained(Place)
  | no_table(Route)
  | no_layout(Route)
  | bad_layout(LayoutError)
  | nested(Nested)

pub type Survey {
  pub readonly inventory: Inventory,
  pub readonly components: List<Component>,
  pub readonly missing: List<Call>,
  pub readonly shortfall: Shortfall?,  // of the live release, if the links are otherwise in order
  pub readonly finish: Plan?,
  pub readonly retreats: List<Plan>,
  pub readonly table: Text,
}
  claim components.accounts_for(@components, @inventory.links)

  // No plan has a command for a skipped link.
  claim if @finish is some(plan) { leaves_alone(plan, @inventory.spared.skipped) }
  claim every plan in @retreats { leaves_alone(plan, @inventory.spared.skipped) }

spec fn leaves_alone(plan: Plan, skipped: Skips) -> Bool {
  if plan.offer is :ready(changes) {
    every place, _ in changes { not skipped.covers(place) }
  }
}

pub fn examine(edit view: View, scope: Scope) -> Survey {
  // All that a survey reads goes through the one view, so that it's all checked for changes.
  claim never uses files except [View.look, View.list, View.read]
  claim never uses View.new

  // Only the user can say that a name with no digit is a release's.
  claim if succeeds {
    every name in result.inventory.releases.names {
      releases.is_versioned(name) or scope.switch.from == name or scope.switch.to == name
    }
  }

  // What's skipped is what was found for the user's places, and none of those is in a release.
  claim if succeeds {
    last skips.find(_, routes) returned left_out
      and routes == scope.skipped
      and identical(left_out, result.inventory.spared.skipped)
  }

  claim if succeeds {
    holds_no_skip(result.inventory.releases, result.inventory.spared.skipped)
  }

  // If the links give no cause for alarm, the live release's files have been judged.
  claim if succeeds
      and result.missing.is_empty()
      and every link in result.inventory.links { link.attribution is not :broken } {
    every live: Text {
      if links.is_only_release(result.inventory.links, live) {
        last plans.shortfall(_, judged, _, release) returned (result.shortfall)
          and identical(judged, result.inventory)
          and release == live
      }
    }
  }

  // Each plan, to finish or to retreat, is made for all the links.
  claim if succeeds {
    every plans.make(_, planned_for, _, _) returned _ { identical(planned_for, result.inventory) }
  }

  // The missing links, the live release's files and each plan all go by the same calls.
  claim if succeeds {
    last find_calls returned called
      and (every release: Text {
        every call in called.of(release) { calls.is_sound(call, result.inventory) }
      })
      and result.missing == called.missing(result.inventory.releases_in_use())
      and (every plans.shortfall(_, _, judged, _) returned _ { identical(judged, called) })
      and every plans.make(_, _, planned, _) returned _ { identical(planned, called) }
  }

  table = read_source(edit view, scope.table, route => :no_table(route))
  skipped = skips.find(edit view, scope.skipped)
  named = scope.public.map(route => {
    if skips.place_of(edit view, route) is some(place) { refuse_skipped(skipped, place) }
    chains.locate(edit view, route) else fail ScopeError.not_public(route)
  })

  installed = find_releases(edit view, scope)
  refuse_skips_in_releases(installed, skipped)
  public = named.map(place => starting_point(edit view, installed, place))
  for place in public { refuse_skipped(skipped, place) }
  if public.has(installed.folder) { fail ScopeError.releases_operand(installed.folder) }
  inventory = inventories.gather(edit view, installed, skipped, public, scope.manifest)
  refuse_unexplained(inventory)
  called = find_calls(edit view, inventory, scope.layout)
  missing = called.missing(inventory.releases_in_use())
  grouped = components.infer(edit view, inventory.releases, inventory.links)
  shortfall = live_shortfall(edit view, inventory, called, missing)
  (finish, retreats) = plan_both_ways(edit view, inventory, called, missing, scope.switch)
  Survey { inventory, components: grouped, missing, shortfall, finish, retreats, table }
}

fn read_source(edit view: View, source: Source, if_absent: fn(Route) -> ScopeError) -> Text {
  match source {
    :given(text) => text
    :file(route) => {
      if chains.follow(edit view, route).end is not :found(_, _) { fail if_absent(route) }

      // It's opened by its route, as the chain of /dev/stdin ends in /proc and not at the file.
      system.decode_file_name(view.read(route))
    }
  }
}

fn find_calls(edit view: View, inventory: Inventory, named: LayoutSource?) -> Calls {
  claim if succeeds {
    every release: Text {
      every call in result.of(release) { calls.is_sound(call, inventory) }
    }
  }

  given = named else return Calls {}
  text = read_source(edit view, given.source, route => :no_layout(route))
  calls.find(edit view, inventory, layout.parse(text, given.working_folder)) catch LayoutError(e) {
    fail ScopeError.bad_layout(e)
  }
}

fn live_shortfall(
  edit view: View,
  inventory: Inventory,
  called: Calls,
  missing: [Call],
) -> Shortfall? {
  if inventory.links.any(link => link.attribution is :broken) or not missing.is_empty() {
    return none
  }

  plans.shortfall(edit view, inventory, called, try links.live_release(inventory.links))
}

fn plan_both_ways(
  edit view: View,
  inventory: Inventory,
  called: Calls,
  missing: [Call],
  switch: Switch,
) -> (Plan?, List<Plan>) {
  claim every plans.make(_, planned_for, planned, _) returned _ {
    identical(planned_for, inventory) and identical(planned, called)
  }

  claim if succeeds {
    (if result.0 is some(plan) { leaves_alone(plan, inventory.spared.skipped) })
      and every plan in result.1 { leaves_alone(plan, inventory.spared.skipped) }
  }

  if not called.has_layout and inventory.links.all(link => link.request is none) {
    return (none, [])
  }

  // A switch that removed all the links has lost its release just as surely.
  in_use = inventory.releases_in_use()
  is_adrift = in_use.is_empty()
    or inventory.links.any(link => link.request is some(request) and request.release is none)
  evidence = Evidence { installed: inventory.releases.names, in_use, is_adrift }

  finish = switch.finish(evidence).map(name => plans.make(edit view, inventory, called, name))
  is_blocked = not missing.is_empty() or (finish is some(plan) and plan.offer is not :ready(_))
  origins = switch.retreats(evidence, is_blocked)
  (finish, origins.map(name => plans.make(edit view, inventory, called, name)))
}

fn find_releases(edit view: View, scope: Scope) -> Releases {
  route = scope.releases
  :found(folder, :folder) =
    chains.follow(edit view, route).end else fail ScopeError.no_releases(route)
  chosen = [scope.switch.from, scope.switch.to][..].filter_map(name => name)
  named_as = chains.locate(edit view, places.without_dots(route))
  installed = releases.find(edit view, folder, chosen, named_as) catch Nested(pair) {
    fail ScopeError.nested(pair)
  }

  if installed.names.is_empty() { fail ScopeError.no_releases(route) }
  for name in chosen {
    if not installed.names.has(name) { fail ScopeError.not_installed(name) }
  }

  installed
}

fn refuse_skips_in_releases(installed: Releases, skipped: Skips) {
  claim if succeeds { holds_no_skip(installed, skipped) }

  for place in skipped.named {
    if installed.holding(place) is not none { fail ScopeError.skip_in_release(place) }
  }
}

spec fn holds_no_skip(installed: Releases, skipped: Skips) -> Bool {
  every place in skipped.named { installed.holding(place) is none }
}

fn refuse_skipped(skipped: Skips, operand: Place) {
  if skipped.covers(operand) { fail ScopeError.skipped_operand(operand) }
}

// A folder with no digit in its name may be a release, hold several, or be shared by all. Any guess
// could pass a mixture for one release, so the user has to say.
fn refuse_unexplained(inventory: Inventory) {
  for link in inventory.links {
    :found(place, _) = link.chain.end else continue
    if inventory.releases.other_holding(place) is some(folder)
        and not inventory.starts.has(folder) {
      fail ScopeError.unexplained(folder)
    }
  }
}

// A link that reaches a folder without entering a release, as /bin does, stands for that folder.
// Any other is a public link, and so is one that ends deep in what may be an unnamed release.
fn starting_point(edit view: View, installed: Releases, named: Place) -> Place {
  if installed.holding(named) is not none { fail ScopeError.inside_release(named) }

  chain = installed.follow(edit view, named)
  enters_release = links.request_of(installed, chain) is not none
  if chain.end is :found(folder, :folder) and not enters_release {
    is_deep = installed.other_holding(folder) is some(other) and other != folder
    if folder == named or not is_deep { return folder }
  }

  if view.look(named) is not :link(_) { fail ScopeError.not_public(named) }
  named
}
