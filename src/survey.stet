// Puts a survey's findings together: the components, the missing links and files, and the plans.
import ./calls { Call, Calls, is_sound }
import ./components { Component }
import ./directions { Evidence, Switch }
import ./inventories { Inventory }
import ./links
import ./plans { Plan, Shortfall }
import ./scopes { Scope }
import ./skips { Skips }
import ./view { View }

pub type Survey {
  pub readonly inventory: Inventory,
  pub readonly components: List<Component>,
  pub readonly missing: List<Call>,
  pub readonly shortfall: Shortfall?,  // of the live release, if the links are otherwise in order
  pub readonly finish: Plan?,
  pub readonly retreats: List<Plan>,
  pub readonly table: Text,
}
  claim components.accounts_for(@components, @inventory.links)

  // No plan has a command for a skipped link.
  claim if @finish is some(plan) { leaves_alone(plan, @inventory.spared.skipped) }
  claim every plan in @retreats { leaves_alone(plan, @inventory.spared.skipped) }

spec fn leaves_alone(plan: Plan, skipped: Skips) -> Bool {
  if plan.offer is :ready(changes) {
    every place, _ in changes { not skipped.covers(place) }
  }
}

pub fn examine(edit view: View, scope: Scope) -> Survey {
  // All that a survey reads goes through the one view, so that it's all checked for changes.
  claim never uses files except [View.look, View.list, View.read]
  claim never uses View.new

  // What's judged is what was found for the user's scope.
  claim if succeeds {
    last scopes.take_inventory(_, asked) returned found
      and identical(asked, scope)
      and identical(found, result.inventory)
  }

  // If the links give no cause for alarm, the live release's files have been judged.
  claim if succeeds
      and result.missing.is_empty()
      and every link in result.inventory.links { link.attribution is not :broken } {
    every live: Text {
      if links.is_only_release(result.inventory.links, live) {
        last plans.shortfall(_, judged, _, release) returned (result.shortfall)
          and identical(judged, result.inventory)
          and release == live
      }
    }
  }

  // Each plan, to finish or to retreat, is made for all the links.
  claim if succeeds {
    every plans.make(_, planned_for, _, _) returned _ { identical(planned_for, result.inventory) }
  }

  // The missing links, the live release's files and each plan all go by the same calls.
  claim if succeeds {
    last scopes.find_calls returned calls
      and (every release: Text {
        every call in calls.of(release) { is_sound(call, result.inventory) }
      })
      and result.missing == calls.missing(result.inventory.releases_in_use())
      and (every plans.shortfall(_, _, judged, _) returned _ { identical(judged, calls) })
      and every plans.make(_, _, planned, _) returned _ { identical(planned, calls) }
  }

  table = scopes.read_table(edit view, scope)
  inventory = scopes.take_inventory(edit view, scope)
  calls = scopes.find_calls(edit view, scope, inventory)
  missing = calls.missing(inventory.releases_in_use())
  grouped = components.infer(edit view, inventory.releases, inventory.links)
  shortfall = live_shortfall(edit view, inventory, calls, missing)
  (finish, retreats) = plan_both_ways(edit view, inventory, calls, missing, scope.switch)
  Survey { inventory, components: grouped, missing, shortfall, finish, retreats, table }
}

fn live_shortfall(
  edit view: View,
  inventory: Inventory,
  calls: Calls,
  missing: [Call],
) -> Shortfall? {
  if inventory.links.any(link => link.attribution is :broken) or not missing.is_empty() {
    return none
  }

  plans.shortfall(edit view, inventory, calls, try links.live_release(inventory.links))
}

fn plan_both_ways(
  edit view: View,
  inventory: Inventory,
  calls: Calls,
  missing: [Call],
  switch: Switch,
) -> (Plan?, List<Plan>) {
  claim every plans.make(_, planned_for, planned, _) returned _ {
    identical(planned_for, inventory) and identical(planned, calls)
  }

  claim if succeeds {
    (if result.0 is some(plan) { leaves_alone(plan, inventory.spared.skipped) })
      and every plan in result.1 { leaves_alone(plan, inventory.spared.skipped) }
  }

  if not calls.has_layout and inventory.links.all(link => link.request is none) {
    return (none, [])
  }

  // A switch that removed all the links has lost its release just as surely.
  in_use = inventory.releases_in_use()
  is_adrift = in_use.is_empty()
    or inventory.links.any(link => link.request is some(request) and request.release is none)
  evidence = Evidence { installed: inventory.releases.names, in_use, is_adrift }

  finish = switch.finish(evidence).map(name => plans.make(edit view, inventory, calls, name))
  is_blocked = not missing.is_empty() or (finish is some(plan) and plan.offer is not :ready(_))
  origins = switch.retreats(evidence, is_blocked)
  (finish, origins.map(name => plans.make(edit view, inventory, calls, name)))
}
