// Rehearses a move to one release in memory, and offers it only if it would work. The live
// release's files are held to the same standard as a destination's.
import ./calls { Call, Calls }
import ./chains { Changes, End }
import ./inventories { Inventory }
import ./links { Link }
import ./needs { Need, Requirements }
import ./places { Place, Route }
import ./proposal
import ./releases { Releases }
import ./unlinked
import ./view { View }

// Where the destination's own copy of something leads, once the changes are made.
pub data Supply { need: Need, end: End }

pub type Offer =
  | ready(Changes)
  | incomplete(missing: List<Supply>)
  | no_manifest
  | taken(List<Place>)  // The destination calls for links there, and something is in the way.
  | unsafe(misled: List<Place>)  // These links would end in the wrong place.

pub type Plan {
  pub readonly destination: Text,
  pub readonly offer: Offer,
  pub readonly unlinked: List<Route> = [],
}

// What a release lacks.
pub type Shortfall = files(List<Supply>) | manifest

// Where a public link should end once the changes are made, and where it would.
data Outcome { link: Place, expected: End, actual: End }

// A move of the whole installation to one release. `called` has the links that it calls for.
data Move {
  inventory: read Inventory,
  destination: Text,
  called: List<Call>,
  required: Requirements,
}

// The changes to rehearse, and the places that are called for and can't be had.
data Draft { changes: Changes, taken: List<Place> }

// Where everything would lead once a draft's changes were made.
data Rehearsal { draft: Draft, supplies: List<Supply>, outcomes: List<Outcome> }

pub fn make(edit view: View, inventory: Inventory, calls: Calls, destination: Text) -> Plan {
  claim if succeeds { result.destination == destination }

  // With the very changes that are offered, the destination has each file that it needs.
  claim if succeeds and result.offer is :ready(changes) {
    last needs.of_release(inventory: inventory, release: destination) returned some(required)
      and needs.include(required.needs, calls.unlinked_items(destination))
      and every need in required.needs {
        is_supplied(need, inventory.releases, destination, changes)
      }
  }

  // Each link that's kept reaches its own file, and so does each that the destination calls for.
  claim if succeeds and result.offer is :ready(changes) {
    last needs.of_release(inventory: inventory, release: destination) returned some(required)
      and every link in inventory.links {
        required.drops(link)
          or link.is_lost()
          or arrives(link, inventory.releases, destination, changes)
      }
  }

  claim if succeeds and result.offer is :ready(changes) {
    every call in calls.of(destination) {
      is_answered(call, inventory.releases, destination, changes)
    }
  }

  // Only a dropped file's link is removed or replaced, and nothing is made where anything is.
  claim if succeeds and result.offer is :ready(changes) {
    last needs.of_release(inventory: inventory, release: destination) returned some(required)
      and removes_just_dropped(changes, inventory.links, calls.of(destination), required)
      and takes_just_dropped(inventory.links, calls.of(destination), required)
      and proposal.fills_just_empty(changes, calls.of(destination))
  }

  claim if succeeds and result.offer is :ready(changes) {
    proposal.spares_bookmarks_and_skips(changes, inventory.spared, inventory.links)
  }

  required = needs.of_release(edit view, inventory, calls, destination)
    else return Plan { destination, offer: :no_manifest }
  move = Move { inventory, destination, called: calls.of(destination), required }
  draft = move.draft(edit view)
  offer = decide(inventory.releases, destination, move.rehearse(edit view, draft))

  // With a layout, there's no need to guess which files should have links.
  if offer is not :ready(_) or calls.has_layout { return Plan { destination, offer } }
  left_out = unlinked.find(edit view, inventory.releases, inventory.links, destination)
  Plan { destination, offer, unlinked: left_out }
}

pub fn Plan.is_done(self) -> Bool { @offer is :ready(changes) and changes.is_empty() }

// Judges a release's files as a destination's, but with no link changed.
pub fn shortfall(edit view: View, inventory: Inventory, calls: Calls, release: Text) -> Shortfall? {
  claim if succeeds and result is none {
    last needs.of_release(inventory: inventory, release: release) returned some(required)
      and every need in required.needs { is_supplied(need, inventory.releases, release, Changes()) }
  }

  required = needs.of_release(edit view, inventory, calls, release) else return :manifest
  supplies = follow_needs(edit view, inventory.releases, release, required.needs, Changes())
  missing = supplies.filter(supply => not supply.is_met(inventory.releases, release))
  if missing.is_empty() { none } else { :files(missing) }
}

fn Move.draft(self, edit view: View) -> Draft {
  claim if succeeds {
    removes_just_dropped(result.changes, @inventory.links, @called, @required)
  }

  claim if succeeds {
    proposal.spares_bookmarks_and_skips(result.changes, @inventory.spared, @inventory.links)
  }

  claim if succeeds { proposal.fills_just_empty(result.changes, @called) }
  claim if succeeds and result.taken.is_empty() {
    takes_just_dropped(@inventory.links, @called, @required)
  }

  releases = @inventory.releases
  var changes = @change_links(edit view)

  // A dropped file's link gives up its place to a link that's called for.
  taken = @called.filter(
    call => call.occupancy is :taken and changes.get(call.place) is not some(:remove)
  )
  proposal.add_links(edit view, edit changes, releases, @inventory.spared, @called, @destination)
  Draft { changes, taken: taken.map(call => call.place) }
}

// The changes to the links that are there already.
fn Move.change_links(self, edit view: View) -> Changes {
  // It removes just the dropped files' links, and makes nothing.
  claim if succeeds {
    removes_just_dropped(result, @inventory.links, [], @required)
  }

  claim if succeeds {
    every _, change in result { change is :point(_) | :remove }
  }

  releases = @inventory.releases
  kept = @inventory.links.filter(link => not @required.drops(link))
  needed = @required.needs.map(need => need.item)
  var changes = proposal.propose(edit view, releases, @inventory.spared, kept, @destination, needed)
  for link in @inventory.links {
    if @required.drops(link) { changes[link.place] = :remove }
  }

  changes
}

fn Move.rehearse(self, edit view: View, take draft: Draft) -> Rehearsal {
  claim if succeeds { identical(result.draft, old draft) }

  // Each need has a supply, and each link that's kept or called for has an outcome.
  claim if succeeds {
    are_supplies_of(
      @required.needs, result.supplies, @inventory.releases, @destination, result.draft.changes,
    )
  }

  claim if succeeds {
    every link in @inventory.links {
      @required.drops(link) or link.is_lost() or any outcome in result.outcomes {
        is_outcome_of(link, outcome, @inventory.releases, @destination, result.draft.changes)
      }
    }
  }

  claim if succeeds {
    each_has_outcome(
      @called, result.outcomes, @inventory.releases, @destination, result.draft.changes,
    )
  }

  // A release's own links may lead through a shared link, so they're judged after the changes too.
  releases = @inventory.releases
  changes = draft.changes
  supplies = follow_needs(edit view, releases, @destination, @required.needs, changes)

  var outcomes = List<Outcome>()
  for at, link in @inventory.links {
    invariant every done in @inventory.links[..at] {
      @required.drops(done) or done.is_lost() or any outcome in outcomes {
        is_outcome_of(done, outcome, releases, @destination, changes)
      }
    }

    if @required.drops(link) or link.is_lost() { continue }
    expected = if link.request is some(request) {
      releases.follow(edit view, releases.route_to(@destination, request.item), changes).end
    } else {
      link.chain.end
    }

    actual = releases.follow(edit view, link.place, changes).end
    outcomes.push(Outcome { link: link.place, expected, actual })
  }

  outcomes.append(follow_calls(edit view, releases, @called, @destination, changes))
  Rehearsal { draft, supplies, outcomes }
}

// Each place is followed as the layout spells it, since a change may move a link on the way.
fn follow_calls(
  edit view: View,
  releases: Releases,
  called: [Call],
  destination: Text,
  changes: Changes,
) -> List<Outcome> {
  claim if succeeds {
    each_has_outcome(called, result, releases, destination, changes)
  }

  var outcomes = List<Outcome>()
  for call in called {
    expected = releases.follow(edit view, releases.route_to(destination, call.item), changes).end
    actual = releases.follow(edit view, call.route, changes).end
    outcomes.push(Outcome { link: call.place, expected, actual })
  }

  outcomes
}

fn follow_needs(
  edit view: View,
  releases: Releases,
  release: Text,
  needed: [Need],
  changes: Changes,
) -> List<Supply> {
  claim if succeeds { are_supplies_of(needed, result, releases, release, changes) }

  needed.map(need => {
    route = releases.route_to(release, need.item)
    Supply { need, end: releases.follow(edit view, route, changes).end }
  })
}

fn decide(releases: Releases, destination: Text, rehearsal: Rehearsal) -> Offer {
  claim (result is :ready(_))
    == (rehearsal.supplies.all(supply => supply.is_met(releases, destination))
      and rehearsal.draft.taken.is_empty()
      and rehearsal.outcomes.all(outcome => outcome.is_right(releases, destination)))

  // What's offered is what was rehearsed. With it, no needed file is missing, and no link is broken
  // or stranded on another release.
  claim if result is :ready(changes) {
    identical(changes, rehearsal.draft.changes)
      and (every supply in rehearsal.supplies { supply.end is :found(_, _) })
      and every outcome in rehearsal.outcomes {
        outcome.actual is :found(place, _)
          and (releases.holding(place) else destination) == destination
      }
  }

  missing = rehearsal.supplies.filter(supply => not supply.is_met(releases, destination))
  if not missing.is_empty() { return :incomplete(missing) }
  if not rehearsal.draft.taken.is_empty() { return :taken(rehearsal.draft.taken) }

  misled = rehearsal.outcomes.filter(outcome => not outcome.is_right(releases, destination))
  if not misled.is_empty() { return :unsafe(misled.map(outcome => outcome.link)) }

  :ready(rehearsal.draft.changes)
}

fn Supply.is_met(self, releases: Releases, destination: Text) -> Bool {
  :found(_, kind) = @end else return false
  (@need.kind is none or @need.kind == kind) and suits(releases, destination, @end)
}

fn Outcome.is_right(self, releases: Releases, destination: Text) -> Bool {
  @actual == @expected and suits(releases, destination, @actual)
}

// A release may pass a link on to something outside, such as a file in /etc. If it passes one on to
// another release, that link is still stranded.
fn suits(releases: Releases, destination: Text, end: End) -> Bool {
  match links.attribute(releases, end) {
    :release(name) => name == destination
    :outside => true
    :broken => false
  }
}

// Whether `route` has been followed as if the changes were made, and came to this end.
spec fn ends_at(route: Route, changes: Changes, end: End) -> Bool {
  any Releases.follow(_, _, followed, made) returned chain {
    followed == route and identical(made, changes) and chain.end == end
  }
}

// It's something that's there, and isn't in another release.
spec fn is_there_for(end: End, releases: Releases, destination: Text) -> Bool {
  end is :found(place, _) and (releases.holding(place) else destination) == destination
}

spec fn are_supplies_of(
  needed: [Need],
  supplies: [Supply],
  releases: Releases,
  release: Text,
  changes: Changes,
) -> Bool {
  supplies.map(supply => supply.need) == needed and every supply in supplies {
    ends_at(releases.route_to(release, supply.need.item), changes, supply.end)
  }
}

spec fn is_supplied(need: Need, releases: Releases, destination: Text, changes: Changes) -> Bool {
  any end: End {
    ends_at(releases.route_to(destination, need.item), changes, end)
      and is_there_for(end, releases, destination)
      and if need.kind is some(wanted) { end is :found(_, kind) and kind == wanted }
  }
}

spec fn arrives(link: Link, releases: Releases, destination: Text, changes: Changes) -> Bool {
  any end: End {
    ends_at(link.place, changes, end)
      and is_goal(link, end, releases, destination, changes)
      and is_there_for(end, releases, destination)
  }
}

// A link of the installation belongs where the destination's copy of its item leads, and any other
// where it led before.
spec fn is_goal(
  link: Link,
  end: End,
  releases: Releases,
  destination: Text,
  changes: Changes,
) -> Bool {
  if link.request is some(request) {
    ends_at(releases.route_to(destination, request.item), changes, end)
  } else {
    end == link.chain.end
  }
}

spec fn is_outcome_of(
  link: Link,
  outcome: Outcome,
  releases: Releases,
  destination: Text,
  changes: Changes,
) -> Bool {
  ends_at(link.place, changes, outcome.actual)
    and is_goal(link, outcome.expected, releases, destination, changes)
}

spec fn each_has_outcome(
  called: [Call],
  outcomes: [Outcome],
  releases: Releases,
  destination: Text,
  changes: Changes,
) -> Bool {
  every call in called {
    any outcome in outcomes {
      ends_at(call.route, changes, outcome.actual)
        and ends_at(releases.route_to(destination, call.item), changes, outcome.expected)
    }
  }
}

spec fn is_answered(call: Call, releases: Releases, destination: Text, changes: Changes) -> Bool {
  any end: End {
    ends_at(call.route, changes, end)
      and ends_at(releases.route_to(destination, call.item), changes, end)
      and is_there_for(end, releases, destination)
  }
}

// Nothing holds a place that's called for, except a link to a dropped file.
spec fn takes_just_dropped(public: [Link], called: [Call], required: Requirements) -> Bool {
  every call in called {
    if call.occupancy is :taken {
      any link in public { link.place == call.place and required.drops(link) }
    }
  }
}

spec fn removes_just_dropped(
  changes: Changes,
  public: [Link],
  called: [Call],
  required: Requirements,
) -> Bool {
  (every link in public {
    if required.drops(link) {
      changes.get(link.place) is some(:remove) or any call in called { call.place == link.place }
    }
  })
    and every place, change in changes {
      if change is :remove {
        any link in public { link.place == place and required.drops(link) }
      }
    }
}
