// Decides whether what's live is one release, a mixture that works or a mixture that may not.
import ./calls { Call }
import ./compatibility { Row, Table }
import ./components { Component, accounts_for, none_is_left_out }
import ./links { Link, is_only_release, live_release }
import ./places { Route }
import ./plans { Shortfall }

// What the links that aren't broken add up to.
pub type State =
  | live(release: Text)
  | compatible(line_number: Int)
  | incompatible(Objection)
  | unused  // No public link ends in a release.

pub type Objection = split(component: Route) | no_table | uncovered(component: Route) | no_row

pub data Verdict {
  state: State,
  broken_count: Int,
  missing_count: Int = 0,
  shortfall: Shortfall? = none,
}

pub fn Verdict.exit_code(self) -> u8 {
  claim result is 0 | 1 | 3

  if @broken_count != 0 or @missing_count != 0 { return 3 }
  match @state {
    :live(_) if @shortfall is none => 0
    :compatible(_) => 1
    else => 3
  }
}

// `shortfall` is what the live release lacks.
pub fn judge(
  links: [Link],
  components: [Component],
  compatible: Table,
  missing: [Call],
  shortfall: Shortfall?,
) -> Verdict {
  proved require accounts_for(components, links)

  // These two say exactly when the exit code is 0 or 1, as README.md does. Otherwise it's 3.
  claim (result.exit_code() == 0)
    == (is_unbroken(links)
      and missing.is_empty()
      and is_used(links)
      and not is_mixed(links)
      and shortfall is none)
  claim (result.exit_code() == 1)
    == (is_unbroken(links)
      and missing.is_empty()
      and is_mixed(links)
      and any row in compatible.rows { vouches(row, components) })

  // They compare components with the table. This adds that no link is left out of that comparison.
  claim if is_mixed(links) and result.exit_code() != 3 {
    any row in compatible.rows { allows_every_link(row, links, components) }
  }

  prove every link in links {
    if link.attribution is :release(release) {
      any component in components { component.live.has(release) }
    }
  } by {
    if link.attribution is :release(release) { none_is_left_out(components, links, release) }
  }

  broken_count = links.count(link => link.attribution is :broken)
  Verdict {
    state: state_of(links, components, compatible),
    broken_count,
    missing_count: missing.size,
    shortfall,
  }
}

// The harm that an exit code must never do. It all follows from the exact claims on `judge`, and is
// said again here so that a slip in those, or in their spec functions, can't go unnoticed.
pub proof fn no_false_all_clear(
  links: [Link],
  components: [Component],
  compatible: Table,
  missing: [Call],
  shortfall: Shortfall?,
) {
  require accounts_for(components, links)

  spec exit_code = judge(links, components, compatible, missing, shortfall).exit_code()

  // Nothing hides a broken or missing link.
  claim if any link in links { link.attribution is :broken } { exit_code == 3 }
  claim if not missing.is_empty() { exit_code == 3 }

  // No mixture passes for a clean installation, or for one that the table allows if no row does.
  claim if exit_code == 0 {
    every one in links {
      every other in links {
        one.attribution is :outside
          or other.attribution is :outside
          or one.attribution == other.attribution
      }
    }
  }

  claim if is_mixed(links) and every row in compatible.rows { not vouches(row, components) } {
    exit_code == 3
  }
}

fn state_of(links: [Link], components: [Component], compatible: Table) -> State {
  // A release is called live exactly when a link ends in it, and none ends in another.
  claim every release: Text {
    (result == :live(release)) == is_only_release(links, release)
  }

  // A mixture is called compatible only if a row vouches for it, and incompatible only if none
  // does.
  claim if result is :compatible(line_number) {
    any row in compatible.rows { row.line_number == line_number and vouches(row, components) }
  }

  claim if result is :incompatible(_) {
    every row in compatible.rows { not vouches(row, components) }
  }

  if live_release(links) is some(release) { return :live(release) }
  if not links.any(link => link.attribution is :release(_)) { return :unused }
  judge_mixture(components, compatible)
}

fn judge_mixture(components: [Component], compatible: Table) -> State {
  if components.first_where(component => component.is_split()) is some(component) {
    return :incompatible(:split(component.name))
  }

  for row in compatible.rows {
    if components.all(it => it.live.all(release => row.allows(it.name, release))) {
      return :compatible(row.line_number)
    }
  }

  if compatible.columns.is_empty() { return :incompatible(:no_table) }
  uncovered = components.first_where(component => not compatible.covers(component.name))
    else return :incompatible(:no_row)
  :incompatible(:uncovered(uncovered.name))
}

spec fn is_unbroken(links: [Link]) -> Bool {
  every link in links { link.attribution is not :broken }
}

spec fn is_used(links: [Link]) -> Bool {
  any link in links { link.attribution is :release(_) }
}

spec fn is_mixed(links: [Link]) -> Bool {
  any one in links {
    any other in links {
      one.attribution is :release(a) and other.attribution is :release(b) and a != b
    }
  }
}

spec fn allows_every_link(row: Row, links: [Link], components: [Component]) -> Bool {
  every link in links {
    if link.attribution is :release(release) {
      any component in components {
        component.live.has(release) and row.allows(component.name, release)
      }
    }
  }
}

// Each component is wholly on one release, which the row allows it.
spec fn vouches(row: Row, components: [Component]) -> Bool {
  every component in components {
    every release in component.live {
      release == component.live[0] and row.allows(component.name, release)
    }
  }
}
