// Words a survey for the person who ran it.
import unicode
import ./calls { Call }
import ./chains { Change, Changes }
import ./links { Link }
import ./places { Place }
import ./plans { Plan, Supply }
import ./settling { Settled }
import ./shell
import ./survey { Survey }
import ./verdict { Objection, Verdict }

// Only broken links are listed one by one, unless `lists_all` is set.
pub fn render(settled: Settled, verdict: Verdict, lists_all: Bool) -> Text {
  survey = settled.survey
  listed = survey.inventory.links.filter(link => lists_all or link.attribution is :broken)
  var sections: List<Text> = [
    "{headline(verdict)}\n",
    section("Components:", describe_components(survey)),
    section(
      if lists_all { "Public links:" } else { "Broken links:" },
      listed.map(link => describe_link(link)),
    ),
    section("Missing links:", survey.missing.map(call => describe_call(call))),
  ]

  if verdict.state is :live(release) and verdict.shortfall is some(:files(missing)) {
    sections.push(section("Missing files:", list_missing(survey, release, missing)))
  }

  if survey.finish is some(plan) {
    is_finished = verdict.state is :live(_) and plan.is_done()
    if not is_finished {
      sections.push(describe_plan(survey, "finish the switch to", plan))
    }

    sections.push(describe_unlinked(plan))
  }

  for plan in survey.retreats {
    sections.push(describe_plan(survey, "retreat to", plan))
    sections.push(describe_unlinked(plan))
  }

  sections.push(
    section("Changed during the survey, which was then repeated:", describe_changed(settled))
  )

  sections.filter(text => not text.is_empty()).join("\n")
}

// It's empty if there are no lines.
fn section(heading: Str, lines: [Text]) -> Text {
  if lines.is_empty() { return "" }
  "{heading}\n" + lines.map(line => "  {line}\n").join("")
}

fn headline(verdict: Verdict) -> Text {
  count_links(verdict.broken_count, "broken")
    + count_links(verdict.missing_count, "missing")
    + describe_state(verdict)
}

fn count_links(count: Int, fault: Str) -> Text {
  if count == 0 {
    ""
  } else {
    "{count.with_noun("public link is", "public links are")} {fault}. "
  }
}

fn describe_state(verdict: Verdict) -> Text {
  match verdict.state {
    :live(release) => "Release {shell.word(release)} is live" + match verdict.shortfall {
      none => "."
      some(:files(_)) => ", but it has missing files."
      some(:manifest) => ", but its manifest is missing or cut short."
    }
    :compatible(line_number) => "Releases are mixed, as line {line_number} of the table allows."
    :incompatible(objection) => "Releases are mixed, and {describe_objection(objection)}."
    :unused => "No public link ends in a release."
  }
}

fn describe_objection(objection: Objection) -> Text {
  match objection {
    :split(component) => "the component {shell.item(component)} is split between them"
    :no_table => "there's no table to say that they're compatible"
    :uncovered(component) => "the table has no column for {shell.item(component)}"
    :no_row => "no row of the table allows the mixture"
  }
}

fn describe_components(survey: Survey) -> List<Text> {
  var rows = List<List<Text>>()
  for component in survey.components {
    for release in survey.inventory.releases.names {
      count = component.live.count(live => live == release)
      if count == 0 { continue }
      is_stranded = survey.finish is some(plan) and plan.destination != release
      rows.push([
        shell.item(component.name),
        count.with_noun("link", "links"),
        if is_stranded { "stranded on {shell.word(release)}" } else { "on {shell.word(release)}" },
      ])
    }
  }

  unicode.format_table(rows, []).lines().map(line => copy line)
}

fn describe_link(link: Link) -> Text {
  ending = match link.chain.end {
    :found(place, _) => {
      owner = if link.attribution is :release(name) { shell.word(name) } else { "no release" }
      "ends in {owner}, at {shell.path(place)}"
    }
    :missing(place, _) => "dangles, as there's no {shell.path(place)}"
    :looped => "loops"
    :denied(place) => "can't be followed, as access to {shell.path(place)} is denied"
  }

  caveat = if link.is_lost() { " (no plan covers it)" } else { "" }
  "{shell.path(link.place)} {ending}{caveat}"
}

fn describe_call(call: Call) -> Text {
  caveat = if call.occupancy is :taken { " (the place is taken)" } else { "" }
  "{shell.path(call.place)}, for {shell.item(call.item)}{caveat}"
}

fn describe_plan(survey: Survey, action: Str, plan: Plan) -> Text {
  goal = "{action} {shell.word(plan.destination)}"
  match plan.offer {
    :ready(changes) if changes.is_empty() => "No link has to change to {goal}.\n"
    :ready(changes) => {
      commands = changes.keys().sorted().filter_map(place => command_for(place, changes[place]))
      section(
        "To {goal}, change {commands.size.with_noun("link", "links")}:",
        folder_commands(changes) + commands,
      )
    }
    :incomplete(missing) => section(
      "Can't {goal}, which has missing files:",
      list_missing(survey, plan.destination, missing),
    )
    :no_manifest => "Can't {goal}, whose manifest is missing or cut short.\n"
    :taken(taken) => section("Can't {goal}, as these places are taken:", list_places(taken))
    :unsafe(misled) =>
      section("Can't {goal}, as these links would end in the wrong place:", list_places(misled))
  }
}

fn describe_unlinked(plan: Plan) -> Text {
  section(
    "In {shell.word(plan.destination)}, these files have no public link, though their neighbors do:",
    plan.unlinked.map(item => shell.item(item)),
  )
}

fn list_places(listed: [Place]) -> List<Text> {
  Set.of(listed).keys().sorted().map(place => shell.path(place))
}

// Only the folders that get a link are named, as -p makes those above them.
fn folder_commands(changes: Changes) -> List<Text> {
  created = changes.keys().filter(place => changes[place] is :create(_))
  folders = created.map(link => copy places.parent(link))
  absent = folders.filter(folder => changes.get(folder) is some(:make_folder))
  list_places(absent).map(folder => "mkdir -p -- {folder}")
}

fn command_for(link: Place, change: Change) -> Text? {
  match change {
    :point(target) => "ln -sfn -- {shell.word(target)} {shell.path(link)}"
    :create(target) => "ln -sT -- {shell.word(target)} {shell.path(link)}"
    :make_folder => none
    :remove => "rm -- {shell.path(link)}"
  }
}

fn list_missing(survey: Survey, release: Text, missing: [Supply]) -> List<Text> {
  Set.of(missing.map(supply => describe_missing(survey, release, supply))).keys().sorted()
}

fn describe_missing(survey: Survey, release: Text, supply: Supply) -> Text {
  item = shell.item(supply.need.item)
  if supply.end is :denied(place) { return "{item} (access to {shell.path(place)} is denied)" }
  :found(place, kind) = supply.end else return item
  if survey.inventory.releases.holding(place) is some(owner) and owner != release {
    "{item} (it leads into {shell.word(owner)})"
  } else {
    "{item} (a {kind.name} is in its place)"
  }
}

fn describe_changed(settled: Settled) -> List<Text> {
  users = links.count_users(settled.survey.inventory.links)
  settled.changed.map(place => {
    count = users.get(place) else return shell.path(place)
    "{shell.path(place)}, in the chain of {count.with_noun("public link", "public links")}"
  })
}
