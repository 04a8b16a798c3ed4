// Words a survey for the person who ran it.
import unicode
import ./links { Link }
import ./shell
import ./survey { Settled, Survey }
import ./verdict { Objection, Verdict }

// Only broken links are listed one by one, unless `lists_all` is set.
pub fn render(settled: Settled, verdict: Verdict, lists_all: Bool) -> Text {
  survey = settled.survey
  listed = survey.links.filter(link => lists_all or link.attribution is :broken)
  sections = [
    "{headline(verdict)}\n",
    section("Components:", describe_components(survey)),
    section(
      if lists_all { "Public links:" } else { "Broken links:" },
      listed.map(link => describe_link(link)),
    ),
    section("Changed during the survey, which was then repeated:", describe_changed(settled)),
  ]

  sections.filter(text => not text.is_empty()).join("\n")
}

// It's empty if there are no lines.
fn section(heading: Str, lines: [Text]) -> Text {
  if lines.is_empty() { return "" }
  "{heading}\n" + lines.map(line => "  {line}\n").join("")
}

fn headline(verdict: Verdict) -> Text {
  match verdict {
    :live(release) => "Release {shell.word(release)} is live."
    :compatible(line_number) => "Releases are mixed, as line {line_number} of the table allows."
    :incompatible(objection) => "Releases are mixed, and {describe_objection(objection)}."
    :broken(count) => "{count.with_noun("public link is", "public links are")} broken."
    :unused => "No public link ends in a release."
  }
}

fn describe_objection(objection: Objection) -> Text {
  match objection {
    :split(component) => "the component {shell.item(component)} is split between them"
    :no_table => "there's no table to say that they're compatible"
    :uncovered(component) => "the table has no column for {shell.item(component)}"
    :no_row => "no row of the table allows the mixture"
  }
}

fn describe_components(survey: Survey) -> List<Text> {
  var rows = List<List<Text>>()
  for component in survey.components {
    for release in survey.releases.names {
      count = component.live.count(live => live == release)
      if count == 0 { continue }
      rows.push([
        shell.item(component.name),
        count.with_noun("link", "links"),
        "on {shell.word(release)}",
      ])
    }
  }

  unicode.format_table(rows, []).lines().map(line => copy line)
}

fn describe_link(link: Link) -> Text {
  ending = match link.chain.end {
    :found(place, _) => {
      owner = if link.attribution is :release(name) { shell.word(name) } else { "no release" }
      "ends in {owner}, at {shell.path(place)}"
    }
    :missing(place, _) => "dangles, as there's no {shell.path(place)}"
    :looped => "loops"
  }

  "{shell.path(link.place)} {ending}"
}

fn describe_changed(settled: Settled) -> List<Text> {
  users = links.count_users(settled.survey.links)
  settled.changed.map(place => {
    count = users.get(place) else return shell.path(place)
    "{shell.path(place)}, in the chain of {count.with_noun("public link", "public links")}"
  })
}
