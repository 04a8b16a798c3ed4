// Words a survey for the person who ran it.
import ./links { Link }
import ./shell
import ./survey { Survey }

pub fn render(survey: Survey) -> Text {
  section("Public links:", survey.links.map(link => describe_link(link)))
}

fn section(heading: Str, lines: [Text]) -> Text {
  "{heading}\n" + lines.map(line => "  {line}\n").join("")
}

fn describe_link(link: Link) -> Text {
  ending = match link.chain.end {
    :found(place, _) => {
      owner = if link.attribution is :release(name) { shell.word(name) } else { "no release" }
      "ends in {owner}, at {shell.path(place)}"
    }
    :missing(place, _) => "dangles, as there's no {shell.path(place)}"
    :looped => "loops"
  }

  "{shell.path(link.place)} {ending}"
}
