// Helpers that read a printed report, and carry out its commands.
import file_details
import system
import ../fixtures { lay_out, point, real_path }
import ../installations { Version }

// `lines` has those below the heading, without their indentation.
pub data Section { heading: Text, lines: List<Text> }

// What a report says about one destination. `commands` is none if it isn't offered.
pub data PrintedPlan { destination: Version, commands: List<Text>? }

fn sections_of(report: Str) -> List<Section> {
  report.split_text("\n\n").filter_map(text => {
    lines = text.lines()
    Section { heading: try lines.first(), lines: lines[1..].map(line => copy line.trim()) }
  })
}

fn Section.is_plan(self) -> Bool {
  @heading.contains("finish the switch to") or @heading.contains("retreat to")
}

fn Section.is_refusal(self) -> Bool { @heading.starts_with("Can't") }

// The lines of the section whose heading begins with `heading`.
pub fn lines_under(heading: Str, report: Str) -> List<Text> {
  sections_of(report).first_where(section => section.heading.starts_with(heading))?.lines else []
}

pub fn commands_to(goal: Str, report: Str) -> List<Text> { lines_under("To {goal}", report) }

// The plans for a generated installation.
pub fn plans_in(report: Str) -> List<PrintedPlan> {
  expect not report.is_empty()
  sections_of(report).filter(section => section.is_plan()).filter_map(section => {
    PrintedPlan {
      destination: try Version.all.first_where(version => section.heading.contains(version.name)),
      commands: if section.is_refusal() { none } else { section.lines },
    }
  })
}

// The refusals in full, and the offers without their commands or the count of those.
pub fn offers_and_refusals(report: Str) -> List<Section> {
  sections_of(report).filter_map(section => {
    if section.is_refusal() { return section }
    if not section.heading.starts_with("To ") { return none }
    Section { heading: section.heading.cut(',').0, lines: [] }
  })
}

// The generated names need no quotes. Of the links that aren't public, only current and the
// alternatives are a plan's to change.
pub fn carry_out(command: Str) {
  words = command.words().list()
  expect words.last() is some(path)
    and (path == "/opt/current" or path.starts_with("/pub/") or path.starts_with("/alt/"))
  match words {
    ["ln", "-sfn", "--", target, link] => point(link, target)
    ["ln", "-sT", "--", target, link] => {
      expect file_details.metadata(system.any_path(link), follow: false) is none
      point(link, target)
    }
    ["mkdir", "-p", "--", folder] => {
      expect real_path(folder) is none
      lay_out("{folder}/")
    }
    ["rm", "--", link] => fixtures.remove(link)
    else => panic("{command} isn't a command")
  }
}
