// which-release --releases DIR [--table FILE] [--layout FILE] [--skip PLACE]... PUBLIC...
import cli
import io
import system
import ./compatibility { TableError }
import ./directions { Switch }
import ./places { Route }
import ./report
import ./scopes { LayoutSource, Scope, ScopeError, Source }
import ./settling { Attempts, Unsettled }
import ./shell
import ./verdict

// The survey changes nothing on the disk.
claim never uses files except [files.read]

// Says which release is live behind each PUBLIC link, or each link below a PUBLIC folder.
data Options {
  operands: Operands,
  releases: cli.File,       // the folder that has a folder for each release
  compatible: cli.File?,    // the table of compatible versions
  layout: cli.File?,        // the links that each release calls for
  skipped: List<cli.File>,  // leave out the link that's there, or all below the folder that's there
  manifest: Text?,          // the file in each release that lists all that it ships
  from: Text?,              // the release to retreat to
  to: Text?,                // the release to finish on, if it isn't the newest in use
  links: Bool,              // list every public link, and where it ends
  attempts: Attempts = 20,  // give up if links change during this many surveys in a row
} where from is none or from != to, "--from and --to name the same release"

type Operands = List<cli.File> where it.size > 0

Options is cli.Cli {
  operands as "PUBLIC",
  releases as "--releases DIR",
  compatible as "--table FILE",
  layout as "--layout FILE",
  skipped as "--skip PLACE",
  manifest as "--manifest NAME",
  from as "--from RELEASE",
  to as "--to RELEASE"
}

// The other codes come from the verdict.
const exit_trouble: u8 = 2
const exit_unsettled: u8 = 4

fn main() -> u8 {
  // A survey that fails never passes for a clean one.
  claim run called or cli.read<Options> failed _
  claim if run failed _ { result is 2 | 4 }
  claim every run returned exit_code { result == exit_code }

  options = cli.read<Options>("which-release") catch e { return cli.report(e) }
  run(options) catch e {
    match e {
      ScopeError(error) => complain(exit_trouble, explain(error))
      TableError(error) =>
        complain(exit_trouble, "line {error.line_number} of the table: {error.mistake.message}")
      Unsettled(error) => {
        changed = error.changed.map(place => shell.path(place)).join(", ")
        complain(exit_unsettled, "the installation keeps changing, most recently at {changed}")
      }
      io.Error(error) => complain(exit_trouble, "{error}")
    }
  }
}

fn run(options: Options) -> u8 {
  // What's read outside the survey isn't checked for changes.
  claim never uses files except [settling.run, route_to, source_of, working_folder]

  // The exit code is the verdict on all that the survey found, by the user's table.
  claim if succeeds {
    last settling.run returned settled
      and last compatibility.parse(text) returned compatible
      and text == settled.survey.table
      and result
        == verdict.judge(
          settled.survey.inventory.links, settled.survey.components, compatible,
          settled.survey.missing, settled.survey.shortfall,
        ).exit_code()
  }

  scope = Scope {
    releases: route_to(options.releases),
    operands: options.operands.map(file => route_to(file)),
    skipped: options.skipped.map(file => route_to_skip(file)),
    table: options.compatible.map(file => source_of(file)) else :given(""),
    layout: options.layout.map(file => {
      LayoutSource { source: source_of(file), working_folder: working_folder() }
    }),
    manifest: options.manifest.map(name => places.route_of(name)),
    switch: Switch { from: options.from, to: options.to },
  }

  settled = settling.run(scope, options.attempts)
  found = settled.survey
  compatible = compatibility.parse(found.table)
  judged = verdict.judge(
    found.inventory.links, found.components, compatible, found.missing, found.shortfall,
  )
  io.with_stdout(print => print(report.render(settled, judged, lists_all: options.links)))
  judged.exit_code()
}

// A pipe can only be read once, so that's done here. A file is left to the survey.
fn source_of(file: cli.File) -> Source {
  claim if succeeds and result is :given(_) {
    last io.stat returned some(stat) and stat.kind is not :file
  }

  if io.stat(file.path()) is some(stat) and stat.kind is not :file {
    return :given(system.decode_file_name(io.read(file.path())))
  }

  :file(route_to(file))
}

fn route_to(file: cli.File) -> Route {
  route = places.route_of(file.text())
  if file.text().starts_with("/") { route } else { working_folder() + route }
}

// A shell adds a final slash to the name of a link to a folder, and it still means that link.
fn route_to_skip(file: cli.File) -> Route {
  route = route_to(file)
  if file.text().ends_with("/") { places.parent(route) } else { route }
}

fn working_folder() -> Route { places.route_of(io.real_path(".")) }

fn explain(error: ScopeError) -> Text {
  match error {
    :no_releases(route) => "{shell.path(route)} isn't a folder with releases in it"
    :not_public(route) => "{shell.path(route)} is neither a folder nor a link"
    :inside_release(route) => "{shell.path(route)} is inside a release, so it isn't public"
    :releases_operand(folder) =>
      "{shell.path(folder)} is the releases' folder, so give the links or folders in it instead"
    :skipped_operand(place) => "{shell.path(place)} is skipped, so it can't be surveyed"
    :skip_in_release(place) => "{shell.path(place)} is inside a release, so --skip can't name it"
    :not_installed(name) => "there's no release named {shell.word(name)}"
    :unexplained(folder) =>
      "a public link ends in {shell.path(folder)}, which has no digit in its name. If it's a "
        + "release, name it with --from or --to. If it's a public folder, give it as an operand."
    :no_table(route) => "there's no table at {shell.path(route)}"
    :no_layout(route) => "there's no layout at {shell.path(route)}"
    :bad_layout(wrong) => "line {wrong.line_number} of the layout: {wrong.mistake.message}"
    :nested(pair) =>
      "can't tell {shell.word(pair.one)} from {shell.word(pair.other)}, as one is inside the other"
  }
}

fn complain(exit_code: u8, message: Str) -> u8 {
  io.print_error("which-release: {message}")
  exit_code
}
