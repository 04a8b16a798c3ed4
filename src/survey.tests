import io
import system { FakeDisk }
import ./fixtures { at, lay_out, point, real_path }
import ./installations { Installation, Version }
import ./links { Attribution }
import ./places
import ./scopes { ScopeError }
import ./settling

with Fs, Disk, FileInfo, FileControl = FakeDisk.new()

fn survey_of(scope: Scope) -> Survey { settling.run(scope, attempts: 1).survey }

fn attributions(operands: [Str]) -> List<(Text, Attribution)> {
  scope = Scope { releases: at("/opt/r"), operands: operands.map(path => at(path)) }
  survey_of(scope).inventory.links.map(link => (places.absolute(link.place), link.attribution))
}

test "a link is attributed to where its chain ends, and not to what it passes through" {
  lay_out("""
    /opt/r/1/tool
    /opt/r/2/tool -> ../1/tool
    /opt/r/2/settings -> /etc/settings
    /etc/settings
    /pub/tool -> /opt/r/2/tool
    /pub/deep/settings -> /opt/r/2/settings
    /pub/gone -> /opt/r/2/gone
    """)
  expect attributions(["/pub"])
    == [("/pub/deep/settings", :outside), ("/pub/gone", :broken), ("/pub/tool", :release("1"))]
}

test "each link is found once, however its folder is named" {
  lay_out("/disk/r/1/tool\n/disk/r/1/own -> tool\n/opt -> disk\n/disk/bin/tool -> /opt/r/1/tool")
  expect attributions(["/opt", "/opt/bin/..", "/disk/bin/", "/opt/bin/tool"])
    == [("/disk/bin/tool", :release("1"))]
}

test "the search finds hidden links, and stays out of the releases wherever they're kept" {
  lay_out("""
    /opt/r/1/tool
    /opt/r/current -> 1
    /opt/r/2 -> /opt/elsewhere
    /opt/elsewhere/own -> gone
    /opt/.hidden/.tool -> /opt/r/1/tool
    /opt/bin/
    """)
  expect attributions([each("/opt", "/opt/bin/..")]) == [("/opt/.hidden/.tool", :release("1"))]
}

test "a release on another disk has to be readable too" {
  lay_out("/opt/r/2 -> /mnt/new\n/mnt/new/tool\n/pub/tool -> /opt/r/2/tool")
  Fs.denied = ["/mnt/new/tool"]
  expect attributions(["/pub"]) fails io.Error { reason: :denied, .. }
}

test "a named link that leads into a release is itself public" {
  lay_out("/opt/r/1/doc/\n/doc -> /opt/r/1/doc")
  expect attributions(["/doc"]) == [("/doc", :release("1"))]
}

test "a release is offered just if it's complete, and its changes make it live" (
  installation: Installation,
  chosen: Version,
) {
  installation.lay_out()
  installed = installation.installed()
  destination = if installed.has(chosen) { chosen } else { installed[0] }
  scope = Scope {
    releases: at("/opt/r"),
    operands: [at("/pub")],
    manifest: if installation.has_manifests { at("FILES") } else { none },
    switch: Switch { to: destination.name },
  }

  before = survey_of(scope)
  for link in before.inventory.links {
    expect link.attribution == match real_path(places.absolute(link.place)) {
      none => Attribution.broken
      some(path) => match installation.release_at(path) {
        some(version) => :release(version.name)
        none => :outside
      }
    }
  }

  asked = installations.Link.all.filter_map(link => installation.unaliased(link))
  expect (before.finish is none) == asked.is_empty()
  plan = before.finish else return
  expect (plan.offer is :ready(_)) == installation.is_complete(destination)

  :ready(changes) = plan.offer else return
  for place, change in changes {
    match change {
      :point(target) => point(places.absolute(place), target)
      :remove if installation.has_manifests => fixtures.remove(places.absolute(place))
      else => panic("nothing is removed without a manifest, or made without a layout")
    }
  }

  kept = asked.filter(link => not installation.drops(destination, link))
  for link in installations.Link.all {
    expect real_path("/pub/{link.name}") == match installation.unaliased(link) {
      some(wanted) if kept.has(wanted) => some(installation.own_file(destination, wanted))
      else => none
    }
  }

  expect real_path("/pub/other") == "/tmp"
  again = survey_of(scope).finish
  expect if kept.is_empty() { again is none } else { again is some(done) and done.is_done() }
}

// Where a link among the releases may lead.
table Home | target: Str  | folder: Str {
  disk     | "/mnt"       | "/mnt"
  first    | "/mnt/a"     | "/mnt/a"
  second   | "/mnt/b"     | "/mnt/b"
  inner    | "/mnt/a/new" | "/mnt/a/new"
  by_link  | "disk/c"     | "/mnt/c"
  stored   | "store/a"    | "/opt/r/store/a"
}

test "links into two releases are each attributed to their own, or the survey says why not" {
  (one, two) = (each(Home.all), each(Home.all))
  if one == two { return }
  lay_out("/opt/r/disk -> /mnt")
  for (name, home) in [("1", one), ("2", two)] {
    lay_out("{home.folder}/tool\n/opt/r/{name} -> {home.target}\n/pub/{name} -> /opt/r/{name}/tool")
  }

  is_nested = one.folder.starts_with(two.folder) or two.folder.starts_with(one.folder)
  if is_nested or one is :stored or two is :stored {
    expect attributions(["/pub"]) fails ScopeError(_)
  } else {
    expect attributions(["/pub"]) == [("/pub/1", :release("1")), ("/pub/2", :release("2"))]
  }
}

test "a named link is public even if its release passes it on to a folder outside" {
  lay_out("/etc/acme-1/\n/opt/r/1/etc -> /etc/acme-1\n/pub/etc -> /opt/r/1/etc")
  expect attributions(["/pub/etc"]) == [("/pub/etc", :outside)]
}

test "a link that enters a release is surveyed alike, whether it's named or found" {
  lay_out("/etc/file\n/private/key\n/opt/r/1/real/\n/opt/r/2/x\n/opt/current -> r/1")
  entry = each("", "/", " -> real", " -> ../2", " -> /etc", " -> /etc/file", " -> gone", " -> x")
  lay_out("/opt/r/1/x{entry}\n/opt/r/1/key -> /private/key")
  lay_out("/pub/x -> /opt/{each("r/1", "current")}/{each("x", "key")}")
  Fs.denied = ["/private/key"]
  expect attributions(["/pub/x"]) == attributions(["/pub"])
}

// What the command line says of a folder that has no digit in its name.
type Naming = unnamed | from | to | operand | linked_operand

test "a link into a folder with no digit counts as the command line says, or is refused" {
  naming = each(Naming.all)
  lay_out("/opt/r/1/tool\n/opt/r/odd/doc/guide\n/way -> opt/r/odd\n/pub/tool -> /opt/r/1/tool")
  item = each("doc", "doc/guide")
  lay_out("/opt/r/1/passed -> ../odd/{item}\n/opt/current -> r/odd")
  lay_out("/pub/x -> /opt/{each("r/odd/{item}", "current/{item}", "r/1/passed")}")

  var operands = each("/pub", "/pub/tool /pub/x").words().map(path => at(path))
  var switch = Switch {}
  match naming {
    :unnamed => {}
    :from => switch.from = "odd"
    :to => switch.to = "odd"
    :operand => operands.push(at("/opt/r/odd"))
    :linked_operand => operands.push(at("/way"))
  }

  scope = Scope { releases: at("/opt/r"), operands, switch }
  if naming is :unnamed {
    expect survey_of(scope) fails ScopeError(_)
    return
  }

  surveyed = survey_of(scope)
  is_release = naming is :from | :to
  expect surveyed.inventory.releases.names.has("odd") == is_release
  expect surveyed.inventory.links.map(link => link.attribution)
    == [:release("1"), if is_release { :release("odd") } else { :outside }]
}

test "a folder with no digit that nothing names is never a destination" {
  lay_out(
    "/opt/r/{each("odd", "zed")}/tool\n/opt/r/v1/\n/pub/tool -> /opt/r/{each("v0", "v1")}/tool"
  )
  surveyed = survey_of(Scope { releases: at("/opt/r"), operands: [at("/pub")] })
  expect surveyed.finish?.destination == "v1" and surveyed.retreats.is_empty()
}

test "a folder that --to names is a release, even if an operand links to it" {
  lay_out("/opt/r/green/tool\n/opt/current -> r/green")
  scope = Scope {
    releases: at("/opt/r"),
    operands: [at("/opt/current")],
    switch: Switch { to: "green" },
  }

  expect survey_of(scope).inventory.links.map(link => link.attribution) == [:release("green")]
}

test "a public folder may be deep in a folder with no digit" {
  lay_out("/opt/r/1/tool\n/opt/r/usr/bin/tool -> ../../1/tool")
  expect attributions(["/opt/r/usr/bin"]) == [("/opt/r/usr/bin/tool", :release("1"))]
}

test "after any plan, previous and a numbered alias still lead where they did" {
  lay_out("/opt/r/1.0/a\n/opt/r/1.0/b\n/opt/r/2.0/a\n/opt/r/2.0/b\n/opt/stable -> r/1.0")
  name = each("/opt/previous", "/opt/r/previous", "/opt/r/v1")
  lay_out("{name} -> {each("/opt/r/1.0", "/opt/stable")}\n/opt/current -> {name}")
  ways = [name, "/opt/current", "/opt/r/2.0"]
  lay_out("/pub/a -> {ways[each(0..3)]}/a\n/pub/b -> {ways[each(0..3)]}/b")
  if name.ends_with("previous") and each(false, true) { point("/pub/b", "/opt/stable/b") }

  scope = Scope { releases: at("/opt/r"), operands: [at("/pub")], switch: Switch { to: "2.0" } }
  some(:ready(changes)) = survey_of(scope).finish?.offer else panic("2.0 is complete")
  for place, change in changes {
    :point(target) = change else panic("nothing is removed without a manifest")
    point(places.absolute(place), target)
  }

  expect real_path(name) == "/opt/r/1.0"
  expect real_path("/pub/a") == "/opt/r/2.0/a" and real_path("/pub/b") == "/opt/r/2.0/b"
}
