// Generated installations, and a plain model of what should be said about each. The model shares no
// code with the survey, and asks the disk where a link leads.
import io
import system
import ./fixtures { lay_out, real_path }

pub type Version = v1 | v2 | v3
type Storage = here | other_disk | deleted | unmounted

table File | item: Str {
  tool     | "bin/tool"
  helper   | "bin/helper"
  library  | "lib/x.so"
  guide    | "share/doc/guide"
  private  | "libexec/private"
}

// `doc` is a link to a folder.
pub table Link | item: Str    | file: File | column: Size {
  tool         | "bin/tool"   | :tool      | 0
  helper       | "bin/helper" | :helper    | 0
  library      | "lib/x.so"   | :library   | 1
  doc          | "share/doc"  | :guide     | 2
}

// How a release has one of its files, and whether its manifest lists it.
table Shipment         | is_listed: Bool | is_supplied: Bool {
  plain                | true            | true
  inner_link           | true            | true
  outside_link         | true            | true
  via_current          | true            | true
  unlisted             | false           | true
  unlisted_via_current | false           | true
  borrowed             | true            | false
  absent               | true            | false
  dropped              | false           | false
}

// How a public link reaches its item.
type Wiring =
  | direct(Version)
  | relative(Version)
  | current
  | alternative(Version)
  | alias(Link)
  | previous
  | series(Version)  // by a numbered link among the releases, such as v1.x

pub type Installation {
  storage: [Storage; 3],
  is_folder_linked: Bool,  // /opt/r is a link to /big/r.
  current: Version?,
  previous: Version,
  wirings: [Wiring; 4],
  oddities: Oddities,  // Any other file is plain, unless it's `retired`, and then it's dropped.
  retired: File?,
  pub has_manifests: Bool,
  row: [Version?; 3],  // the table's one row, where none is *
} where storage.any(it => it is :here | :other_disk)

type Oddities = List<(Version, File, Shipment)> where it.size <= 6

// The same releases, with each public link leading straight into one of them.
pub fn Installation.switched_to(self, version: Version) -> Installation {
  Installation { ..self, wirings: [Wiring.direct(version); 4] }
}

pub fn Installation.options(self) -> Text {
  "--releases /opt/r --table /table /pub" + if @has_manifests { " --manifest FILES" } else { "" }
}

pub fn Installation.installed(self) -> List<Version> {
  Version.all.filter(version => @storage[Int(version)] is :here | :other_disk)
}

pub fn Installation.lay_out(self) {
  if @is_folder_linked { lay_out("/big/r/\n/opt/r -> ../big/r") }
  for version in @installed() { @unpack(version) }
  for version in Version.all {
    if @storage[Int(version)] is :unmounted {
      lay_out("/opt/r/{version.name} -> /mnt/{version.name}")
    }
  }

  @lay_out_links()
  cells = @row[..].map(cell => cell?.name else "*")
  io.save("/table", "bin lib share/doc\n{cells.join(" ")}\n", durable: false)
}

// Puts each link outside the releases as it was at first.
pub fn Installation.lay_out_links(self) {
  fixtures.remove("/opt/current")
  if @current is some(version) { lay_out("/opt/current -> r/{version.name}") }
  lay_out("/opt/previous -> r/{@previous.name}\n/pub/other -> /tmp")
  for version in Version.all { lay_out("/opt/r/{version.name}.x -> {version.name}") }
  for link in Link.all {
    name = link.name
    lay_out(
      "/pub/{name} -> " + match @wirings[Int(link)] {
        :direct(version) => "/opt/r/{version.name}/{link.item}"
        :relative(version) => "../opt/r/{version.name}/{link.item}"
        :current => "/opt/current/{link.item}"
        :alternative(version) => "/alt/{name}\n/alt/{name} -> /opt/r/{version.name}/{link.item}"
        :alias(other) => "{other.name}"
        :previous => "/opt/previous/{link.item}"
        :series(version) => "/opt/r/{version.name}.x/{link.item}"
      }
    )
  }
}

fn Installation.unpack(self, version: Version) {
  home = @home(version)
  if @storage[Int(version)] is :other_disk { lay_out("/opt/r/{version.name} -> {home}") }

  neighbor = Version.all[(Int(version) + 1) % 3]
  var manifest = ".\n"
  for file in File.all {
    lay_out("{home}/real/{file.name}")
    (path, shipment) = ("{home}/{file.item}", @shipment(version, file))
    if shipment.is_listed { manifest.add("./{file.item}\n") }
    match shipment {
      :plain | :unlisted => lay_out(path)
      :inner_link => lay_out("{path} -> {"../".repeat(file.item.count("/"))}real/{file.name}")
      :outside_link => lay_out("/etc/{file.name}\n{path} -> /etc/{file.name}")
      :via_current | :unlisted_via_current => lay_out("{path} -> /opt/current/real/{file.name}")
      :borrowed => lay_out("{path} -> /opt/r/{neighbor.name}/real/{file.name}")
      :absent => lay_out("{path.cut_last('/').0}/")
      :dropped => {}
    }
  }

  io.save(system.any_path("{home}/FILES"), manifest, durable: false)
}

fn Installation.home(self, version: Version) -> Text {
  if @storage[Int(version)] is :other_disk {
    "/mnt/{version.name}"
  } else if @is_folder_linked {
    "/big/r/{version.name}"
  } else {
    "/opt/r/{version.name}"
  }
}

fn Installation.shipment(self, version: Version, file: File) -> Shipment {
  @oddities.first_where(it => it.0 == version and it.1 == file)?.2
    else if file == @retired { Shipment.dropped } else { Shipment.plain }
}

// The release in which the disk says that a public link ends.
pub fn Installation.release_of(self, link: Link) -> Version? {
  @release_at(try real_path("/pub/{link.name}"))
}

// The release that has `path`, which is a real one.
pub fn Installation.release_at(self, path: Str) -> Version? {
  Version.all.first_where(version => path.starts_with("{@home(version)}/"))
}

// The link that an alias stands for, or none if the aliases go around in a circle.
pub fn Installation.unaliased(self, link: Link) -> Link? {
  var next = link
  for _ in Link.all {
    :alias(other) = @wirings[Int(next)] else return next
    next = other
  }

  none
}

pub fn Installation.has_alias(self, link: Link) -> Bool { @wirings.has(:alias(link)) }

pub fn Installation.exit_code(self) -> u8 {
  if Link.all.any(link => real_path("/pub/{link.name}") is none) { return 3 }

  ends = Link.all.filter_map(link => ((try @unaliased(link)).column, try @release_of(link)))
  if ends.is_empty() { return 3 }
  if ends.all(end => end.1 == ends[0].1) {
    return if @is_whole_now(ends[0].1) { 0 } else { 3 }
  }

  is_allowed = ends.all(((column, version)) => {
    (@row[column] else version) == version and ends.all(it => it.0 != column or it.1 == version)
  })

  if is_allowed { 1 } else { 3 }
}

// The releases that a link enters or ends in.
pub fn Installation.in_use(self) -> List<Version> {
  @installed().filter(version => {
    Link.all.any(link => @release_of(link) == version or @entered_by(link) == version)
  })
}

// The release that a link is wired to, if it's no alias.
fn Installation.entered_by(self, link: Link) -> Version? {
  match @wirings[Int(link)] {
    :direct(version) | :relative(version) | :alternative(version) | :series(version) => version
    :current => @current
    :previous => @previous
    :alias(_) => none
  }
}

// Whether the manifests show that a release has dropped what a link asks for.
pub fn Installation.drops(self, version: Version, link: Link) -> Bool {
  @has_manifests
    and @shipment(version, link.file) is :dropped
    and (@installed().any(other => @shipment(other, link.file).is_listed) or @is_stale(link))
}

// It leads into a deleted release, and no installed one lists or has its file.
fn Installation.is_stale(self, link: Link) -> Bool {
  @entered_by(link) is some(version)
    and @storage[Int(version)] is :deleted
    and @installed().all(other => @shipment(other, link.file) is :dropped)
}

// Whether a release would have all its files once it was switched to.
pub fn Installation.is_complete(self, version: Version) -> Bool {
  @has_all(version, file => @shipment(version, file).is_supplied)
}

// Whether the disk says that it has them as the links stand.
fn Installation.is_whole_now(self, version: Version) -> Bool {
  @has_all(version, file => {
    path = real_path("/opt/r/{version.name}/{file.item}") else return false
    path.starts_with("{@home(version)}/") or path.starts_with("/etc/")
  })
}

fn Installation.has_all(self, version: Version, is_supplied: fn(File) -> Bool) -> Bool {
  if @has_manifests and not File.all.any(file => @shipment(version, file).is_listed) {
    return false
  }

  asked = Link.all.filter_map(link => @unaliased(link))
  supplies_links = asked.all(link => {
    shipment = @shipment(version, link.file)
    @drops(version, link)
      or if link is :doc { shipment is not :dropped } else { is_supplied(link.file) }
  })

  others = if @has_manifests {
    File.all.filter(file => @shipment(version, file).is_listed)
  } else if asked.has(:doc)
      and (@shipment(version, :guide) is not :absent | :dropped
        or @in_use().any(it => @has_guide(it))) {
    [File.guide]
  } else {
    []
  }

  supplies_links and others.all(file => is_supplied(file))
}

// Whether a release's guide would lead to a file if that release were live.
fn Installation.has_guide(self, version: Version) -> Bool {
  @shipment(version, :guide).is_supplied
    or real_path("/opt/r/{version.name}/share/doc/guide") is not none
}

// Where a link's item really is once a complete release is live.
pub fn Installation.own_file(self, version: Version, link: Link) -> Text {
  match if link is :doc { Shipment.plain } else { @shipment(version, link.file) } {
    :inner_link | :via_current | :unlisted_via_current => "{@home(version)}/real/{link.name}"
    :outside_link => "/etc/{link.name}"
    else => "{@home(version)}/{link.item}"
  }
}
