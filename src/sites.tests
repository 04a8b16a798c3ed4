// Generated installations that have a layout, and a plain model of which links they call for. The
// model shares no code with the survey.
import io
import system
import ./fixtures { lay_out }
import ./installations { Version }

pub table Item | path: Str    | file: Str {
  a            | "bin/a"      | "bin/a"
  b            | "bin/b"      | "bin/b"
  moved_b      | "sbin/b"     | "sbin/b"
  helper       | "bin/helper" | "bin/helper"
  templates    | "share/tpl"  | "share/tpl/t"
}

// They're in order of their paths.
pub table Spot | path: Str          | usual: Item {
  a            | "/pub/bin/a"       | :a
  b            | "/pub/bin/b"       | :b
  helper       | "/pub/bin/helper"  | :helper
  templates    | "/pub/share/x/tpl" | :templates
}

const layout_text = "bin/* /pub/bin\nsbin/* /pub/bin\nshare/tpl /pub/share/x/tpl\nbin/helper -\n"

// A link leads straight to a release, or through current if there's none.
type Occupant = nothing | usual_link(Version?) | link(Version?, Item) | file

// A release has each file and lists it, unless it's `lost` and only listed, or `unshipped`.
type Gap = lost | unshipped
type Gaps = List<(Version, Item, Gap)> where it.size <= 4

pub type Site {
  current: Version?,
  occupants: [Occupant; 4],
  gaps: Gaps,
  has_manifests: Bool,
  is_folder_linked: Bool,
}

pub fn Site.options(self) -> Text {
  "--releases /opt/r --table /table /pub" + if @has_manifests { " --manifest FILES" } else { "" }
}

// Where a release really is.
pub fn Site.home(self, version: Version) -> Text {
  if @is_folder_linked { "/big/r/{version.name}" } else { "/opt/r/{version.name}" }
}

pub fn Site.lay_out(self) {
  lay_out("/pub/")
  if @is_folder_linked { lay_out("/big/r/\n/opt/r -> ../big/r") }
  io.save("/layout", layout_text, durable: false)
  io.save("/table", "bin sbin share\n* * *\n", durable: false)
  if @current is some(version) { lay_out("/opt/current -> r/{version.name}") }
  for version in Version.all {
    var manifest = "FILES\n"
    lay_out("/opt/r/{version.name}/")
    for item in Item.all {
      if @has(version, item) { lay_out("/opt/r/{version.name}/{item.file}") }
      if @lists(version, item) { manifest.add("{item.file}\n") }
    }

    io.save(system.any_path("/opt/r/{version.name}/FILES"), manifest, durable: false)
  }

  for spot in Spot.all {
    if @has_file(spot) { lay_out(spot.path) }
    (version, item) = @link_at(spot) else continue
    lay_out("{spot.path} -> /opt/{version.map(it => "r/{it.name}") else "current"}/{item.path}")
  }
}

pub fn Site.has_file(self, spot: Spot) -> Bool { @occupants[Int(spot)] is :file }

fn Site.link_at(self, spot: Spot) -> (Version?, Item)? {
  match @occupants[Int(spot)] {
    :usual_link(version) => (version, spot.usual)
    :link(version, item) => (version, item)
    :nothing | :file => none
  }
}

fn Site.asked_at(self, spot: Spot) -> Item? { @link_at(spot)?.1 }

fn Site.gap(self, version: Version, item: Item) -> Gap? {
  @gaps.first_where(it => it.0 == version and it.1 == item)?.2
}

fn Site.has(self, version: Version, item: Item) -> Bool { @gap(version, item) is none }

fn Site.lists(self, version: Version, item: Item) -> Bool {
  @gap(version, item) is not some(:unshipped)
}

fn Site.drops(self, version: Version, item: Item) -> Bool {
  @has_manifests and not @lists(version, item) and Version.all.any(other => @lists(other, item))
}

pub fn Site.call(self, version: Version, spot: Spot) -> Item? {
  match spot {
    :a if @has(version, :a) => :a
    :b if @has(version, :b) => :b
    :b if @has(version, :moved_b) => :moved_b
    :templates if not @drops(version, :templates) => :templates
    else => none
  }
}

// The lines under "Missing links:".
pub fn Site.missing(self) -> List<Text> {
  in_use = Spot.all.filter_map(spot => (try @link_at(spot)).0 else @current)
  Spot.all.filter_map(spot => {
    newest = try in_use.max_by(version => Int(version))
    item = try @call(newest, spot)
    for version in in_use {
      called = try @call(version, spot)
      if @asked_at(spot) == called { return none }
    }

    caveat = if @occupants[Int(spot)] is :nothing { "" } else { " (the place is taken)" }
    "{spot.path}, for {item.path}{caveat}"
  })
}

pub fn Site.is_complete(self, version: Version) -> Bool {
  Item.all.all(item => {
    is_wanted = Spot.all.any(spot => @asked_at(spot) == item or @call(version, spot) == item)
    is_needed =
      (is_wanted and not @drops(version, item)) or (@has_manifests and @lists(version, item))
    @has(version, item) or not is_needed
  })
}

// The places that block a plan.
pub fn Site.taken(self, version: Version) -> List<Text> {
  blocking = Spot.all.filter(spot => {
    called = @call(version, spot) else return false
    asked = @asked_at(spot) else return @has_file(spot)
    asked != called and not @drops(version, asked)
  })

  blocking.map(spot => copy spot.path)
}

// What a link at `spot` leads to once a plan has been carried out, if there is one.
pub fn Site.item_after(self, version: Version, spot: Spot) -> Item? {
  if @call(version, spot) is some(called) { return called }
  asked = try @asked_at(spot)
  if @drops(version, asked) { none } else { asked }
}
