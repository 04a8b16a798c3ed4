// Generated pairs of releases whose own links make a detour through a shared link. Each can also be
// laid out with those links leading straight to the release's own files.
import io
import system
import ./fixtures { lay_out }

type Version = v1 | v2

// How a release has one of its libraries. Its manifest lists all but an absent one.
type Library = plain | absent | dangling | borrowed | own_link

// The libraries are in lib, which may be a link to a folder that's named for the release.
type Release { top: Library, deep: Library, has_named_folder: Bool }

// `current` may be missing. A public link goes through `other`, so each plan flips that too.
type SharedLink = current(Version?) | other(Version)

// Each release's share/lib64 leads to lib. A public link to it goes through the shared link if
// there's no version.
type Use = link(Item, Version?) | layout_line(Item) | layout_pattern

table Item | path: Str {
  share    | "share"
  lib64    | "share/lib64"
  library  | "share/lib64/x.so"
}

// A file only counts as dropped by way of `current`.
pub type Detour { releases: [Release; 2], shared_link: SharedLink, use: Use, has_manifests: Bool }
  where shared_link is :current(_) or not has_manifests

pub fn Detour.options(self) -> Text {
  "--releases /opt/r --layout /layout /pub" + if @has_manifests { " --manifest FILES" } else { "" }
}

// Both releases are in use.
pub fn Detour.lay_out(self, is_straight: Bool) {
  way = if @shared_link is :current(_) { "/opt/current" } else { "/alt/live" }
  for version in Version.all {
    home = "/opt/r/{version.name}"
    @unpack(version, home, if is_straight { home } else { way })
    lay_out("/pub/{version.name} -> {home}/tool")
  }

  match @shared_link {
    :current(none) => {}
    :current(some(version)) => lay_out("{way} -> r/{version.name}")
    :other(version) => lay_out("{way} -> /opt/r/{version.name}\n/pub/tool -> {way}/tool")
  }

  var layout = ""
  match @use {
    :link(item, none) => lay_out("/pub/used -> {way}/{item.path}")
    :link(item, some(version)) => lay_out("/pub/used -> /opt/r/{version.name}/{item.path}")
    :layout_line(item) => layout = "{item.path} /pub/used\n"
    :layout_pattern => layout = "share/lib64/* /pub/lib\n"
  }

  io.save("/layout", layout, durable: false)
}

// `way` is how the release's own links get back to its top.
fn Detour.unpack(self, version: Version, home: Str, way: Str) {
  release = @releases[Int(version)]
  other = Version.all[1 - Int(version)]
  lib = if release.has_named_folder { "{home}/lib-{version.name}" } else { "{home}/lib" }
  lay_out("{home}/tool\n{home}/{version.name}.so\n{lib}/\n{home}/share/lib64 -> {way}/lib")
  if release.has_named_folder { lay_out("{home}/lib -> {lib}") }

  var manifest = "tool\nshare/lib64\n"
  for (name, library) in [("x.so", release.top), ("deep/y.so", release.deep)] {
    match library {
      :absent => continue
      :plain => lay_out("{lib}/{name}")
      :dangling => lay_out("{lib}/{name} -> gone")
      :borrowed => lay_out("{lib}/{name} -> /opt/r/{other.name}/tool")
      :own_link => lay_out("{lib}/{name} -> {way}/{version.name}.so")
    }

    manifest.add("share/lib64/{name}\n")
  }

  io.save(system.any_path("{home}/FILES"), manifest, durable: false)
}
