// The installations that tests of several subjects begin with.
import server/scenarios { write_file }
import ../fixtures { lay_out }
import ./scenes { with_disk, with_layout }

pub const two_releases: [Str] = [
  "releases/1.0/bin/a",
  "releases/1.0/bin/b",
  "releases/2.0/bin/a",
  "releases/2.0/bin/b",
]

// The switch to 2.0 is finished.
pub const switched: [Str] = two_releases
  + ["public/bin/a -> ../../releases/2.0/bin/a", "public/bin/b -> ../../releases/2.0/bin/b"]

// Both links lead through current, which is on 1.0.
pub const through_current: [Str] = two_releases + [
  "current -> releases/1.0",
  "public/a -> /here/current/bin/a",
  "public/b -> /here/current/bin/b",
]

// The programs have been switched to 2.0, and their templates haven't.
pub const halfway: [Str] = [
  "releases/1.0/bin/tool",
  "releases/1.0/share/templates/letter",
  "releases/2.0/bin/tool",
  "releases/2.0/share/templates/letter",
  "public/tool -> /here/releases/2.0/bin/tool",
  "public/letter -> ../releases/1.0/share/templates/letter",
]

pub const no_links: [Str] = ["releases/1.0/bin/a", "releases/2.0/bin/a", "public/README"]

pub const usual_releases: [Str] =
  two_releases + ["releases/1.0/share/tpl/t", "releases/2.0/share/tpl/t"]

pub const usual_layout = "bin/*      public/bin\nshare/tpl  public/share/tpl\n"

pub fn with_usual_layout(paths: [Str], scene: fn()) {
  with_layout(usual_layout, usual_releases + paths, scene)
}

// Each release has a manifest, and 2.0's lists a file that no link asks for.
pub fn with_manifests(scene: fn()) {
  with_disk(halfway + ["releases/2.0/lib/first"], () => {
    write_file("releases/1.0/FILES", "bin/tool\n")
    write_file("releases/2.0/FILES", "lib/first\n")
    scene()
  })
}

// Gives each item, such as bin/a, a link at the same path below public.
pub fn link_to(release: Str, items: Str) {
  for item in items.words() { lay_out("public/{item} -> ../../releases/{release}/{item}") }
}
