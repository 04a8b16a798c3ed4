import system { FakeDisk }
import ./fixtures { inventory_of, lay_out }

with Fs, Disk, FileInfo, FileControl = FakeDisk.new()

fn components_of(disk: Str) -> List<Text> {
  lay_out(disk)
  var view = View()
  inventory = inventory_of(edit view)
  infer(edit view, inventory.releases, inventory.links)
    .map(it => "{it.name.join("/")}: {it.live.join(" ")}")
}

test "links are grouped by the folder that supplies them, wherever they are themselves" {
  expect components_of("""
    /r/1/README
    /r/1/share/templates/letter
    /r/2/share/templates/mail/reply
    /r/2/share/doc/guide
    /r/2/share/icons/small/logo
    /pub/a -> /r/1/share/templates/letter
    /pub/b -> /r/2/share/doc/
    /pub/c -> /r/2/share/icons
    /pub/d -> /r/1/README
    /pub/e -> /r/2
    /pub/far/away -> /r/2/share/templates/mail/reply
    """)
    == [".: 1 2", "share/doc: 2", "share/icons: 2", "share/templates: 1 2"]
}

test "a file that any release supplies in a folder ties its subfolders together" {
  expect components_of("""
    /r/1/lib/a/x
    /r/1/lib/b/y
    /r/2/lib/index
    /pub/x -> /r/1/lib/a/x
    /pub/y -> /r/1/lib/b/y
    """)
    == ["lib: 1 1"]
}

test "a release's own links don't change a link's component" {
  expect components_of("""
    /r/1/libexec-1/run
    /r/1/bin/tool -> ../libexec-1/run
    /pub/tool -> /r/1/bin/tool
    """)
    == ["bin: 1"]
}

test "a link that one release passes on to another is counted under the other" {
  expect components_of("/r/1/bin/tool\n/r/2/bin/tool -> /r/1/bin/tool\n/pub/tool -> /r/2/bin/tool")
    == ["bin: 1"]
}

table Detour    | text: Str {
  stay          | "./"
  folder        | "lib/../"
  inner_link    | "lib64/../"
  deep_link     | "plugins/../../"
  other_release | "../2/"
}

type Detours = List<Detour> where it.size <= 3

test "a link's component doesn't depend on the way that it takes to its file" (
  detours: Detours,
  is_relocated: Bool,
) {
  home = if is_relocated { "/mnt/2" } else { "/r/2" }
  if is_relocated { lay_out("/r/2 -> {home}") }
  expect components_of("""
    {home}/bin/tool
    {home}/lib/plugins/x
    {home}/lib64 -> lib
    {home}/plugins -> lib/plugins
    /pub/tool -> /r/2/{detours.map(detour => detour.text).join("")}bin/tool
    """)
    == ["bin: 2"]
}

test "two links that serve the same file are in the same component" {
  path = ["share", "templates", "mail", "reply"]
  for release in 1..=2 { lay_out("/r/{release}/{path.join("/")}") }
  lay_out(each("", "/r/2/share/index", "/r/2/share/templates/index"))
  [only] = components_of("""
    /pub/a -> /r/1/{path[..each(1..=4)].join("/")}
    /pub/b -> /r/2/{path[..each(1..=4)].join("/")}
    """)
    else panic("expected one component")
  expect only.ends_with(": 1 2")
}
