import system { FakeDisk }
import ./fixtures { at, lay_out }
import ./links { Attribution }

with Fs, Disk, FileInfo, FileControl = FakeDisk.new()

fn attributions(public: [Str]) -> List<(Text, Attribution)> {
  scope = Scope { releases: at("/opt/r"), public: public.map(path => at(path)) }
  run(scope, attempts: 1).survey.links.map(link => (places.absolute(link.place), link.attribution))
}

test "a link is attributed to where its chain ends, and not to what it passes through" {
  lay_out("""
    /opt/r/1/tool
    /opt/r/2/tool -> ../1/tool
    /opt/r/2/settings -> /etc/settings
    /etc/settings
    /pub/tool -> /opt/r/2/tool
    /pub/deep/settings -> /opt/r/2/settings
    /pub/gone -> /opt/r/2/gone
    """)
  expect attributions(["/pub"])
    == [("/pub/deep/settings", :outside), ("/pub/gone", :broken), ("/pub/tool", :release("1"))]
}

test "each link is found once, however its folder is named" {
  lay_out("/disk/r/1/tool\n/disk/r/1/own -> tool\n/opt -> disk\n/disk/bin/tool -> /opt/r/1/tool")
  expect attributions(["/opt", "/opt/bin/..", "/disk/bin/", "/opt/bin/tool"])
    == [("/disk/bin/tool", :release("1"))]
}

test "a named link that leads into a release is itself public" {
  lay_out("/opt/r/1/doc/\n/doc -> /opt/r/1/doc")
  expect attributions(["/doc"]) == [("/doc", :release("1"))]
}
