import io
import system { FakeDisk }
import ./fixtures { inventory_of, lay_out }

with Fs, Disk, FileInfo, FileControl = FakeDisk.new()

// Whether release 2 is offered to the links in /pub.
fn offer_for(disk: Str, manifest: Str? = none) -> Text {
  lay_out("/r/1/bin/a\n/r/2/\n{disk}")
  var view = View()
  inventory = inventory_of(edit view, manifest: manifest)
  match make(edit view, inventory, Calls {}, "2").offer {
    :ready(changes) => {
      removed = changes.keys().filter(place => changes[place] is :remove)
      "ready" + removed.map(place => " without {places.absolute(place)}").join("")
    }
    :no_manifest => "no manifest"
    :incomplete(missing) => "lacks " + missing.map(supply => supply.need.item.join("/")).join(" ")
    :taken(_) => panic("only a layout's places can be taken")
    :unsafe(misled) => "misleads " + misled.map(place => places.absolute(place)).join(" ")
  }
}

test "a file is missing if it's absent, dangles, loops, is borrowed or is a folder" {
  stand_in = each("b", "a -> gone", "a -> a", "a -> /r/1/bin/a", "a/")
  expect offer_for("/pub/a -> /r/1/bin/a\n/r/2/bin/{stand_in}") == "lacks bin/a"
}

test "a file that a link already asks the destination for in vain is missing" {
  expect offer_for("/pub/new -> /r/2/bin/new") == "lacks bin/new"
}

test "a linked folder has to be complete, whether or not its link has moved yet" {
  expect offer_for("""
    /r/1/share/forms/old/tax
    /r/1/share/again -> .
    /r/2/share/again -> .
    /r/2/share/forms/old/
    /r/2/bin/a
    /pub/a -> /r/1/bin/a
    /pub/share -> /r/{each(1, 2)}/share
    """)
    == "lacks share/forms/old/tax"
}

test "a release may supply a file from outside, or through the shared link" {
  expect offer_for("""
    /etc/a
    /now -> r/1
    /r/2/bin/real
    /r/2/bin/a -> {each("/etc/a", "/now/bin/real")}
    /pub/a -> /now/bin/a
    """)
    == "ready"
}

test "a file that's only there until the shared link flips is missing" {
  expect offer_for("/now -> r/1\n/r/2/bin/a -> /now/bin/a\n/pub/a -> /now/bin/a") == "lacks bin/a"
}

test "changes that would break someone else's link aren't offered" {
  expect offer_for("""
    /data
    /now -> r/1/bin
    /r/2/deep/bin/a
    /r/2/bin -> deep/bin
    /pub/a -> /now/a
    /pub/data -> /now/../../../data
    """)
    == "misleads /pub/data"
}

test "a broken link that has nothing to do with the releases doesn't block a move" {
  expect offer_for("/r/2/bin/a\n/pub/a -> /r/1/bin/a\n/pub/other -> /tmp/gone") == "ready"
}

// Release 1 has bin/a and bin/old, and both are linked. Release 2 has only bin/a.
fn offer_with_manifests(first: Str, second: Str?) -> Text {
  lay_out("/r/1/bin/old\n/r/2/bin/a")
  io.save("/r/1/FILES", first)
  if second is some(text) { io.save("/r/2/FILES", text) }
  offer_for("/pub/a -> /r/1/bin/a\n/pub/old -> /r/1/bin/old", manifest: "FILES")
}

test "manifests tell a file that was dropped from one that's missing" {
  both = "bin/a\nbin/old\n"
  expect offer_with_manifests(both, each(none, "bin/a")) == "no manifest"
  expect offer_with_manifests(both, "bin/a\n") == "ready without /pub/old"
  expect offer_with_manifests(both, both) == "lacks bin/old"
  expect offer_with_manifests(both, "bin/a\nlib/private\n") == "lacks lib/private"
  expect offer_with_manifests("bin/a\n", "bin/a\n") == "lacks bin/old"
}

test "a link is only removed if the destination really lacks its file" {
  lay_out("/r/2/bin/old{each("", " -> a")}")
  expect offer_with_manifests("bin/a\nbin/old\n", "bin/a\n") == "ready"
}

test "a stand-in that's no use doesn't make a file count as dropped" {
  lay_out("/r/2/bin/old{each("/", " -> old", " -> /r/1/bin/old")}")
  expect offer_with_manifests("bin/a\nbin/old\n", "bin/a\n") == "lacks bin/old"
}

test "a link that already dangles in the release that dropped its file is removed" {
  lay_out("/pub/early -> /r/2/bin/old")
  expect offer_with_manifests("bin/a\nbin/old\n", "bin/a\n")
    == "ready without /pub/early without /pub/old"
}

test "a folder can't stand in for a file, even if another link has already moved to it" {
  lay_out("/r/1/\n/r/2/bin/a/\n/pub/{each("_before", "later")} -> /r/2/bin/a")
  for release in ["1", "2"] { io.save("/r/{release}/FILES", "bin/a\n") }
  expect offer_for("/pub/a -> /r/1/bin/a", manifest: each(none, "FILES")) == "lacks bin/a"
}

test "a manifest that's borrowed from another release is no manifest" {
  lay_out("/r/1/\n/now -> r/1\n/r/2/FILES -> {each("../1/FILES", "/now/FILES")}")
  io.save("/r/1/FILES", "bin/a\n")
  expect offer_for("/r/2/bin/a\n/pub/a -> /now/bin/a", manifest: "FILES") == "no manifest"
}

test "a folder that a release has under two names has to be complete under both" {
  (real, alias) = each(("en", "us"), ("us", "en"))
  expect offer_for("""
    /r/1/doc/{real}/guide
    /r/1/doc/{alias} -> {real}
    /r/2/doc/en/
    /r/2/doc/us/guide
    /pub/doc -> /r/1/doc
    """)
    == "lacks doc/en/guide"
}

test "what a linked folder has to hold comes from each release in use" {
  expect offer_for("""
    /r/1/doc/
    /r/2/doc/
    /r/2/bin/a
    /r/3/doc/guide
    /r/3/bin/a
    /r/1/bin/b -> /r/3/bin/a
    /r/2/bin/b
    /pub/doc -> /r/{each(1, 0)}/doc
    /pub/a -> {each("/r/3/bin/a", "/r/1/bin/b", "/r/3/bin/b")}
    """)
    == "lacks doc/guide"
}

test "in a linked folder too, a folder can't stand in for a file" {
  expect offer_for("/r/1/doc/guide\n/r/2/doc/guide/\n/pub/doc -> /r/1/doc") == "lacks doc/guide"
}

test "what a linked folder leads to outside the releases isn't asked of the destination" {
  expect offer_for("/var/cache/x\n/r/1/d/cache -> /var/cache\n/r/2/d/cache/\n/pub/d -> /r/1/d")
    == "ready"
}

test "a link that passes through a release to somewhere private still needs its file" {
  lay_out("/private/key\n/now -> r/1\n/r/1/etc/key -> /private/key\n/r/2/etc/")
  (supplied, offer) =
    each(("other", "lacks etc/key"), ("key -> /private/key", "lacks etc/key"), ("key", "ready"))
  Fs.denied = ["/private/key"]
  wanted = each("/now/etc/key", "/r/1/etc/key", "/now/etc")
  expect offer_for("/r/2/etc/{supplied}\n/r/2/bin/a\n/pub/a -> /now/bin/a\n/pub/key -> {wanted}")
    == offer
}

test "changes that would send someone else's link to another file aren't offered" {
  expect offer_for("""
    /data
    /r/data
    /now -> r/1/bin
    /r/2/deep/bin/a
    /r/2/bin -> deep/bin
    /pub/a -> /now/a
    /pub/data -> /now/../../../data
    """)
    == "misleads /pub/data"
}

test "a removal that would break someone else's link isn't offered" {
  lay_out("/data\n/r/1/doc/\n/r/2/\n/pub/doc -> /r/1/doc\n/pub/data -> doc/../../../data")
  expect offer_with_manifests("bin/a\nbin/old\ndoc\n", "bin/a\n") == "misleads /pub/data"
}

test "a dropped folder's link is removed, however its target is spelled" {
  lay_out("/r/1/real/\n/r/1/doc -> real\n/pub/doc -> /r/1/doc{each("", "/", "/./")}")
  expect offer_with_manifests("bin/a\nbin/old\ndoc\n", "bin/a\n")
    == "ready without /pub/doc without /pub/old"
}

test "a library link that dangles in the destination's linked folder is missing" {
  expect offer_for("""
    /r/1/lib/
    /r/2/lib/new.so -> new.so.2
    /r/2/bin/a
    /pub/a -> /r/2/bin/a
    /pub/lib -> /r/1/lib
    """)
    == "lacks lib/new.so"
}

test "all that the destination has in a linked folder has to lead to something of its own" {
  (entry, is_sound) = each(
    ("", true),
    ("/", true),
    (" -> /r/2/bin/a", true),
    (" -> /tmp", true),
    (" -> gone", false),
    (" -> new", false),
    (" -> /r/1/bin/a", false),
    (" -> /private/key", false),
  )

  item = each("lib/new", "lib/deep/new")
  lay_out("/private/key\n/r/1/lib/\n/r/2/bin/a\n/r/2/{item}{entry}")
  Fs.denied = ["/private/key"]
  expect offer_for("/pub/a -> /r/{each(1, 2)}/bin/a\n/pub/lib -> /r/{each(1, 2)}/lib")
    == if is_sound { "ready" } else { "lacks {item}" }
}

test "an empty release isn't offered because its manifest is a blank line" {
  lay_out("/r/1/\n/r/2/")
  io.save("/r/1/FILES", "bin/a\n")
  io.save("/r/2/FILES", each("\n", ".\n"))
  expect offer_for("/pub/a -> /r/1/bin/a", manifest: "FILES") == "no manifest"
}

test "a switch that moved the public links, and stopped before current, can be finished" {
  expect offer_for("""
    /current -> r/1
    /r/1/libexec/a
    /r/2/libexec/a
    /r/2/bin/a -> /current/libexec/a
    /pub/a -> /r/2/bin/a
    """)
    == "ready"
}

test "a release whose own files lead through current is offered, wherever current is now" {
  lay_out("/r/1/real/x\n/r/1/lib/x\n/r/2/real/x\n/r/2/bin/a\n/r/2/lib/x -> /current/real/x")
  lay_out(each("", "/current -> r/0", "/current -> r/1", "/current -> r/2"))
  io.save("/r/2/FILES", "lib/x\n")
  link = "/pub/a -> /r/{each(1, 2)}/{each("lib/x", "lib", "bin/a")}"
  expect offer_for(link, manifest: each(none, "FILES")) == "ready"
}

test "a link isn't removed because its file only appears once current has flipped" {
  lay_out("/current -> r/1\n/r/1/lib/x\n/r/2/lib64/x\n/r/2/lib -> /current/lib64")
  io.save("/r/1/FILES", "lib/x\n")
  io.save("/r/2/FILES", "lib\nlib64/x\n")
  expect offer_for("/pub/x -> /current/lib/x", manifest: "FILES") == "ready"
}

test "a linked folder that leads through current has to be complete, wherever current is" {
  lay_out("/r/1/lib/x\n/r/2/lib/\n/r/1/lib64 -> /current/lib\n/r/2/lib64 -> /current/lib")
  lay_out(each("", "/current -> r/0", "/current -> r/1", "/current -> r/2"))
  expect offer_for("/r/2/bin/a\n/pub/a -> /r/1/bin/a\n/pub/lib64 -> /current/lib64")
    == "lacks lib64/x"
}

test "a linked folder that leads through a link that no plan flips is taken as it stands" {
  lay_out("/r/1/lib/x\n/r/2/lib/\n/r/2/bin/a\n/r/1/lib64 -> /{each("stable", "previous")}/lib")
  lay_out("/stable -> r/2\n/previous -> r/2\n/pub/a -> /previous/bin/a")
  expect offer_for("/r/2/lib64/\n/pub/lib64 -> /r/1/lib64") == "ready"
}

test "a file can be dropped from a folder that leads through current" {
  lay_out("/current -> r/1\n/r/1/lib/x\n/r/2/lib/\n/r/2/lib64 -> /current/lib")
  io.save("/r/1/FILES", "lib64/x\n")
  io.save("/r/2/FILES", "lib64\n")
  expect offer_for("/r/1/lib64 -> lib\n/pub/x -> /r/1/lib64/x", manifest: "FILES")
    == "ready without /pub/x"
}
