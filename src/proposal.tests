import system { FakeDisk }
import ./fixtures { inventory_of, lay_out }

with Fs, Disk, FileInfo, FileControl = FakeDisk.new()

// The changes that would move the links in /pub from release 1 to release 2.
fn changes_for(disk: Str) -> List<Text> {
  lay_out("/r/1/bin/a\n/r/1/bin/b\n/r/2/bin/a\n/r/2/bin/b\n{disk}")
  var view = View()
  inventory = inventory_of(edit view)
  propose(edit view, inventory.releases, inventory.spared, inventory.links, "2", needed: [])
    .map((place, change) => match change {
      :point(target) => "{places.absolute(place)} -> {target}"
      :create(_) | :make_folder | :remove => panic("only links are pointed")
    })
}

test "only stranded links change, and each stays absolute or relative" {
  expect changes_for("""
    /pub/a -> /r/1/bin/a
    /pub/b -> ../r/1/bin/b
    /pub/done -> /r/2/bin/a
    /pub/other -> /tmp
    """)
    == ["/pub/a -> /r/2/bin/a", "/pub/b -> ../r/2/bin/b"]
}

test "a shared link is flipped once, and an alias behind it is left alone" {
  expect changes_for("""
    /r/v1 -> 1
    /r/current -> v1
    /alternatives/a -> /r/current/bin/a
    /pub/a -> /alternatives/a
    /pub/b -> /r/current/bin/b
    """)
    == ["/r/current -> 2"]
}

test "a link in between is repointed, and not bypassed" {
  expect changes_for("""
    /alternatives/a -> /r/1/bin/a
    /pub/a -> /alternatives/a
    /pub/alias -> b
    /pub/b -> /r/1/bin/b
    """)
    == ["/alternatives/a -> /r/2/bin/a", "/pub/b -> /r/2/bin/b"]
}

test "a shared link that doesn't choose the release is left alone" {
  expect changes_for("/opt -> r\n/pub/a -> /opt/1/bin/a\n/pub/b -> /opt/2/bin/b")
    == ["/pub/a -> /r/2/bin/a"]
}

test "a link asks the new release for the same name, and not for the file behind it" {
  expect changes_for("/r/1/lib/x.so.1\n/r/1/lib/x.so -> x.so.1\n/pub/x.so -> /r/1/lib/x.so")
    == ["/pub/x.so -> /r/2/lib/x.so"]
}

test "a link that climbs back out of a shared one is repointed by itself" {
  expect changes_for("/now -> r/1\n/pub/a -> /now/bin/a\n/pub/b -> /now/../1/bin/b")
    == ["/now -> r/2", "/pub/b -> /r/2/bin/b"]
}

test "a missing link named current is made again" {
  expect changes_for(
    "/pub/a -> /current/bin/a\n/pub/b -> /r/current/bin/b\n/pub/c -> /tmp/current/bin/a"
  ) == ["/current -> r/2", "/r/current -> 2"]
}

test "links into a release that has been deleted are moved too" {
  expect changes_for("/now -> r/0\n/pub/a -> /now/bin/a\n/pub/b -> /r/0/bin/b")
    == ["/now -> r/2", "/pub/b -> /r/2/bin/b"]
}

test "a link to some other missing name among the releases is left alone" {
  expect changes_for("/pub/log -> /r/logs/today\n/pub/settings -> /r/site2.conf").is_empty()
}

test "the link that stands for a release on another disk is never repointed" {
  expect changes_for("/mnt/0/bin/a\n/r/0 -> /mnt/0\n/pub/a -> /r/0/bin/a\n/pub/b -> /mnt/0/bin/a")
    == ["/pub/a -> /r/2/bin/a", "/pub/b -> /r/2/bin/a"]
}

test "whatever is asked of current, it's moved on from any release, even a deleted one" {
  (current, prefix) = each(("/current", "r/"), ("/r/current", ""))
  lay_out("{current} -> {prefix}{each(0, 1)}{each("", "/")}")
  expect changes_for("/pub/a -> {current}{each("", "/", "/bin", "/bin/a")}")
    == ["{current} -> {prefix}2"]
}

test "links into an unmounted release are moved just as a deleted release's are" {
  lay_out("/current -> r/0\n/now -> r/0\n/r/v0 -> 0\n/r/disk -> /mnt\n/pub/b -> /r/1/bin/b")
  link = "/pub/a -> {each("/r/0", "/current", "/now", "/r/v0")}{each("/", "/bin", "/bin/a")}"
  if_deleted = changes_for(link)
  lay_out(each("", "/mnt/"))
  lay_out("/r/0 -> {each("/mnt/0", "../mnt/deep/0/", "disk/0")}")
  expect changes_for(link) == if_deleted and if_deleted.size == 2
}

test "an unmounted release's own link is never changed, even to a release of its series" {
  lay_out("/r/release-2 -> /mnt/two")
  expect changes_for(
    "/pub/a -> /r/release-2/bin/a\n/pub/b -> /mnt/two/bin/b\n/pub/c -> /mnt/other/c"
  ) == ["/pub/a -> /r/2/bin/a", "/pub/b -> /r/2/bin/b"]
}

test "a numbered link that dangles as an alias or a shortcut isn't an unmounted release" {
  (target, item) = each(("0", ""), ("0/bin", "/bin"), ("1/gone", "/gone"))
  expect changes_for("/r/v2 -> {target}\n/pub/a -> /r/v2/a") == ["/r/v2 -> 2{item}"]
}
