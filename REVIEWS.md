# Reviews

Bugs 1, 2, 3, 7 and 10 have since been fixed, and so have the gaps about a deleted release's dropped
file and about names for which the finish is a downgrade. For bug 2, a search from above still passes
over the releases' folder, as README.md says.

## 2027-01-08, at 1ea0e3a

I tried the built program on a real disk: skips with layouts, manifests and bookmarks, private folders,
names that aren't UTF-8, a BOM and CRLF, pipes, public folders among the releases, nested releases, and
`current` flipping during 100 surveys. On 4,500 random installations I gave all 6,618 plans to bash
and surveyed again, which found nothing. The slowest large case, 20 releases of 10,000 files all in
use, took 11 s.

### Bugs, worst first

Each starts in an empty folder.

**1. A release with a missing file is offered, if its linked folder leads through `current`.**
```sh
mkdir -p releases/{1.0,2.0}/{bin,lib} public
touch releases/{1.0,2.0}/{bin/a,lib/a.so}
for r in 1.0 2.0; do ln -s ../../current/lib releases/$r/lib64; done
ln -s b.so.2 releases/2.0/lib/b.so    # b.so.2 was never unpacked
ln -s releases/1.0 current
ln -s ../current/lib64 ../releases/2.0/bin/a public
which-release --releases releases public
```
- Right: "Can't finish the switch to 2.0, which has missing files", naming `lib64/b.so` (rule 3 of
  NOTES.md). That's what it says if `lib64` links straight to `lib`.
- Seen: "To finish the switch to 2.0, change 1 link". After that change, it says "Release 2.0 is live,
  but it has missing files", and refuses the retreat to 1.0 too.
- Likewise if the file leads into 1.0. If `current` is missing, 2.0 is offered even with an empty
  `lib`, and the survey after that finish exits with 0.

**2. An operand that is the releases' folder is silently ignored, so a mixture exits with 0.**
```sh
mkdir -p acme/{1.0,2.0}/{bin,tpl} acme/pub bin
touch acme/{1.0,2.0}/{bin/a,tpl/t}
ln -s ../1.0/tpl/t acme/pub
ln -s ../acme/2.0/bin/a bin
which-release --releases acme acme bin
```
- Right: exit 3 with `tpl` stranded on 1.0, as with the operands `acme/pub bin`, or else a refusal.
  README.md says that an operand is searched, `acme/pub` is no release, and rule 2 forbids an all-clear.
- Seen: "Release 2.0 is live.", exit 0, and no warning.
- Likewise for a link directly in that folder, such as a `current` left on 1.0, and with the operand
  `.`. A test expects a search from above to pass over `current` there, so that part may be meant.

**3. Finish and retreat are swapped if the releases' names begin differently.**
```sh
mkdir -p releases/{1.9,v2.0}/bin public
touch releases/{1.9,v2.0}/bin/{a,b}
ln -s ../releases/1.9/bin/a ../releases/v2.0/bin/b public
which-release --releases releases public
```
- Right: finish on v2.0 and retreat to 1.9. NOTES.md orders releases "by the numbers in their names".
- Seen: "stranded on v2.0", "To finish the switch to 1.9" and "To retreat to v2.0", so the finish is a
  downgrade. Likewise for `acme-1.9` and `Acme-2.0`.

**4. A whole release is said to have a missing file, if many of its folders link to each other.**
```sh
mkdir -p releases/1.0/doc/ch{10..54} public
for i in {11..54}; do ln -s ../ch$((i - 1)) releases/1.0/doc/ch$i/prev; done
ln -s ../releases/1.0/doc public
which-release --releases releases public
```
- Right: "Release 1.0 is live." and exit 0. No link dangles or loops, and each takes one hop.
- Seen: exit 3, "Release 1.0 is live, but it has missing files", naming `doc/ch54/prev/prev/…` with 41
  `prev`s. The release is refused as a destination too.

**5. A skipped private folder stops the survey, if it's in a public folder among the releases.**
Run this as a user to whom a folder's mode applies.
```sh
mkdir -p releases/{1.0,shared/k} public
touch releases/{1.0/a,shared/k/x}
ln -s ../releases/1.0/a ../releases/shared/k/x public
chmod 0 releases/shared/k
which-release --releases releases --skip releases/shared/k public releases/shared
```
- Right: a report with `public/x` broken, and exit 3, as when `shared` is beside `releases`. By
  NOTES.md, such a link is broken, and what can't be read doesn't stop the survey if it's skipped.
- Seen: "access is denied", exit 2, and no report.

### For the owner to decide

I saw each of these. They follow README.md or NOTES.md, or neither settles them, but they could hurt.

- **A plan can move or break a skipped link.** With `a-1.0 -> a` skipped, the finish leaves it on 2.0,
  and if it removes `a`, the skipped link dangles. `previous -> current` moves too. The report warns of
  none of these. Should it warn, or refuse the plan?
- **`--manifest` can hide a mixture.** If `2.0/tpl/u` leads into 1.0 and `public/tpl` links to
  `2.0/tpl`, it exits with 3. With a manifest from `find . -type f`, which leaves links out, it exits
  with 0. Should a linked folder be looked into even with a manifest?
- **An allowed mixture isn't looked into.** The table allows `tpl` on 1.0, but `1.0/tpl/t` leads into
  0.9, which no row allows. It exits with 1.
- **A link that passes through an old release to somewhere outside doesn't count as stranded.** With
  `public/tpl -> 1.0/tpl -> /data/tpl-1.0` and the rest on 2.0, it exits with 0, though it lists a
  finish. Such a link still puts 1.0 in use, so with a layout, a new program of 2.0's that has no link
  isn't missing, and that exits with 0 too.
- **Other mixtures that exit with 0:**
  - `1.0 -> disk1/1.0` and `2.0 -> disk1/2.0` give "Release disk1 is live."
  - With `releases/blue -> /mnt/blue`, links into blue end in no release, and aren't refused as they
    would be for a folder. `--from blue` says that there's no such release.
  - `2.0/tpl` leads to a folder outside, and a file there leads into 1.0.
  - A link reaches 1.0 by way of /proc/self/root.
- **A half-unpacked release can pass for whole.** If its manifest is cut after a newline, the finish
  has `rm` for the links to the files that haven't come yet. With no manifest and only `bin/*` in the
  layout, a 2.0 that lacks `bin/b` and its link exits with 0.
- **One stale link can turn the finish into an upgrade.** With 2.0 live, one link into a deleted 0.9
  and 3.0-beta unpacked, every link is to "finish the switch to 3.0-beta". The mend is the retreat.
- **Skipping a place that a `*` line matches gets the layout refused** (the first open question in
  NOTES.md). The message doesn't say that `--skip` is the cause.

## 2027-01-08, at 1e06055

A second look at the same code, so the bugs above are still there and the numbers go on from them. I
tried releases that are kept elsewhere, a releases' folder behind a link, links inside releases, version
names, damaged manifests, layouts and tables, odd options, signals, and large inputs of other shapes.

These found nothing:
- 6,000 random installations with relocated releases, chains of shared links, manifests and layouts.
  I gave over 5,200 plans to bash, stopped each partway, surveyed again, and then finished it.
- 4,100 surveys while the public folder and whole releases were being replaced by renaming.
- 40 odd names, each as a file, a release and the working folder.
- 100 releases with manifests of 20,000 lines, which took 2 s and 870 MB.

### Bugs, worst first

Each starts in an empty folder.

**6. A numbered link to a folder is silently taken for no release, so a mixture exits with 0.** Here
1.0 was installed in place, before there was a folder for releases.
```sh
mkdir -p acme/{.,releases/2.0}/{bin,tpl} public
touch acme/{.,releases/2.0}/{bin/a,tpl/t}
ln -s .. acme/releases/1.0
ln -s ../acme/releases/{1.0/tpl/t,2.0/bin/a} public
which-release --releases acme/releases public
```
- Right: exit 2, which README.md gives if "one release is inside another", or else exit 3 with `tpl`
  stranded on 1.0. By NOTES.md, a link among the releases is one "if its name has a digit and it leads
  to a folder elsewhere", and rule 2 forbids an all-clear.
- Seen: "Release 2.0 is live.", exit 0, and no warning. `--from 1.0` says that there's no such release.
  A test expects `3 -> /` to be no release, but no public link goes through that one.
- Likewise where nothing is nested: with `releases/2.0 -> green`, `releases/green -> ../mnt/green`, and
  one public link each through `releases/1.0` and `releases/2.0`, it's "Release 1.0 is live." and exit 0.

**7. A missing `current` gets no plan, if `--releases` names a link.**
```sh
mkdir -p disk/releases/{1.0,2.0}/bin acme public
touch disk/releases/{1.0,2.0}/bin/{a,b}
ln -s ../disk/releases acme/releases
ln -s ../acme/current/bin/{a,b} public    # the switch stopped after it removed acme/current
which-release --releases acme/releases --from 1.0 --to 2.0 public
```
- Right: a finish and a retreat that each make `acme/current`, as when `acme/releases` is a folder.
  NOTES.md says that a missing `current` beside the releases' folder is made again, and for `previous`,
  beside a link to that folder counts too.
- Seen: each link "dangles … (no plan covers it)", and there's neither a finish nor a retreat. If
  another link goes straight to 1.0, it says "No link has to change to retreat to 1.0."
- Likewise, a layout's new links go straight to the release though `acme/current` leads there, so the
  next flip strands them.

**8. A survey takes 91 s and 5 GB, if each linked folder has a link to a folder that they share.**
```sh
mkdir -p releases/{1.0,2.0}/{modules/m{1..200},plugins/p{1..300}} public
for d in releases/*/modules/*; do touch $d/f{1..100}; done
for d in releases/*/plugins/*; do ln -s ../../modules $d; done
ln -s ../releases/1.0/plugins/p{1..150} ../releases/2.0/plugins/p{151..300} public
which-release --releases releases public
```
- Right: the same report in seconds. There are 300 public links, and 20,000 files in each release. With
  manifests from `find .`, it takes 0.2 s and 39 MB.
- Seen: 91 s and 5 GB. With every link on 2.0, it still takes 54 s and 5 GB to exit with 0.

**9. A whole release is refused, if the link to a dropped file goes through a release's own link.**
```sh
mkdir -p releases/{1.0,2.0}/lib public
touch releases/{1.0,2.0}/lib/a.so releases/1.0/lib/old.so
for r in releases/*; do (cd $r; ln -s lib lib64; find . > FILES); done
ln -s ../releases/{2.0/lib64/a.so,1.0/lib64/old.so} public
which-release --releases releases --manifest FILES public
```
- Right: a finish that's `rm -- …/public/old.so`, as it is when that link is spelled with `lib`. 2.0
  neither lists nor has the file, and 1.0 lists it, which is what NOTES.md asks of a dropped file.
- Seen: "Can't finish the switch to 2.0, which has missing files", naming `lib64/old.so`.

**10. A release candidate counts as newer than its release, if the names end in a platform.**
```sh
mkdir -p releases/{2.0-rc1,2.0}-linux/bin public
touch releases/{2.0-rc1,2.0}-linux/bin/{a,b}
ln -s ../releases/{2.0-rc1-linux/bin/a,2.0-linux/bin/b} public
which-release --releases releases public
```
- Right: finish on 2.0-linux. NOTES.md puts 2.0-rc1 before 2.0. Unlike bug 3, the names begin alike.
- Seen: "To finish the switch to 2.0-rc1-linux" and "To retreat to 2.0-linux". With `-x86_64` in place
  of `-linux`, the order is right.

**11. Zero bytes in a manifest, as a crash can leave, stop the survey and lose the retreat.**
```sh
mkdir -p releases/{1.0,2.0}/bin public
touch releases/{1.0,2.0}/bin/{a,b}
printf 'bin/a\nbin/b\n' > releases/1.0/FILES
printf 'bin/a\n\0\0\0\0/b\n' > releases/2.0/FILES
ln -s ../releases/{1.0/bin/a,2.0/bin/b} public
which-release --releases releases --manifest FILES public
```
- Right: exit 3, with 2.0 refused and a retreat to 1.0, as for a manifest that's cut short or lists a
  file that isn't there.
- Seen: exit 2, no report, and a message that names no file: "(an invalid path, such as one with a name
  that's empty, . or .., or contains a slash)". A zero byte in the layout gets that message too, with
  no "line N of the layout".

### For the owner to decide

I saw each of these. They follow README.md or NOTES.md, or neither settles them, but they could hurt.

- **While `current` is missing, a half-unpacked release is offered.** With `public/tpl -> ../current/tpl`,
  no manifests and an empty `2.0/tpl`, the finish is to 2.0, even with `--from 1.0`. With `current` on
  1.0, it's refused for lacking 1.0's templates. Should it be compared with the retreat's release too?
- **A finish can remove a link of your own that would have worked.** With `public/mine -> b`, manifests,
  and a layout by which `public/b` moves from `bin/b` to `sbin/b`, it repoints `b` and has `rm` for `mine`.
- **A layout or a table that's cut short passes for whole.** An empty layout, as from a `<(…)` that
  failed, exits with 0 though links are missing. So does one pipe that's given as both the table and the
  layout. A last row `2.0 1.10` that's cut to `2.0 1.1`, with no newline, allows 1.1 and exits with 1.
- **A second `--layout` or `--releases` silently replaces the first.** The first layout's missing links
  then exit with 0. Should it be refused?
- **If the old release was deleted, one link to a dropped file leaves no plan at all.** No manifest is
  left to list the file, so 2.0 "has missing files", and the other broken links get no commands.
- **More names for which the finish is a downgrade.** The first of each pair counts as newer: 1.1.1 and
  1.1.1w, 2.0 and 2.0-hotfix1, 2.0-5 and 2.0.1-1, 2.0-beta1 and 2.0-RC1, 2.0.0-rc1 and 2.0.
- **A linked folder can lead into an unnamed release.** With `--to green`, and `green/tpl/t` leading into
  `blue`, it exits with 0. A public link that ended there would get the survey refused.
- **A numbered alias can leave its series.** With `v1 -> stable -> 1.0`, a finish that flips `stable`
  takes `v1` to 2.0. The links that a bookmark goes through are spared, but not an alias's.
- **"No plan covers it" can be untrue.** It's said of `public/acme -> ../releases/0.9`, a deleted release,
  though both plans repoint that link if another goes through it. If none does and the layout has
  `. public/acme`, its place is "taken", and both plans are refused.
