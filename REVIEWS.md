# Reviews

## 2027-01-08, at 1ea0e3a

I tried the built program on a real disk: skips with layouts, manifests and bookmarks, private folders,
names that aren't UTF-8, a BOM and CRLF, pipes, public folders among the releases, nested releases, and
`current` flipping during 100 surveys. On 4,500 random installations I gave all 6,618 plans to bash
and surveyed again, which found nothing. The slowest large case, 20 releases of 10,000 files all in
use, took 11 s.

### Bugs, worst first

Each starts in an empty folder.

**1. A release with a missing file is offered, if its linked folder leads through `current`.**
```sh
mkdir -p releases/{1.0,2.0}/{bin,lib} public
touch releases/{1.0,2.0}/{bin/a,lib/a.so}
for r in 1.0 2.0; do ln -s ../../current/lib releases/$r/lib64; done
ln -s b.so.2 releases/2.0/lib/b.so    # b.so.2 was never unpacked
ln -s releases/1.0 current
ln -s ../current/lib64 ../releases/2.0/bin/a public
which-release --releases releases public
```
- Right: "Can't finish the switch to 2.0, which has missing files", naming `lib64/b.so` (rule 3 of
  NOTES.md). That's what it says if `lib64` links straight to `lib`.
- Seen: "To finish the switch to 2.0, change 1 link". After that change, it says "Release 2.0 is live,
  but it has missing files", and refuses the retreat to 1.0 too.
- Likewise if the file leads into 1.0. If `current` is missing, 2.0 is offered even with an empty
  `lib`, and the survey after that finish exits with 0.

**2. An operand that is the releases' folder is silently ignored, so a mixture exits with 0.**
```sh
mkdir -p acme/{1.0,2.0}/{bin,tpl} acme/pub bin
touch acme/{1.0,2.0}/{bin/a,tpl/t}
ln -s ../1.0/tpl/t acme/pub
ln -s ../acme/2.0/bin/a bin
which-release --releases acme acme bin
```
- Right: exit 3 with `tpl` stranded on 1.0, as with the operands `acme/pub bin`, or else a refusal.
  README.md says that an operand is searched, `acme/pub` is no release, and rule 2 forbids an all-clear.
- Seen: "Release 2.0 is live.", exit 0, and no warning.
- Likewise for a link directly in that folder, such as a `current` left on 1.0, and with the operand
  `.`. A test expects a search from above to pass over `current` there, so that part may be meant.

**3. Finish and retreat are swapped if the releases' names begin differently.**
```sh
mkdir -p releases/{1.9,v2.0}/bin public
touch releases/{1.9,v2.0}/bin/{a,b}
ln -s ../releases/1.9/bin/a ../releases/v2.0/bin/b public
which-release --releases releases public
```
- Right: finish on v2.0 and retreat to 1.9. NOTES.md orders releases "by the numbers in their names".
- Seen: "stranded on v2.0", "To finish the switch to 1.9" and "To retreat to v2.0", so the finish is a
  downgrade. Likewise for `acme-1.9` and `Acme-2.0`.

**4. A whole release is said to have a missing file, if many of its folders link to each other.**
```sh
mkdir -p releases/1.0/doc/ch{10..54} public
for i in {11..54}; do ln -s ../ch$((i - 1)) releases/1.0/doc/ch$i/prev; done
ln -s ../releases/1.0/doc public
which-release --releases releases public
```
- Right: "Release 1.0 is live." and exit 0. No link dangles or loops, and each takes one hop.
- Seen: exit 3, "Release 1.0 is live, but it has missing files", naming `doc/ch54/prev/prev/…` with 41
  `prev`s. The release is refused as a destination too.

**5. A skipped private folder stops the survey, if it's in a public folder among the releases.**
Run this as a user to whom a folder's mode applies.
```sh
mkdir -p releases/{1.0,shared/k} public
touch releases/{1.0/a,shared/k/x}
ln -s ../releases/1.0/a ../releases/shared/k/x public
chmod 0 releases/shared/k
which-release --releases releases --skip releases/shared/k public releases/shared
```
- Right: a report with `public/x` broken, and exit 3, as when `shared` is beside `releases`. By
  NOTES.md, such a link is broken, and what can't be read doesn't stop the survey if it's skipped.
- Seen: "access is denied", exit 2, and no report.

### For the owner to decide

I saw each of these. They follow README.md or NOTES.md, or neither settles them, but they could hurt.

- **A plan can move or break a skipped link.** With `a-1.0 -> a` skipped, the finish leaves it on 2.0,
  and if it removes `a`, the skipped link dangles. `previous -> current` moves too. The report warns of
  none of these. Should it warn, or refuse the plan?
- **`--manifest` can hide a mixture.** If `2.0/tpl/u` leads into 1.0 and `public/tpl` links to
  `2.0/tpl`, it exits with 3. With a manifest from `find . -type f`, which leaves links out, it exits
  with 0. Should a linked folder be looked into even with a manifest?
- **An allowed mixture isn't looked into.** The table allows `tpl` on 1.0, but `1.0/tpl/t` leads into
  0.9, which no row allows. It exits with 1.
- **A link that passes through an old release to somewhere outside doesn't count as stranded.** With
  `public/tpl -> 1.0/tpl -> /data/tpl-1.0` and the rest on 2.0, it exits with 0, though it lists a
  finish. Such a link still puts 1.0 in use, so with a layout, a new program of 2.0's that has no link
  isn't missing, and that exits with 0 too.
- **Other mixtures that exit with 0:**
  - `1.0 -> disk1/1.0` and `2.0 -> disk1/2.0` give "Release disk1 is live."
  - With `releases/blue -> /mnt/blue`, links into blue end in no release, and aren't refused as they
    would be for a folder. `--from blue` says that there's no such release.
  - `2.0/tpl` leads to a folder outside, and a file there leads into 1.0.
  - A link reaches 1.0 by way of /proc/self/root.
- **A half-unpacked release can pass for whole.** If its manifest is cut after a newline, the finish
  has `rm` for the links to the files that haven't come yet. With no manifest and only `bin/*` in the
  layout, a 2.0 that lacks `bin/b` and its link exits with 0.
- **One stale link can turn the finish into an upgrade.** With 2.0 live, one link into a deleted 0.9
  and 3.0-beta unpacked, every link is to "finish the switch to 3.0-beta". The mend is the retreat.
- **Skipping a place that a `*` line matches gets the layout refused** (the first open question in
  NOTES.md). The message doesn't say that `--skip` is the cause.
