# Notes

## Open questions
None.

## Rules that always hold
README.md's known limits give the cases in which the program falls short of these.

1. A link is counted under the release where its chain finally ends, as the kernel would follow it.
2. I never get exit 0 or 1 while a link is broken or missing, or while releases are mixed in a way that
   the table doesn't allow. Nor do I get exit 0 while the survey can see that the live release has
   missing files.
3. I'm never offered a release with missing files.
4. If I make the listed changes, every link of the installation reaches its own file in that release,
   unless the release has dropped it, and so does every link that it calls for. Other public links
   still lead where they did.
5. A report never mixes what was seen before a link flipped with what was seen after.
6. The survey changes nothing on my disk.
7. No plan changes or removes a link that I skipped, or my `previous`, unless I gave that `previous` as
   an operand.
8. A new link never replaces anything, and never lands inside a release.
9. No plan removes a link that works, unless the manifests show that its file was dropped.

## Other rules

### Releases
- A folder that `--from` or `--to` names is a release even if an operand names it or links to it.
  lost+found never is.
- A link among the releases is one if its name has a digit and it leads to a folder elsewhere, unless
  that's an older release's folder. The survey is refused if one such link's folder is inside
  another's, or inside a folder among the releases that has no digit in its name, as with
  `2.0 -> store/2.0`, even if `store` is an operand.
- A numbered link among the releases that dangles is no unmounted release if it's an alias, or a
  shortcut into another release. Links that lead straight to an unmounted release's disk are moved too.
  Its own link isn't changed even if it's an operand, and `--from` and `--to` can't name it.
- Releases with no digit are ordered by their runs of ASCII letters, with capitals first, and any word
  before the end of a name: Green, blue-green, blue.
- The table can't name a release or a component with a space or `#` in it, or a release with a comma.

### The search
- The search follows no link and skips the releases. An operand that links to a folder stands for it,
  unless its chain enters a release, or ends below the top of a folder among the releases that has no
  digit.
- A link that dangles in a folder with no digit is just broken, and doesn't get the survey refused.
- What can't be read in a release, in a public folder or on the way to a skipped place stops the
  survey, unless it's skipped. So does a place whose real path is longer than Linux allows, even if a
  chain reaches it by shorter steps.
- After any change to what it read, the survey waits 100 ms and examines everything again. A skipped
  link that flips, comes or goes is no such change, unless the survey went through it, or it's among
  the releases.

### A release's files
- To tell what a release has in a folder, its own links are followed as if `current` had flipped to it
  even if that's skipped or missing, and likewise any link on a public link's way that a plan may flip.
  To tell that a file was dropped, only `current` is taken to flip, and only on the way to the file's
  folder. A file that dangles outside the destination is missing, and not dropped.
- A link leads into a deleted release if the first release on its way has been deleted, even by way of
  `current`.
- The live release's files are only judged where the exit code would otherwise be 0, so not while a
  link is missing, and not in a mixture.
- Without a layout, a plan makes no links for a release's new files, and the report points out
  unlinked files in folders where at least half are linked. A file whose only link is skipped counts as
  unlinked.

### Plans
- A retreat is listed for each other release in use. If there's none, and the finish is blocked, a
  link is missing or a link has lost its release, it's to the release before the finish.
- If a link has lost its release and at most one is in use, the newest installed is the finish. With
  a layout, having no release in use counts as a link that has lost its release.
- A plan flips the most shared link that chooses the release. It never changes a link inside a release.
  Relative links stay relative.
- A link that a bookmark goes through isn't flipped, unless it's `current` or is itself public.
- If a file that the destination needs leads through `current`, the plan moves that too, unless it's
  skipped. A file that leads into another release through any other link, such as `stable`, counts as
  missing, unless the plan flips that link anyway.
- A missing `current`, in or beside the releases' folder, is made again, unless its place is skipped. A
  `current` inside a release never counts as beside that folder, even if `--releases` names a link there.
- Links into a deleted release are moved like any others. A link to just its name, with no final slash,
  is only moved if it is or uses `current`.
- If nothing says which file a broken link wanted, the report says that no plan covers it.
- If a new link could go through more than one `current`, it takes the one beside the releases' real
  folder, then the one in it, and then the one beside the link that names it. It may go through a
  skipped one, but `current` is never moved just so that new links can go through it. A dropped file's
  link that's repointed gets the same target as a new link would.

### The layout
- A line of the layout is malformed unless it has two words. So is one whose path is absolute or has
  `..`, or whose place has `*` or a name that's too long for Linux. A single link's place can't be
  `/` or end in `..`. A final slash means nothing in either word, and the path `.` is the whole release.
- `*` matches folders and dangling links too. If the folder before it would lead into another release
  even if this one were live, the matches come from the release's own copy of that folder, if it has one.
- Only a place that some release gets is refused, so a line with no matches never is. For a place
  below another, the line that's named is the lower place's.
- A dropped path doesn't hold its place against a later line.
- The search wouldn't reach a bookmark, or a place below a missing `current` or `previous`, or in an
  unmounted release. A link on the way that dangles, loops or leads to a file blocks the way, unless
  it's skipped or points to where the search wouldn't go, which gets the line refused.

### Skipped places
- A final slash means nothing in a skipped place, so `current/` is that link, and `current/.` is where
  it leads. A place that doesn't exist yet is skipped where it would be.
- A release's own folder or link counts as inside it, and can't be skipped. Skipping the folder that
  holds the releases only skips the other links there, such as `current`.
