# Notes

## Open questions
- **How is a missing file told from one that a release never shipped?** The disk doesn't say. So a
  release has to supply everything that the public links ask for.
- **Which way was the switch going?** It's taken to be an upgrade, unless the user says otherwise.
- **What does the vendor's table look like?** SPEC.md gives no format, so this program has its own.

## Rules that always hold
1. A link is counted under the release where its chain finally ends, as the kernel would follow it.
2. I'm never told that all is well while a link is broken, or while releases are mixed in a way that
   the table doesn't allow.
3. I'm never offered a release with missing files.
4. If I make the listed changes, every link of the installation reaches its own file in that
   release, and other public links still lead where they did.
5. A report never mixes what was seen before a link flipped with what was seen after.
6. The survey changes nothing on my disk.
