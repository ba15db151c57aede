# Notes

## Open questions
There are none.

## Rules that must always hold
1. The most specific claim on a file ranks first. A pattern that matches only some of what another
   could outranks it, whatever else is in the tree. README.md gives the one known gap.
2. An exclusion takes a file away from its own section, and from no other.
3. Every file that I mark has a reviewer on the list, or is reported as unowned. So does every file
   in every list that I give, or else the run is refused.
4. Nobody on the list could be removed without leaving one of my files uncovered.
5. The reason beside a name is true: that person's section claims that file by that pattern.
6. A file is called unowned only if no section that names someone who isn't skipped claims it.
7. Each person on the list is shown all of my files that they review, and a file has a star exactly
   if nobody else on the list reviews it.
8. Giving a folder in `--changed` prints the same list as giving each of its files, in whatever
   order the lines come.
9. A list of paths that's refused prints no recipients.
10. A warning never changes who is on the list.
11. A skipped address is never on the list or in a header, and the list keeps all of its rules among
    everyone else.
12. Read as mail, the headers give just the intended addresses, each once. Every marked file has a
    reviewer in To, or is named on standard error.
13. Every marked file that has a merger has one in To or Cc, and no person could be dropped from Cc
    without losing that.
14. Preferring someone never changes who a file's reviewers are, or which files are unowned.
15. Everyone I prefer is on the list, or is named on standard error.
16. One address is one person, however it's written.
17. If several people could each review all my files, and nobody is preferred, the maintainers file's
    order alone decides between them.

## Other rules
These are the rules that neither SPEC.md nor README.md gives.

### Reading the maintainers file
- Blank lines, `#` comments and underlines don't end a section. A tag that's empty, `-` or unknown is
  skipped, and so are indented tags right below a title.
- A line such as `X:Y BUS`, with no space after its colon, is a title if it has no `@` and shows two
  of three signs: it follows a blank line, it's in capitals, it has several words. Otherwise it's a
  tag.
- A mailing list (`L:`) and a status (`S:`) own nothing and change no ranking.

### People and addresses
- Any word with an `@` after its first character is an address, even one in a name, such as
  `Ann@Work`. It's in angle brackets if it's anywhere between a `<` and the `>` that closes it, as in
  `<mailto:ann@x>`. Someone with no address, such as `Ann <unknown>`, is known by all that's written,
  to `--skip` and `--prefer` too.
- A person is shown by the first line that has the form `Name <address>`, or else by their first line.
  If that line has another address, the name keeps just its other words, so `bo@x, Ann <ann@x>` is
  shown as `Ann <ann@x>`, and a line in any other form is shown as just their own address.
- Only the form `Name <address>` gives a name for a header, so `ann@x (Ann)` is `ann@x` there. What
  mail couldn't read as one address, such as `ann@`, `a@b@x`, `[ann@x]` or a link, counts as no address
  in the headers.
- A skip is of an address, so skipping a person also skips a mailing list that has their address,
  and `x` brings back both.

### Paths
- Paths and patterns are case-sensitive. `./` and doubled slashes are dropped, git's quoting is
  undone, and a listed path that has others below it is a folder.
- A changed path with a final slash marks just the files below it, even if a file has the same path.
  With nothing below it, it marks that file. So `./` is refused if the tree is empty.
- A line break in a path is shown as `?` on the screen. It, or a control character in a name, is `�`
  in what's printed, and an escape such as `\x0a` on standard error.

### Picking
- A maintainer (`M:`) and a reviewer (`R:`) cover a file equally. Files are given someone in turn,
  starting with those that have the fewest reviewers, and then by their sections, not their paths.
  So a tie is between the reviewers of the file whose turn it is.
- Mergers are picked in the same way, for the files that still need one. But a merger whose address
  is in Cc anyway, as a mailing list's, is picked before any other.
- A marked file that has a preferred reviewer gets one on the list, wherever rule 4 allows. To make
  room, a colleague who would leave them spare is passed over, for the colleague's other files too.
  If rule 4 allows that for only some of the files, the earlier path comes first. The paths can also
  decide which colleague is passed over, if either would make room at the same cost. Once the
  search's fixed amount of work is spent, a file gets a preferred reviewer only if the earlier files'
  picks leave room.
- The list doesn't depend on the order of marking, and starts with whoever has the most files. With
  no marks, nothing is printed.
- A claim that names a skipped person is an unowned file's cause even if a more specific one names
  nobody.

### The screen
- Marking a folder in the Unowned tab, or inside a subsystem, marks only the files that it has there.
- The Marked tab has every marked file. One that's unmarked there keeps its row until the tab is
  left or its search changes.
- Marks and skips aren't saved.

### Warnings and exit codes
- Warnings come in this order, and a refused input stops those that are still to come:
  1. Lines that could be a title or a tag, as soon as the maintainers file is read, even in an ignored
     section.
  2. The count of `N:` and `K:` lines, once each `--ignore` has found its section.
  3. Once every input is accepted, README.md's slips, in the order of their lines. They're judged
     against the tree with the files that `--changed` adds.
  4. Unknown values of `--skip`, and then of `--prefer`, each as it was first written. An ignored
     section's addresses are known, and a second address on an `L:` line isn't.
  5. After the output, the files with no reviewer in To as it's printed, after any move from Cc, even
     if both headers are empty.
  6. The preferred people who aren't on the list, as the list would show them, even if they're in Cc.
- A line could be a title or a tag if it's like `X:Y BUS` and shows any of the three signs, if it's
  `X: Y BUS`, `#9 BUS` or indented prose after a blank line, or if it's an indented tag right below a
  title. An introduction's indented tags, which come before the first section's title, don't count.
- A line such as `f: doc/` is warned of even if no tag follows it, and then counts as part of the
  section above. If a tag follows, it starts its own, so ignoring the one above keeps the warning.
- It exits with 2 for input that can't be read, a tag before any title, a malformed pattern, a
  maintainers file with no sections, an `--ignore` that names no section, or a list of paths that's
  refused. It exits with 1 if it can't print or use the terminal, as when standard input is a folder
  or a block device, and with 130 after Ctrl-C.
