# Notes

## Open questions
- Is a word such as `Ann@Work` in a person's name one of the line's other addresses, which aren't
  shown? Nothing tells it from `bo@x`, so for now it is: `Ann@Work <ann@x>` is shown as `ann@x`, with
  the warning for two addresses.

## Rules that must always hold
1. The most specific claim on a file ranks first. A pattern that matches only some of what another
   could outranks it, whatever else is in the tree. README.md gives the one known gap.
2. An exclusion takes a file away from its own section, and from no other.
3. Every file that I mark has a reviewer on the list, or is reported as unowned. So does every file
   in every list that I give, or else the run is refused.
4. Nobody on the list could be removed without leaving one of my files uncovered.
5. The reason beside a name is true: that person's section claims that file by that pattern.
6. A file is called unowned only if no section that names someone who isn't skipped claims it.
7. Each person on the list is shown all of my files that they review, and a file has a star exactly
   if nobody else on the list reviews it.
8. Giving a folder in `--changed` prints the same list as giving each of its files, in whatever
   order the lines come.
9. A list of paths that's refused prints no recipients.
10. A warning never changes who is on the list.
11. A skipped address is never on the list or in a header, and the list keeps all of its rules among
    everyone else.
12. Read as mail, the headers give just the intended addresses, each once. Every marked file has a
    reviewer in To, or is named on standard error.
13. Every marked file that has a merger has one in To or Cc, and no person could be dropped from Cc
    without losing that.
14. Preferring someone never changes who a file's reviewers are, or which files are unowned.
15. Everyone I prefer is on the list, or is named on standard error.
16. One address is one person, however it's written.
17. If several people could each review all my files, and nobody is preferred, the maintainers file's
    order alone decides between them.

## Other rules
- Only the most specific claim that names anyone who isn't skipped, with its ties, covers a file.
  The known gap in ranking stays.
- The maintainers file has the Linux kernel's format. `N:` and `K:` aren't applied, with a warning.
- A maintainer (`M:`) and a reviewer (`R:`) cover a file equally. Files are given someone in turn,
  starting with those that have the fewest reviewers, and then by their sections, not their paths.
  So a tie is between the reviewers of the file whose turn it is. Mergers are picked the same way.
- A marked file that has a preferred reviewer gets one on the list, wherever rule 4 allows. To make
  room, a colleague who would leave them spare is passed over, for the colleague's other files too.
  If rule 4 allows that for only some of the files, the earlier path comes first. The paths can also
  decide which colleague is passed over, if either would make room at the same cost.
- The search for a list that suits several preferences at once has a fixed amount of work. Once
  that's spent, a file gets a preferred reviewer only if the earlier files' picks leave room.
- A mailing list (`L:`) and a status (`S:`) own nothing and change no ranking.
- A person is shown by the first line that has the form `Name <address>`, or else by their first line.
  If that line has another address, the name keeps just its other words, so `bo@x, Ann <ann@x>` is
  shown as `Ann <ann@x>`. In any other form, just their own address is shown.
- An address is in angle brackets if it's anywhere between a `<` and the `>` that closes it, as in
  `<mailto:ann@x>`. Any word with an `@` after its first character is an address, even in a name.
- Someone with no address, such as `Ann <unknown>`, is known by all that's written, to `--skip` too.
- An `F:` or `X:` line names one pattern, spaces and all. Its brackets are a set.
- A submodule is a file, so `F: vendor/lib` claims it and `F: vendor/lib/` doesn't.
- A tag that's empty or `-` is skipped, as is an unknown tag.
- Blank lines, `#` comments and underlines of `-` or `=` don't end a section. Any other unindented
  prose does. `# Bus` is a comment, and a wholly indented first section is an introduction, which is
  skipped.
- A line such as `X:Y BUS`, with no space after its colon, is a title if it has no `@` and shows two
  of three signs: it follows a blank line, it's in capitals, it has several words. Otherwise it's a
  tag. With any one sign, there's a warning that says how it was read.
- There's also a warning for what may be a title but is read as more of the section above: after a
  blank line, `X: Y BUS`, `#9 BUS` or indented prose. Indented tags right below a title are skipped,
  with a warning unless they're an introduction's, which ends before the first section's title.
- The slips that README.md lists are judged against the tree with the files that `--changed` adds.
  They're warned of last, in the order of their lines, and not at all if an input is refused.
- A line such as `f: doc/` is warned of even if no tag follows it, and then counts as part of the
  section above. If a tag follows, it starts its own, so ignoring the one above keeps the warning.
- Paths and patterns are case-sensitive. `./` and doubled slashes are dropped, git's quoting is
  undone, and a listed path that has others below it is a folder.
- A line break in a path is shown as `?` on the screen, as `�` in the printed list, and as an escape
  such as `\x0a` on standard error.
- A changed path is a folder if the tree has files below it, counting those that `--changed` adds.
  It marks them all, and isn't itself a file, unless it has no final slash and they're all given by
  their own paths too. Any other path with no final slash is a file, and is added if it's new.
- A changed path with a final slash and nothing below it is the file of that name, and is refused if
  there's none. So `./` is refused if the tree is empty. If a file and a folder have the same path,
  a final slash marks just the folder's files.
- Marking a folder in the Unowned tab, or inside a subsystem, marks only the files that it has there.
- The Marked tab has every marked file. One that's unmarked there keeps its row until the tab is
  left or its search changes.
- The list doesn't depend on the order of marking, and starts with whoever has the most files. With
  no marks, nothing is printed. Marks and skips aren't saved.
- A skip is of an address, so skipping a person also skips a mailing list that has their address,
  and `x` brings back both. `x` does nothing unless a person's row is selected.
- The warning for an unknown `--skip` follows those of the slips, and isn't given if an input is
  refused. An ignored section's addresses are known. A second address on an `L:` line isn't.
- `--prefer` applies to the person whom `--skip` would skip. Its warning for an unknown address
  follows those of `--skip`, on the same terms. Each gives the value as it was first written.
- A preferred person who isn't on the list is named last on standard error, as the list would show
  them, even if they're in Cc.
- A claim that names a skipped person is an unowned file's cause even if a more specific one names
  nobody.
- Two mergers are equals if they would serve as many of the files that still need one. The earlier
  section and line are taken from the claims on those files.
- A merger whose address is in Cc anyway, as a mailing list's, is picked before any other.
- Only the form `Name <address>` gives a name for a header, so `ann@x (Ann)` is printed as `ann@x`.
  A control character in a name is printed as `�`.
- What mail couldn't read as one address, such as `ann@`, `a@b@x`, `[ann@x]` or a link, counts as no
  address in the headers.
- Standard error goes by To as it's printed, after any move from Cc. It names the files even if both
  headers are empty.
- It exits with 2 for input that can't be read, a tag before any title, a malformed pattern, a
  maintainers file with no sections, an `--ignore` that names no section, or a list of paths that's
  refused. It exits with 1 if it can't use the terminal or print, and with 130 after Ctrl-C.
- The screen can't open if standard input is a folder or a block device, and the exit is then 1.
