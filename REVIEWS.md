# Reviews

## 2027-01-08, of 20a1a48

Two bugs, both from unusual lines in a maintainers file. None in `--prefer`.

### What was tried
- 5,000 random projects with `--prefer`, `--skip` and `--mail`, against a search of every valid list,
  and 5,000 sets of wildcards and exclusions over odd names, against a separate matcher. All agreed.
- 250 runs of random keys on a terminal, each of which printed what `--print` does for the same marks
  and skips. By hand: every tab, `x` on a preferred person, undo, and windows down to 1 by 1.
- 99,000 marked files in 3,000 sections, with up to 1,800 people preferred: at most 0.5 s to print,
  and about 0.2 s for a key. Preferring everyone on a list gave the same people again.
- Latin-1, CR LF, byte-order marks, git's quoting, odd names and addresses, swapped arguments, a full
  disk, and the program's own output as `--changed`.

Each case below is run as `tmp/main paths MAINTAINERS --changed paths --print`.

### Bug 1: a title such as `C: Compiler` sends its files to the section above, with no warning
`paths` has `cc/a.c`, and MAINTAINERS is:

    NET
    M: ann@x
    F: net/

    C: Compiler
    M: bo@x
    F: cc/

- **Right:** Bo is listed, or there's a warning about line 5. README.md says that a line that could
  be either a title or a tag gets a warning, and this isn't among the limits that it lists.
  `C: Compiler and tools`, `C: COMPILER` and `R: Bindings` do get one.
- **Seen:** the list is `ann@x` alone, with `maintains NET (F: cc/)`. Standard error is empty, and the
  exit is 0. `X: Server` does the same.

### Bug 2: one address can count as two people, so the list has someone to spare
`paths` has `a/1` and `b/1`, and MAINTAINERS is:

    A
    M: Bo <bo@x>
    M: ann@x (ann@x)
    F: a/

    B
    M: Ann <ann@x>
    F: b/

- **Right:** Ann alone. NOTES.md says that one address is one person, so she reviews both files, and
  SPEC.md says that nobody on the list could be removed.
- **Seen:** Bo and Ann are both listed, and `a/1` has a star although Ann reviews it. Standard error
  is empty. With `--mail`, both are in To. Without Bo's line, ann@x is on the list twice.
- `Ann <ann@x<mailto:ann@x>>`, as some mail programs paste it, also counts as a second person, with
  no warning. So does `ann@x, ann@old.x`, whose warning only says that it's read as one person.

### For the owner to decide
Each was tried, and is either a gap that the documents name or something that they don't settle.

1. **A preferred person who would be spare isn't written to,** which is the open question in
   NOTES.md. If Chen and Dana review `a`, and Chen alone `b`, `--prefer dana@x --mail` prints only
   `To: chen@x`. Standard error names her. Should she at least be in Cc?
2. **Someone with no address is picked ahead of a colleague who has one.** With `M: Ann` and
   `R: Bo <b@x>`, `--mail` prints nothing, though Bo could be written to. There are warnings.
3. **Two people on one line.** With `M: Ann <ann@x>, Bo <bo@x>`, skipping Ann leaves the file unowned.
   With `M: ann@x, bo@x`, `--prefer bo@x --mail` prints `To: ann@x`, and doesn't say that Bo is left
   out. Both lines get the warning about several addresses.
4. **These give the wrong person, or nobody, with no warning:**
   - `# Bus` as a title gives its files to the section above.
   - A first section whose tags are indented is dropped.
   - `F: drivers/*/acme` claims nothing in the folder drivers/net/acme, though `F: net` claims all
     that's in net.
   - A mistyped folder in `--changed`, such as `net/wireles`, is a new file, and goes to net's owner.
   - `net/wireless`, given along with all of its files, is a file too, and adds net's owner.
   - The changed path `a/../b/x` goes to the owner of `a/`.
5. **A file that only `N:` claims goes to a wider section.** The warning doesn't say which files.
6. **The search for several preferences can run out with just three people.** One who couldn't be
   listed, and was in 1,500 marked sections, cost another their place. Both were named on standard
   error. With 500 sections, it didn't happen.
7. **Thousands of patterns with an early wildcard are slow.** With 3,000 such as `drivers/*/dev7/` or
   `**/dev7/`, 99,000 files take 45 s to load, against 0.3 s with plain folders.

The known gap in ranking is as README.md describes it, and takes patterns that nobody would write.

## 2027-01-08, a second review, of 3f5d33f

Three bugs, none of which leaves a file without a reviewer. The code hasn't changed since the review
above, so its two bugs still stand.

### What was tried
- What the screen shows: 750 runs of random keys typed ahead, on random projects, against a separate
  model of the rows, counts, selection, search, undo and skips. Each last screen and printed list agreed.
- The terminal: signals, a hangup, Ctrl-Z, pastes, a resize, escapes in names, and redirected streams.
- Ties between people, and 6,000 projects in which the preferred person was on the list anyway.
- Repeated options, odd lines inside a section, and README.md's git command on a checkout with a
  moved file, and with a file and a folder that replaced each other.
- A million files (1.2 s), 99,000 sections (0.9 s), 3,000 skips or exclusions, and very large sections.

### Bug 1: the screen won't open if standard input is redirected, unless a list is given as `-`
On a terminal, in example/, each of these fails:

    cat paths.txt | ../tmp/main /dev/stdin MAINTAINERS
    echo changed.txt | xargs ../tmp/main paths.txt MAINTAINERS --changed
    ../tmp/main paths.txt MAINTAINERS < /dev/null

So do a run inside `… | while read f`, and a piped maintainers file, for which `-` is refused.

- **Right:** the screen opens. The terminal is there and can be used, since
  `cat paths.txt | ../tmp/main - MAINTAINERS` opens on it. The first line also works with `--print`.
- **Seen:** `can't use the terminal: the path or the operation is invalid`, and exit 1. Nothing says
  that standard input is the cause.

### Bug 2: a tie can go to a reviewer ahead of the earlier section's maintainer
`paths` has `doc/a` and `net/a`. Run `tmp/main paths MAINTAINERS --changed paths --print` with:

    NET
    M: ann@x
    R: bo@x
    F: net/

    DOCS
    R: bo@x
    R: ann@x
    F: doc/

- **Right:** Ann alone. Each covers both files, and NOTES.md says that then "the earlier section's is
  picked, and within a section, a maintainer before a reviewer".
- **Seen:** Bo alone, who maintains nothing. With `--mail`, he's in To and Ann is in Cc. Renaming the
  folder `doc` to `web` gives Ann.

### Bug 3: an underline of anything but `-` or `=` becomes the section's title
`paths` has `net/a`. Run it as in bug 2, with:

    NET
    ~~~
    M: ann@x
    F: net/

- **Right:** the reason is `maintains NET (F: net/)`. NOTES.md says that underlines don't end a section.
- **Seen:** `maintains ~~~ (F: net/)`, with no warning, and `--ignore NET` exits with 2, saying that
  there's no such section. `^^^`, `***` and `___` give the same kind of reason.

### For the owner to decide
1. **A second `--changed` silently replaces the first.** On the example, with net/socket.c in the
   first and net/wireless/scan.c in the second, the list is Bo alone, and nothing mentions
   net/socket.c. Many commands let the last one win, but `--skip`, `--prefer` and `--ignore` add up.
   Should it add up too, or be refused?
2. **These lines send a section's files to a wider one, with no warning.** Each was put between a
   section's `M:` and its `F:`, and counts as prose, which ends it: `IRC: #net`, `w: https://x`,
   `F : doc/`, and a line that looks blank but holds a no-break space. After prose such as
   `Except generated:`, an `X:` excludes nothing.
3. **These patterns claim nothing, with no warning:** `F: a/,b/`, `F: a/*.{c,h}`, `F: a/\[id\]/`, and
   one with a no-break space after its colon, as when it's pasted from a web page.
4. **These people and lists are left out with no warning:** the second address in `L: a@l, b@l`, which
   NOTES.md and README.md allow for, and a second person on an indented line below an `M:`.
5. **A section with hundreds of people is slow.** For 99,000 marked files in one section, `--mail` with
   its one `R:` preferred takes 2 s with 30 maintainers, 13 s with 100, and 89 s and 3.7 GB with 300.
   I doubt that a real project has such a section.
