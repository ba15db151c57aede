# Reviews

## 2027-01-08, of 20a1a48

Two bugs, both from unusual lines in a maintainers file. None in `--prefer`.

### What was tried
- 5,000 random projects with `--prefer`, `--skip` and `--mail`, against a search of every valid list,
  and 5,000 sets of wildcards and exclusions over odd names, against a separate matcher. All agreed.
- 250 runs of random keys on a terminal, each of which printed what `--print` does for the same marks
  and skips. By hand: every tab, `x` on a preferred person, undo, and windows down to 1 by 1.
- 99,000 marked files in 3,000 sections, with up to 1,800 people preferred: at most 0.5 s to print,
  and about 0.2 s for a key. Preferring everyone on a list gave the same people again.
- Latin-1, CR LF, byte-order marks, git's quoting, odd names and addresses, swapped arguments, a full
  disk, and the program's own output as `--changed`.

Each case below is run as `tmp/main paths MAINTAINERS --changed paths --print`.

### Bug 1: a title such as `C: Compiler` sends its files to the section above, with no warning
`paths` has `cc/a.c`, and MAINTAINERS is:

    NET
    M: ann@x
    F: net/

    C: Compiler
    M: bo@x
    F: cc/

- **Right:** Bo is listed, or there's a warning about line 5. README.md says that a line that could
  be either a title or a tag gets a warning, and this isn't among the limits that it lists.
  `C: Compiler and tools`, `C: COMPILER` and `R: Bindings` do get one.
- **Seen:** the list is `ann@x` alone, with `maintains NET (F: cc/)`. Standard error is empty, and the
  exit is 0. `X: Server` does the same.

### Bug 2: one address can count as two people, so the list has someone to spare
`paths` has `a/1` and `b/1`, and MAINTAINERS is:

    A
    M: Bo <bo@x>
    M: ann@x (ann@x)
    F: a/

    B
    M: Ann <ann@x>
    F: b/

- **Right:** Ann alone. NOTES.md says that one address is one person, so she reviews both files, and
  SPEC.md says that nobody on the list could be removed.
- **Seen:** Bo and Ann are both listed, and `a/1` has a star although Ann reviews it. Standard error
  is empty. With `--mail`, both are in To. Without Bo's line, ann@x is on the list twice.
- `Ann <ann@x<mailto:ann@x>>`, as some mail programs paste it, also counts as a second person, with
  no warning. So does `ann@x, ann@old.x`, whose warning only says that it's read as one person.

### For the owner to decide
Each was tried, and is either a gap that the documents name or something that they don't settle.

1. **A preferred person who would be spare isn't written to,** which is the open question in
   NOTES.md. If Chen and Dana review `a`, and Chen alone `b`, `--prefer dana@x --mail` prints only
   `To: chen@x`. Standard error names her. Should she at least be in Cc?
2. **Someone with no address is picked ahead of a colleague who has one.** With `M: Ann` and
   `R: Bo <b@x>`, `--mail` prints nothing, though Bo could be written to. There are warnings.
3. **Two people on one line.** With `M: Ann <ann@x>, Bo <bo@x>`, skipping Ann leaves the file unowned.
   With `M: ann@x, bo@x`, `--prefer bo@x --mail` prints `To: ann@x`, and doesn't say that Bo is left
   out. Both lines get the warning about several addresses.
4. **These give the wrong person, or nobody, with no warning:**
   - `# Bus` as a title gives its files to the section above.
   - A first section whose tags are indented is dropped.
   - `F: drivers/*/acme` claims nothing in the folder drivers/net/acme, though `F: net` claims all
     that's in net.
   - A mistyped folder in `--changed`, such as `net/wireles`, is a new file, and goes to net's owner.
   - `net/wireless`, given along with all of its files, is a file too, and adds net's owner.
   - The changed path `a/../b/x` goes to the owner of `a/`.
5. **A file that only `N:` claims goes to a wider section.** The warning doesn't say which files.
6. **The search for several preferences can run out with just three people.** One who couldn't be
   listed, and was in 1,500 marked sections, cost another their place. Both were named on standard
   error. With 500 sections, it didn't happen.
7. **Thousands of patterns with an early wildcard are slow.** With 3,000 such as `drivers/*/dev7/` or
   `**/dev7/`, 99,000 files take 45 s to load, against 0.3 s with plain folders.

The known gap in ranking is as README.md describes it, and takes patterns that nobody would write.
