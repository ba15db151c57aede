# Who Reviews This File

A full-screen terminal program that browses a source tree by who maintains it. Mark the files that
you changed, and it prints a short list of people to write to, with the reason for each.

    stet build
    tmp/main example/paths.txt example/MAINTAINERS --changed example/changed.txt

Look around, and press `q` to print the list:

    Dana Ruiz <dana@example.org>
      reviews KESTREL ETHERNET (F: drivers/net/kestrel/)
      * drivers/net/kestrel/ring.c
      reviews WIRELESS (F: net/wireless/)
      * net/wireless/scan.c

    Ann Lindqvist <ann@example.org>
      maintains NETWORKING (F: net/)
      * net/ipv4/tcp.c
      * net/socket.c

    Unowned
      FLOPPY DRIVER (F: drivers/block/floppy.[ch]) names nobody
        drivers/block/floppy.c

    * Nobody else on this list reviews this file.

`--changed` is optional, and several add up, as if all their lines were in one list. Any one list of
paths can be `-` for standard input, and the output can be redirected. `--ignore TITLE` leaves out a
section's claims, which shows the gaps that a catch-all such as Linux's THE REST hides. In a
checkout, with the program on your PATH as `whoreviews`:

    git ls-files | whoreviews - MAINTAINERS --changed <(git diff --name-only --no-renames HEAD) > to.txt

Run that from the top of the checkout. Without `--no-renames`, git leaves out a moved file's old
path, and whoever looked after it there isn't listed.

The screen opens even if standard input is redirected, as under `xargs` or in a `while read` loop,
and leaves it unread unless it's one of the inputs. `--print` opens no screen and needs no terminal.
It prints what pressing `q` at once would.

## Skipping someone

`--skip ADDRESS` leaves out a person or a mailing list, such as yourself or someone who's away. It
can be repeated, and warns once of each address that no person or list has. In People, `x` skips the
selected person or brings them back.

The address can be in any case, and can have a name or brackets, as when it's copied from the list. A
value with two different addresses changes nothing, and is warned of as unknown.

Reviewers are then found as if that person's lines weren't there. A file goes to their colleagues,
or else to the most specific claim that names someone else, or is unowned. They stay in People and
in Details, shown as skipped.

## Preferring someone

`--prefer ADDRESS` picks a person ahead of a file's other reviewers, as for whoever reviewed the last
version of your change. They come ahead of a maintainer, and of someone who would cover more files, so
the list may get longer. It can be repeated, takes an address as `--skip` does, and warns once of each
that no person has. People shows them as preferred.

It gives nobody a file, and a skip beats it. Nor does it put anyone on the list who could then be
removed: if people who are needed anyway review all of a preferred person's files, that person is
left off. Being preferred doesn't put them in Cc either. Standard error names each preferred person
who isn't on the list, and the exit is still 0.

With one preferred person, they're listed if any list with nobody to spare has them. With several,
the search for a list that suits them all is bounded. With very many people, or a change that spans
a thousand sections or more, it can miss one that exists.

## Addressing the mail

With `--mail`, or after `m`, headers are printed in place of the list:

    To: Dana Ruiz <dana@example.org>,
        Ann Lindqvist <ann@example.org>
    Cc: Chen Wei <chen@example.org>,
        Bo Okafor <bo@example.org>,
        block@lists.example.org,
        net@lists.example.org,
        wireless@lists.example.org

- To has the people on the list, in its order. Standard error names each marked file that has no
  reviewer there, and the exit is still 0.
- A file's *mergers* are the maintainers (`M:`) who have an address and aren't skipped, from its most
  specific claim that has any, with its ties. Cc starts with people enough to give each marked file a
  merger in To or Cc, in the order that the maintainers file first names them. Between equals, the
  earlier section's is picked, and then the earlier line's.
- Cc goes on with the first address of each `L:` line, from every section that claims a marked file,
  even if it's outranked or names nobody, in the maintainers file's order.
- No address comes twice, in any case, and a person or a list with no address is left out.
- If To would be empty, all of Cc moves there. An empty header isn't printed.
- A name with any of `()<>[]:;@\,."` is quoted, unless it's properly quoted already. Letters beyond
  ASCII stay as they are.

## The lists of paths

Each has one path on a line, in UTF-8, and blank lines are skipped. Other bytes, as in Latin-1, are
taken as they stand. A list with a NUL byte, as from `git diff -z` or in UTF-16, is refused with
exit 2. If any list is refused, so is the run.

| In `--changed` | Marks |
|-|-|
| `net/socket.c` | that file, which is added to the tree if it isn't there |
| `net/wireless/` or `net/wireless` | every file below it, with those that `--changed` adds |
| `.` or `./` | the whole tree |

Give each changed path from the top of the tree. One that starts with `/`, or has `..` as one of its
names, is refused with exit 2.

A path with a final slash and no file at or below it is refused with exit 2, so list a new folder's
files. Without the slash, it's taken for a new file.

A path with no final slash, all of whose files are also given by their own paths, is a file that a
folder replaced, as git shows one. So leave the folders out of a list from `find`, with `-type f`.

## Keys

| Key | What it does |
|-|-|
| `1` to `6`, Tab | Switches between Folders, Subsystems, People, Unowned, Marked and Recipients |
| ↑ ↓, `k` `j` | Moves, as do Page Up, Page Down, Home and End |
| →, `l`, Enter | Opens a folder, a subsystem or a person |
| ←, `h`, Esc | Clears the search, or goes back |
| `/` | Finds files at any depth below this folder, or narrows any other list |
| `J` `K` | Scrolls the details, which show the pattern behind each claim |
| Space | Marks or unmarks a file, or a whole folder |
| `c`, `u` | Clears the marks; undoes the last change to them |
| `x` | In People, skips the selected person or brings them back, which `c` and `u` leave alone |
| `m` | Switches between the list and the mail headers |
| `?` | Lists the keys |
| `q`, Ctrl-C | Quits and prints what Recipients shows; quits and prints nothing |

## The maintainers file

It has the Linux kernel's format, as in example/MAINTAINERS. A section is a title and then tagged
lines: `M:` and `R:` name people, `L:` names a mailing list, `F:` claims files, and `X:` excludes
files from that section alone.
A person is known by their line's first address in angle brackets, or else by its first address, in
any case. Other addresses on the line count for nothing: they aren't shown, skipped or preferred.
The regular expressions of `N:` and `K:` aren't applied, and you get a warning if there are any.
A line that could be either a title or a tag, such as `X:Y BUS`, gets a warning that says how it was
read. Warnings go to standard error before the screen opens, so you see them when you quit.

The format has these limits:

- A file that only `N:` or `K:` claims is called unowned, or goes to a wider section.
- A line names one person or one pattern, and can't end in a comment.
- A title such as `C: Compiler` can be read as a tag with no warning, so its tags join the section
  above.
- Only `-` and `=` make an underline. A line such as `~~~` is taken for the title.
- Prose among a section's tags, such as `IRC: #net`, ends it.
- `# Bus` is a comment and not a title, so its tags join the section above, with no warning.
- A first section whose tags are all indented, or all in lowercase, is skipped as an introduction,
  with no warning.
- Patterns have no braces, commas or escapes, and one with a wildcard needs a final slash to claim a
  folder's files.
- Thousands of patterns with an early wildcard, such as `drivers/*/dev7/`, are slow.
- Brackets are a set, even if the tree has a name with brackets in it.
- A submodule is a file, so `F: vendor/lib` claims it and `F: vendor/lib/` doesn't.

| Pattern | Matches |
|-|-|
| `net/` or `net` | everything in and below net |
| `net/*` | the files in net, but not below it |
| `net/?cp*.[ch]` | as in a shell, within one name |
| `*/net/` | everything below a net that's in any top folder |
| `fs/**/*.c` | C files at any depth below fs |
| `app/[[]id]/` | everything below a folder that's named `[id]`, which `app/[id]/` doesn't match |

A file's *reviewers* are the people behind its most specific claim that names anyone, and behind any
claim that ties with it, not counting those who are skipped. A file with no reviewers is *unowned*.
An outranked claim doesn't cover a file, so a list can have both a driver's maintainer and the
maintainer of the folder above it.

Between two people who would cover as many of the files that still need someone, the claims that make
them reviewers of those files decide: the earlier section, then a maintainer before a reviewer, then
the earlier line. A preference comes first.

A pattern that matches only some of the paths that another could is the more specific, apart from
the known gap below. A file's own path, if it has no wildcards, beats any other pattern. Otherwise a
folder such as `net/` is read as `net/**/*`, and the first of these that differs decides:

1. More of its names, between slashes, spell out a character: `net/ipv4/` beats `net/*/*`.
2. It's deeper, not counting `**`: `net/*/*` beats `net/`.
3. It has no `**`: `net/*` beats `net/`, and `fs/*.c` beats `fs/**/*.c`.
4. Name by name from the last, the name
   - has no wildcards: `*/Makefile` beats `*/Make*`
   - spells out more: `net/tcp*` beats `net/*.c`
   - needs more characters: `tcp.?` beats `tcp.*`
   - allows fewer in their places: `tcp.[ch]` beats `tcp.?`
   - has a `*` at fewer of its ends, and then in fewer places: `tcp*` beats `*tcp*`.
5. It has a `**` at fewer of its ends, and then in fewer places: `net/` beats `**/net/`.

### Slips

These lines are read as they're written, with a warning that gives the line's number and how it was
read. A skipped introduction gets none of these warnings, and nor does a section that's ignored.

| A line such as | Is read as | And is warned of if |
|-|-|-|
| `f: doc/` | a title | it starts with `m:`, `r:`, `l:`, `s:`, `f:` or `x:` |
| `R: bindings` | a person | it has no address |
| `M: Ann <ann@x>, Bo <bo@x>` | one person, Ann | it has two different addresses |
| `F: a/ # core` | one pattern | it has a space or a tab inside, and matches no file |
| `F: app/[id]/*.tsx` | a pattern with a set | `app/[id]` is, letter for letter, a file or a folder |

So there's no warning for `F: */[id]/`, or for the second set in `F: app/[[]id]/[slug]/`. Nor is
there one for an indented `f: doc/` among a section's tags, which is skipped as prose.

## What's proved, and what's tested

The proofs cover the decisions: who reviews each file, who is on the list, and who is in the headers.
They rely on these steps, which are only tested:

- reading the files, including which lines name the same person, and what their address is
- whether a pattern matches a path, and how specific it is
- whom `--skip` and `--prefer` apply to
- making the list again after a key changes the marks or skips someone
- wording and printing the answers, on standard error too.

Proved, of each file (src/atlas.stet, src/ownership.stet):

- Its claims are exactly the `F:` patterns that match it, in sections whose own `X:` patterns don't.
- No claim ranks ahead of one that measures as more specific.
- Its reviewers are exactly as "The maintainers file" defines them. It's unowned exactly if every
  section that claims it names nobody, or only people who are skipped.
- All of that holds whoever is preferred, and after someone is skipped or brought back.

Proved, of the list, whoever is preferred (src/marks.stet, src/shortlist.stet, src/preferences.stet,
src/cover.stet, src/reasons.stet):

- It's made for just the marked files, and marking or unmarking some files leaves the rest alone.
- Every marked file has a reviewer on the list, or else has none and is among the unowned.
- Nobody on the list could be removed without leaving a marked file with no reviewer on it. A
  different, shorter list may still exist.
- Nobody who's skipped is on it.
- Each person has all of the marked files that they review, and no others.
- Each reason is one of the claims that give the file its reviewers, and its section names that
  person in that role.
- A file has a star exactly if nobody else on the list reviews it.
- The cause that's given for an unowned file is true.
- The people to warn of are exactly the preferred ones who aren't on the list, each once.

Proved, of the headers (src/headers.stet, src/mergers.stet):

- No address in them is skipped, and none comes twice.
- Everyone on the list who has an address is in To.
- The files to warn of are exactly the marked ones with no reviewer in To.
- Every marked file that has a merger has one in To or Cc.
- No person could be dropped from Cc without leaving a marked file with no merger in To or Cc. That
  Cc has the right mailing lists, and all of them, is only tested.

Proved, of the inputs (src/tree.stet, src/changes.stet, src/maintainers.stet, src/main.stet):

- A list with a NUL byte is never read as paths. Input that's refused opens no screen, and the list
  isn't printed.
- The tree has each listed path that has no other below it, each changed file that's new or that a
  folder replaced, and no path that wasn't given.
- A changed folder is never taken for a file, unless every file in it was given too.
- The files that start out marked are exactly those at or below a changed path, whatever the order
  of the paths. If a file and a folder have the same path, a final slash marks just the folder's files.
- Each changed path that has been read marks a file or is refused, apart from `.` in an empty tree.
  It's then refused exactly if it has a final slash and no file at or below it.
- Once a line has been read as a title, no line changes a section above it.
- No two people are known by the same address. Finding a line's address is only tested.

Only tested:

- **That the narrower pattern measures as more specific.** Every pair of 1,400 short names, and of
  300 short paths, is compared by what the two really match. There's a known gap: if the parts on
  either side of a star together allow every character, as in `a*[!a]`, a pattern can tie with a
  wider one, or lose to it. `*a*[!a]a` ties with the wider `*a[!a]*a`.
- **Matching,** against models that draw wildcards and sets.
- **Reading the files,** with which lines are titles and who is the same person. Drawn maintainers
  files have to read back section by section and person by person. `--ignore`, git's quoting and
  text that isn't UTF-8 have fixed examples.
- **The warnings.** Drawn maintainers files have to be warned of just their slips, and give the same
  recipients as files that say the same without them.
- **Reading `--changed`.** Drawn lists have to add up and lose no file, and drawn paths have to be
  refused exactly if they start with `/` or have `..` as a name.
- **That a changed folder prints the same text as its files do,** on the example and on drawn trees.
- **Wording, grouping and printing the list.** All of its text is compared with a model on drawn
  projects, and a script checks the built program's names, reasons and stars on over 100,000 files.
- **Who a skip applies to,** and that an unowned file's cause is its most specific claim that names
  a skipped person. Drawn projects have to give the reviewers that they would without those lines.
  Drawn ways to write an address have to skip and prefer just the person who has it.
- **Ties.** On drawn projects, of the people who could each review every file, the first in the
  maintainers file has to be the whole list. With nobody preferred, renaming the files may change
  neither the list nor the headers.
- **That a preferred person is picked.** On drawn cases with eight people, no other list with nobody
  to spare may suit the preferences better. Whom `--prefer` applies to, its messages and the row in
  People have fixed examples, and a script checks the list and standard error for 100,000 files.
- **The headers' text,** with their order, the move to To, that To has nobody else, and what
  standard error says. It's compared with a model on drawn projects, and a script has Python's mail
  parser read back the built program's names and addresses for 100,000 files. The pick between equal
  mergers, which addresses mail can read, and `--print` have fixed examples.
- **The screen and its keys,** with what each subsystem and person holds, that Space does mark or
  unmark the selected files, undo, `x` and `m`, and that a line break in a path starts no new line. A
  script opens it on a real terminal with standard input redirected, which has to stay unread.

The proofs don't rule out a crash. A few things are checked as the program runs, such as that each
person on the list has a reason to show, and it panics if one of them is false.
