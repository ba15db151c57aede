# Who Reviews This File

When you send a change to a large project, it's easy to write to the wrong people. This terminal
program reads the project's list of files and its maintainers file, and lets you browse the tree by
who maintains it. Mark the files that you changed, and it prints a short list of people who between
them review those files, with the reason for each.

## Getting a list

Build the program, and run it on the small project in example/:

    stet build
    tmp/main example/paths.txt example/MAINTAINERS --changed example/changed.txt --print

It prints this list:

    Dana Ruiz <dana@example.org>
      reviews KESTREL ETHERNET (F: drivers/net/kestrel/)
      * drivers/net/kestrel/ring.c
      reviews WIRELESS (F: net/wireless/)
      * net/wireless/scan.c

    Ann Lindqvist <ann@example.org>
      maintains NETWORKING (F: net/)
      * net/ipv4/tcp.c
      * net/socket.c

    Unowned
      FLOPPY DRIVER (F: drivers/block/floppy.[ch]) names nobody
        drivers/block/floppy.c

    * Nobody else on this list reviews this file.

Without `--print`, it opens a full screen, where you can look around and change the marks with Space.
Pressing `q` then prints the list, and pressing it at once prints just what `--print` does. Only the
screen needs a terminal.

To use it on your own change, put the program on your PATH as `whoreviews`, and run this from the top
of the checkout:

    git ls-files | whoreviews - MAINTAINERS --changed <(git diff --name-only --no-renames HEAD) > to.txt

Without `--no-renames`, git leaves out a moved file's old path, and whoever looked after it there
isn't listed.

## Who gets on the list

A maintainers file is made of *sections*, each of which names some people and gives patterns for the
files that they look after. A pattern that matches a file is a *claim* on it, unless the same section
also excludes that file.

A file's *reviewers* are the people behind its most specific claim that names anyone, and behind any
claim that ties with it. Anyone whom you skip doesn't count. A file with no reviewers is *unowned*.

The list has a reviewer for every marked file that has one, and nobody on it could be removed, though
a different, shorter list may exist. An outranked claim doesn't cover a file, so a list can have both
a driver's maintainer and the maintainer of the folder above it.

Between two people who would cover as many of the files that still need someone, the claims that make
them reviewers of those files decide: the earlier section, then a maintainer before a reviewer, then
the earlier line. A preference comes first.

## The screen

| Key | What it does |
|-|-|
| `1` to `6`, Tab | Switches between Folders, Subsystems, People, Unowned, Marked and Recipients |
| ↑ ↓, `k` `j` | Moves, as do Page Up, Page Down, Home and End |
| →, `l`, Enter | Opens a folder, a subsystem or a person |
| ←, `h`, Esc | Clears the search, or goes back |
| `/` | Finds files at any depth below this folder, or narrows any other list |
| `J` `K` | Scrolls the details, which show the pattern behind each claim |
| Space | Marks or unmarks a file, or a whole folder |
| `c`, `u` | Clears the marks; undoes the last change to them |
| `x` | In People, skips the selected person or brings them back, which `c` and `u` leave alone |
| `m` | Switches between the list and the mail headers |
| `?` | Lists the keys |
| `q`, Ctrl-C | Quits and prints what Recipients shows; quits and prints nothing |

## Leaving out a person or a section

`--ignore TITLE` leaves out a section's claims, which shows the gaps that a catch-all such as Linux's
THE REST hides.

`--skip ADDRESS` leaves out a person or a mailing list, such as yourself or someone who's away. It
can be repeated, and warns once of each address that no person or list has. In People, `x` skips the
selected person or brings them back.

The address can be in any case, and can have a name or brackets, as when it's copied from the list. A
value with two different addresses changes nothing, and is warned of as unknown.

Reviewers are then found as if that person's lines weren't there. A file goes to their colleagues,
or else to the most specific claim that names someone else, or is unowned. They stay in People and
in Details, shown as skipped.

## Preferring someone

`--prefer ADDRESS` picks a person ahead of a file's other reviewers, as for whoever reviewed the last
version of your change. They come ahead of a maintainer, and of someone who would cover more files, so
the list may get longer. It can be repeated, takes an address as `--skip` does, and warns once of each
that no person has. People shows them as preferred.

It gives nobody a file, and a skip beats it. Nor does it put anyone on the list who could then be
removed: if people who are needed anyway review all of a preferred person's files, that person is
left off. Being preferred doesn't put them in Cc either. Standard error names each preferred person
who isn't on the list, and the exit is still 0.

With one preferred person, they're listed if any list with nobody to spare has them. With several,
the search for a list that suits them all is bounded. With very many people, or a change that spans
a thousand sections or more, it can miss one that exists.

## Addressing the mail

With `--mail`, or after `m`, headers are printed in place of the list:

    To: Dana Ruiz <dana@example.org>,
        Ann Lindqvist <ann@example.org>
    Cc: Chen Wei <chen@example.org>,
        Bo Okafor <bo@example.org>,
        block@lists.example.org,
        net@lists.example.org,
        wireless@lists.example.org

- To has the people on the list, in its order. Standard error names each marked file that has no
  reviewer there, and the exit is still 0.
- A file's *mergers* are the maintainers (`M:`) who have an address and aren't skipped, from its most
  specific claim that has any, with its ties. Cc starts with people enough to give each marked file a
  merger in To or Cc, in the order that the maintainers file first names them. Between equals, the
  earlier section's is picked, and then the earlier line's.
- Cc goes on with the first address of each `L:` line, from every section that claims a marked file,
  even if it's outranked or names nobody, in the maintainers file's order.
- No address comes twice, in any case, and a person or a list with no address is left out.
- If To would be empty, all of Cc moves there. An empty header isn't printed.
- A name with any of `()<>[]:;@\,."` is quoted, unless it's properly quoted already. Letters beyond
  ASCII stay as they are.

## The lists of paths

The first argument lists the tree's files, and `--changed` lists those that start out marked.
`--changed` is optional, and several add up, as if all their lines were in one list.

A list has one path on a line, in UTF-8, and blank lines are skipped. Other bytes, as in Latin-1, are
taken as they stand. A list with a NUL byte, as from `git diff -z` or in UTF-16, is refused with
exit 2. If any list is refused, so is the run.

| In `--changed` | Marks |
|-|-|
| `net/socket.c` | that file, which is added to the tree if it isn't there |
| `net/wireless/` or `net/wireless` | every file below it, with those that `--changed` adds |
| `.` or `./` | the whole tree |

Give each changed path from the top of the tree. One that starts with `/`, or has `..` as one of its
names, is refused with exit 2.

A path with a final slash and no file at or below it is refused with exit 2, so list a new folder's
files. Without the slash, it's taken for a new file.

A path with no final slash, all of whose files are also given by their own paths, is a file that a
folder replaced, as git shows one. So leave the folders out of a list from `find`, with `-type f`.

Any one list can be `-` for standard input, and a second use is refused. Only `-` counts as standard
input there, so one pipe given as both `-` and `/dev/stdin` leaves the later list empty.

The output can be redirected. The screen also opens if standard input is redirected, as under `xargs`
or in a `while read` loop, and leaves it unread unless it's one of the inputs.

## The maintainers file

It has the Linux kernel's format, as in example/MAINTAINERS. A section is a title and then tagged
lines: `M:` names a maintainer, `R:` a reviewer and `L:` a mailing list. `F:` claims files, and `X:`
excludes files from that section alone.

A person is known by their line's first address in angle brackets, or else by its first address, in
any case. Other addresses on the line count for nothing: they aren't shown, skipped or preferred.

### Patterns

| Pattern | Matches |
|-|-|
| `net/` or `net` | everything in and below net |
| `net/*` | the files in net, but not below it |
| `net/?cp*.[ch]` | as in a shell, within one name |
| `*/net/` | everything below a net that's in any top folder |
| `fs/**/*.c` | C files at any depth below fs |
| `app/[[]id]/` | everything below a folder that's named `[id]`, which `app/[id]/` doesn't match |

A pattern that matches only some of the paths that another could is the more specific, apart from
the known gap below. A file's own path, if it has no wildcards, beats any other pattern. Otherwise a
folder such as `net/` is read as `net/**/*`, and the first of these that differs decides:

1. More of its names, between slashes, spell out a character: `net/ipv4/` beats `net/*/*`.
2. It's deeper, not counting `**`: `net/*/*` beats `net/`.
3. It has no `**`: `net/*` beats `net/`, and `fs/*.c` beats `fs/**/*.c`.
4. Name by name from the last, the name
   - has no wildcards: `*/Makefile` beats `*/Make*`
   - spells out more: `net/tcp*` beats `net/*.c`
   - needs more characters: `tcp.?` beats `tcp.*`
   - allows fewer in their places: `tcp.[ch]` beats `tcp.?`
   - has a `*` at fewer of its ends, and then in fewer places: `tcp*` beats `*tcp*`.
5. It has a `**` at fewer of its ends, and then in fewer places: `net/` beats `**/net/`.

The known gap is this. If the parts on either side of a star together allow every character, as in
`a*[!a]`, a pattern can tie with a wider one, or lose to it. So `*a*[!a]a` ties with the wider
`*a[!a]*a`.

### Limits

- The regular expressions of `N:` and `K:` aren't applied, and you get a warning if there are any. A
  file that only they claim is called unowned, or goes to a wider section.
- A line names one person or one pattern, and can't end in a comment.
- A title such as `C: Compiler` can be read as a tag with no warning, so its tags join the section
  above.
- Only `-` and `=` make an underline. A line such as `~~~` is taken for the title.
- Prose among a section's tags, such as `IRC: #net`, ends it.
- `# Bus` is a comment and not a title, so its tags join the section above, with no warning.
- A first section whose tags are all indented, or all in lowercase, is skipped as an introduction,
  with no warning.
- Patterns have no braces, commas or escapes, and one with a wildcard needs a final slash to claim a
  folder's files.
- Thousands of patterns with an early wildcard, such as `drivers/*/dev7/`, are slow.
- Brackets are a set, even if the tree has a name with brackets in it.
- A submodule is a file, so `F: vendor/lib` claims it and `F: vendor/lib/` doesn't.

### Warnings

Warnings about the file go to standard error before the screen opens, so you see them when you quit.
A line that could be either a title or a tag, such as `X:Y BUS`, gets one that says how it was read.

The *slips* below are read as they're written, with a warning that gives the line's number and how it
was read. A skipped introduction isn't warned of slips, and nor is a section that's ignored.

| A line such as | Is read as | And is warned of if |
|-|-|-|
| `f: doc/` | a title | it starts with `m:`, `r:`, `l:`, `s:`, `f:` or `x:` |
| `R: bindings` | a person | it has no address |
| `M: Ann <ann@x>, Bo <bo@x>` | one person, Ann | it has two different addresses |
| `F: a/ # core` | one pattern | it has a space or a tab inside, and matches no file |
| `F: app/[id]/*.tsx` | a pattern with a set | `app/[id]` is, letter for letter, a file or a folder |

So there's no warning for `F: */[id]/`, or for the second set in `F: app/[[]id]/[slug]/`. Nor is
there one for an indented `f: doc/` among a section's tags, which is skipped as prose.

## What's proved, and what's tested

The compiler proves these, for any input and whoever is skipped or preferred:

- **A file's reviewers are just as defined above.** Its claims are the patterns that match it, in
  sections that don't exclude it, and none ranks ahead of one that measures as more specific.
- **The list is complete, and has nobody to spare.** Every marked file has a reviewer on it, or has
  none and is among the unowned. Nobody could be removed, and nobody who's skipped is on it.
- **What's said beside a name is true.** Each person has just the marked files that they review, each
  with a true reason, and with a star exactly if nobody else on the list reviews it. An unowned file's
  cause is true too.
- **The headers have the people who are needed.** Everyone on the list who has an address is in To,
  every marked file that has a merger has one in To or Cc, and no person could be dropped from Cc
  without losing that. No address in them is skipped, and none comes twice.
- **No gap is missed.** The files with no reviewer in To, and the preferred people who aren't on the
  list, are exactly those that are picked out for a warning.
- **No changed file is lost.** The files that start out marked are just those that the changed paths
  stand for, once those have been read. A run that's refused opens no screen and prints no list.

The proofs rely on steps that are only tested: reading the files and the options, telling who is the
same person, matching a pattern, measuring how specific it is, making the list again after a key, and
wording and printing the answers. It's also only tested that ties are settled as described, that a
preferred person is picked, that To has nobody else and Cc has the right mailing lists, that the right
lines are warned of, and that the screen and its keys work.

Many of those tests compare the program with a simple model on generated projects, and the scripts in
test/ run the built program on 100,000 files and on a real terminal. To run all the proofs and tests:

    stet prove --thorough
    stet test --thorough --scripts

The proofs don't rule out a crash. A few things are checked as the program runs, such as that each
person on the list has a reason to show, and it panics if one of them is false.
