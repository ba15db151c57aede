// The warnings about the maintainers file, and the order of all the warnings.
import ../main { run }
import ../samples

// The order

const one_of_each = "A\nM: Cy\nN: wifi\nF: a/\n\nX:Y BUS\nM: bo@x\nF: b/"
const more_of_each = "--print --mail --prefer bo@x --prefer yan@x --skip zed@x"

const in_order: List<Text> = [
  "MAINTAINERS, line 6: this line is read as a title (if it is a tag, put a space after its colon)",
  "N: and K: lines aren't applied, and MAINTAINERS has 1",
  "MAINTAINERS, line 2: this line is read as one person, Cy, who has no address",
  `MAINTAINERS has no person or mailing list "zed@x" to skip`,
  `MAINTAINERS has no person "yan@x" to prefer`,
  "nobody in To reviews a/1",
  "bo@x is preferred, but isn't on the list",
]

fn first_warnings(count: Size) -> List<Text> {
  in_order[..count].map(words => "whoreviews: warning: {words}")
}

test "each kind of warning has its place in the order" {
  outcome = run(more_of_each, "a/1", one_of_each, "a/1\nb/1")
  expect outcome.printed() == "" and outcome.errors == first_warnings(7)
}

test "a refused input stops the warnings that are still to come" {
  (option, changed, count, refusal) = each(
    ("", "c/", 2, "whoreviews: the tree has nothing in c/, so list its files in --changed"),
    ("--ignore B", "a/1", 1, "whoreviews: MAINTAINERS has no section B"),
  )
  outcome = run("{more_of_each} {option}", changed, one_of_each, "a/1\nb/1")
  expect outcome.is_refused(refusal) and outcome.errors == first_warnings(count) + [refusal]
}

test "a plain maintainers file gives no warning" {
  outcome = run("", keys: ["q"])
  expect outcome.code == 0 and outcome.errors == []
}

test "it warns of claims that it doesn't apply" {
  outcome = run("", maintainers: "{samples.example_maintainers}N: wifi\nK: wifi_\n", keys: ["q"])
  expect outcome.code == 0 and outcome.says("N: and K: lines aren't applied")
}

// Lines that could be a title or a tag

test "a title that looks like an exclusion starts its own section, with a warning" {
  sections = "NET\nM: ann\nF: net/\n\nX:Y BUS\nF: bus/\nX: net/"
  outcome = run("", "net/a.c\nbus/b.c", sections, keys: ["q"])
  expect outcome.says("line 5: this line is read as a title")
  expect outcome.printed().contains("ann\n  maintains NET (F: net/)\n  * net/a.c\n\n")
  expect outcome.printed().contains("Unowned\n  X:Y BUS (F: bus/) names nobody\n    bus/b.c\n")
}

test "the first section's maintainer isn't skipped without a warning" {
  outcome = run("", maintainers: "NET\n M: ann\nF: net/", keys: ["q"])
  expect outcome.code == 0 and outcome.says("line 2: this line is skipped")
}

test "an ignored section is still warned of a line that could be another's title" {
  outcome = run("--print --ignore A", maintainers: "A\nM: Cy\nF: a/\n\nX: Y BUS\nF: b/")
  expect outcome.code == 0 and outcome.warned_lines() == [5]
}

// Other slips

test "slips in the maintainers file are warned of, and read as they're written" {
  sections = """
    A
    M: Ann <ann@x.org>, Bo <bo@x.org>
    F: a/ # core
    F: my docs/
    F: b/

    R: bindings
    F: r/

    C
    M: Cy <cy@x.org>
    f: doc/
    F: c/
    """
  files = "a/x\nb/x\nc/x\ndoc/x\nmy docs/x\nr/x"
  outcome = run("", files, sections, files, keys: ["q"])
  expect outcome.printed() == """
    Ann <ann@x.org>
      maintains A (F: b/)
      * b/x
      maintains A (F: my docs/)
      * my docs/x
      maintains A (F: r/)
      * r/x

    Unowned
      claimed by no section
        a/x
        doc/x
      f: doc/ (F: c/) names nobody
        c/x

    {samples.legend}
    """
  expect outcome.warned_lines() == [2, 3, 7, 12] and outcome.errors.size == 4
}

const page = "app/[id]/page.tsx"

test "brackets that are read as a set are warned of if the tree has that very name" {
  outcome = run("", page, "PAGES\nM: Ann <ann@x.org>\nF: app/[id]/*.tsx", page, keys: ["q"])
  expect outcome.printed() == "Unowned\n  claimed by no section\n    {page}\n"
  expect outcome.warned_lines() == [3] and outcome.says("[[]")
}

test "a plain bracket claims its file with no warning" {
  sections = "PAGES\nM: Ann <ann@x.org>\nF: app/[[]id]/*.tsx"
  list = run("", page, sections, page, keys: ["q"]).printed_quietly()
  expect list.starts_with("Ann <ann@x.org>\n") and list.contains("* {page}\n")
}

const slip_tree = "a/x.c\nmy docs/x\napp/[id]/[ab].c\napp/i/x\nopen[/x\napp/[ab]c/x"

// Each slip has a line that does the same, and is no slip. These were worked out by hand.
table DrawnLine  | text: Str                   | without_slip: Str? {
  lower_m        | "m: Bo <bo@x>"              | "OTHER"
  lower_r        | "r:bo@x"                    | "OTHER"
  lower_l        | "l: list@x"                 | "OTHER"
  lower_s        | "s:"                        | "OTHER"
  lower_f        | "f: a/"                     | "OTHER"
  lower_x        | "x:\ta/"                    | "OTHER"
  person         | "M: Ann <ann@x>"            | none
  bare_address   | "R: di@x"                   | none
  same_address   | "R: Ann <ann@x> (or ANN@X)" | none
  nobody         | "M: -"                      | none
  name_only      | "R: Cy"                     | "R: Cy <cy@x>"
  handle         | "M: @ed"                    | "M: @ed <ed@x>"
  two_people     | "M: Ann <ann@x>, Bo <bo@x>" | "M: Ann <ann@x>"
  two_lists      | "L: one@x two@x"            | none
  folder         | "F: a/"                     | none
  gone           | "F: gone/"                  | none
  spaced         | "F: my docs/"               | none
  spaced_and_new | "X: new f*"                 | none
  comment        | "F: a/ # core"              | "F: gone/"
  two_patterns   | "X: a/\tapp/"               | "X: gone/"
  set            | "F: a/x.[ch]"               | none
  plain_bracket  | "F: app/[[]id]/"            | none
  unclosed       | "F: open[/"                 | none
  part_of_name   | "F: app/[ab]/"              | none
  set_as_folder  | "F: ./app//[id]/*"          | "F: app/[di]/*"
  set_as_file    | "X: app/[id]/[ab].c"        | "X: gone/"
  set_in_name    | "X: app/[ab]c"              | "X: gone/"
}

fn DrawnLine.is_title(self) -> Bool { @without_slip == "OTHER" }

type DrawnLines = List<DrawnLine> where it.size <= 6
data DrawnSection { lines: DrawnLines, is_ignored: Bool }
type DrawnSections = List<DrawnSection> where 1 <= it.size <= 4

// Mending a slip can change an address, a title or a pattern, so this leaves those out.
fn names_and_files(list: Str) -> List<Text> {
  list.cut_text("Unowned\n").0
    .lines()
    .filter(line => not line.contains("(F: "))
    .map(line => copy line.cut_text(" <").0)
}

test "just the slips are warned of, and no warning changes the list" (
  has_introduction: Bool,
  sections: DrawnSections,
) {
  var written = List<Text>(), slips = List<Int>(), options = "--print"
  if has_introduction {
    written = ["f: names files", "\tM: A name", "\tF: a/ and below", "x: too"]
  }

  var mended = copy written
  for at, section in sections {
    start: List<Text> = ["T{at}", "S: Maintained"]
    written += start
    mended += start
    if section.is_ignored { options += " --ignore T{at}" }
    var is_ignored = section.is_ignored
    for index, line in section.lines {
      // A title that has a tag starts a section of its own.
      if line.is_title() and section.lines.get(index + 1)?.is_title() == false {
        is_ignored = false
      }

      written.push(line.text)
      mended.push(line.without_slip else line.text)
      if line.without_slip is not none and not is_ignored { slips.push(written.size) }
    }
  }

  changed = ".\nnew file"
  outcome = run(options, changed, written.join("\n"), slip_tree)
  expect outcome.warned_lines() == slips and outcome.errors.size == slips.size
  expect names_and_files(outcome.printed())
    == names_and_files(run(options, changed, mended.join("\n"), slip_tree).printed_quietly())
}
