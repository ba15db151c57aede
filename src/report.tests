import ./line { printable }
import ./answer { Answer }
import ./marks { Marks }
import ./samples { SmallSection, Who, model_reviewers, small_title }

fn report_on(atlas: Atlas, paths: Str) -> Text {
  printable(describe(atlas, shortlist.pick(atlas, samples.files(atlas, paths))))
}

expect report_on(samples.example(), "") == ""

test "each person has a reason for each file" {
  paths = "net/socket.c net/wireless/scan.c drivers/net/kestrel/ring.c"
  expect report_on(samples.example(), paths) == """
    Dana Ruiz <dana@example.org>
      reviews WIRELESS (F: net/wireless/)
      * net/wireless/scan.c
      reviews KESTREL ETHERNET (F: drivers/net/kestrel/)
      * drivers/net/kestrel/ring.c

    Ann Lindqvist <ann@example.org>
      maintains NETWORKING (F: net/)
      * net/socket.c

    * Nobody else on this list reviews this file.

    """
}

test "a file that two of them review has no star" {
  atlas = samples.atlas_of("A\nM: ann\nF: [as]\nB\nM: bo\nF: [bs]", "a\nb\ns")
  expect report_on(atlas, "a b s").starts_with("ann\n  maintains A (F: [as])\n  * a\n    s\n\nbo\n")
}

test "someone whose address is written in two ways is listed once" {
  atlas = samples.atlas_of("A\nM: Ann <ann@x>\nF: a\nB\nM: ann@x (Ann Lee)\nF: b", "a\nb")
  expect report_on(atlas, "a b")
    .starts_with("Ann <ann@x>\n  maintains A (F: a)\n  * a\n  maintains B (F: b)\n  * b\n\n*")
}

test "two people who have no address aren't taken for each other" {
  atlas = samples.atlas_of("A\nM: Ann <unknown>\nF: a\nB\nM: Bo <unknown>\nF: b", "a\nb")
  expect report_on(atlas, "b").starts_with("Bo <unknown>\n  maintains B (F: b)\n")
}

test "the narrower pattern's maintainer is picked, whichever section comes first" {
  (narrow, wide, path) = each(
    ("fs/*.c", "fs/**/*.c", "fs/a.c"),
    ("net/tcp.[ch]", "net/tcp.*", "net/tcp.c"),
    ("arch/arm/mach-omap*/io.c", "arch/arm/mach-*/io.c", "arch/arm/mach-omap2/io.c"),
    ("net/ipv4/", "net/ip*/**/*", "net/ipv4/tcp.c"),
  )
  first = "WIDE\nM: ann\nF: {wide}\n"
  second = "NARROW\nM: bo\nF: {narrow}\n"
  atlas = samples.atlas_of(each(first + second, second + first), path)
  expect report_on(atlas, path).starts_with("bo\n  maintains NARROW (F: {narrow})\n  * {path}\n\n*")
}

test "each unowned file has its cause" {
  expect report_on(samples.example(), "README drivers/block net/radio") == """
    Unowned
      claimed by no section
        README
        drivers/block/ramdisk.c
      FLOPPY DRIVER (F: drivers/block/floppy.[ch]) names nobody
        drivers/block/floppy.c
        drivers/block/floppy.h
      excluded from NETWORKING (X: net/radio/)
        net/radio/ax25.c

    """
}

test "a skipped person is the cause even if a more specific claim names nobody" {
  atlas = samples.atlas_of("A\nM: ann\nF: a/\nB\nF: a/b\nC\nR: ann\nF: */", "a/b", skipped: "ann")
  expect report_on(atlas, "a") == "Unowned\n  A (F: a/) names only skipped people\n    a/b\n"
}

test "a name or a path can't control the terminal or add a line" {
  atlas = samples.atlas_of("A\nM: ann\x1b[2J\nF: a/", `"a/b\nc"`)
  expect report_on(atlas, "a").starts_with("ann�[2J\n  maintains A (F: a/)\n  * a/b�c\n")
}

fn model_reason(sections: [SmallSection], person: Who, path: Str) -> Text {
  leading = samples.model_leading(sections, path)
  (at, glob) = leading.filter(((other, _)) => sections[other].people().has(person))[0]
  verb = if sections[at].maintainers.has(person) { "maintains" } else { "reviews" }
  "{verb} {small_title(at)} (F: {glob.text})"
}

fn model_cause(sections: [SmallSection], path: Str) -> Text {
  if samples.model_leading(sections, path) is [(at, glob), ..] {
    return "{small_title(at)} (F: {glob.text}) names only skipped people"
  }

  if samples.model_claims(sections, path) is [(at, glob), ..] {
    return "{small_title(at)} (F: {glob.text}) names nobody"
  }

  at = sections.find_where(section => section.includes.any(glob => glob.matches(path)))
    else return "claimed by no section"

  exclusion = sections[at].excludes.filter(glob => glob.matches(path))[0]
  "excluded from {small_title(at)} (X: {exclusion.text})"
}

// Puts each line below the first mention of its heading.
fn model_paragraph(title: Str, lines: [(Text, Text)]) -> Text {
  var text = "{title}\n"
  for at, (heading, _) in lines {
    if lines[..at].any(earlier => earlier.0 == heading) { continue }
    text.add("  {heading}\n")
    for (other, line) in lines {
      if other == heading { text.add("  {line}\n") }
    }
  }

  text
}

// Many lists are right, so this takes the names from the program, and works out all the rest.
fn model_report(written: [SmallSection], skipped: [Who], marked: [Text], listed: [Who]) -> Text {
  sections = samples.without(written, skipped)
  var paragraphs = List<Text>(), sizes = List<Int>()
  for person in listed {
    theirs = marked.filter(path => model_reviewers(sections, path).has(person.name))
    lines = theirs.map(path => {
      sharing = listed.count(other => model_reviewers(sections, path).has(other.name))
      (model_reason(sections, person, path), "{if sharing == 1 { "*" } else { " " }} {path}")
    })

    expect lines.any(line => line.1.starts_with("*"))  // Otherwise this person could be removed.
    paragraphs.push(model_paragraph(person.name, lines))
    sizes.push(theirs.size)
  }

  expect sizes.reversed().is_sorted()
  uncovered = marked.filter(
    path => not listed.any(person => model_reviewers(sections, path).has(person.name))
  )
  expect uncovered.all(path => model_reviewers(sections, path).is_empty())
  if not uncovered.is_empty() {
    causes = uncovered.map(path => (model_cause(written, path), "  {path}"))
    paragraphs.push(model_paragraph("Unowned", causes))
  }

  if not listed.is_empty() {
    paragraphs.push("* Nobody else on this list reviews this file.\n")
  }

  paragraphs.join("\n")
}

test "the printed list agrees with a model, whatever is marked and whoever is skipped" (
  sections: List<SmallSection>,
  is_marked: [Bool; 5],
  drawn: samples.FewPeople,
  preferred: samples.FewPeople,
) {
  skipped = each(List<Who>(), drawn)
  atlas = samples.small_atlas(sections, skipped, each(List<Who>(), preferred))
  files = atlas.tree.starting_with("").filter(file => is_marked[Int(file)])
  printed = printable(Answer(atlas, Marks(atlas.tree, files.reversed() + files)).lines)
  listed = printed.lines().filter_map(line => Who.from_name(line))
  expect printed
    == model_report(sections, skipped, files.map(file => atlas.tree.paths[file]), listed)
}
