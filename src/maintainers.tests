fn names(found: Roster, people: [PersonId]) -> Text {
  people.map(person => found.people[person].name).join(", ")
}

// The lines that could be a title or a tag, with how each was read.
fn doubts(found: Roster) -> List<(Int, LineKind)> {
  found.suspects.filter_map(suspect => {
    if suspect.slip is :doubtful(read_as) { (suspect.number, read_as) } else { none }
  })
}

test "a section has its people, lists, status and patterns" {
  found = parse(
    """
      NETWORKING
      R:\tBo <bo@example.org>
      M:\tAnn <ann@example.org>
      L:\tnet@example.org
      S:\tMaintained
      W:\thttps://example.org

      # Blank lines and comments don't end a section.
      F:\tnet/
        X:\tnet/wifi/
      N:\t[^a-z]net
      """.replace("\n", each("\n", "\r\n"))
  )
  [section] = found.sections else panic("expected one section")
  expect section.title == "NETWORKING" and section.status == "Maintained"
  expect names(found, section.people()) == "Ann, Bo"
  expect section.people().map(person => section.role_of(person)) == [:maintainer, :reviewer]
  expect section.mailing_lists == ["net@example.org"] and section.unapplied == ["N: [^a-z]net"]
  expect section.includes.map(pattern => pattern.text) == ["net/"]
  expect section.excludes.map(pattern => pattern.text) == ["net/wifi/"]
}

test "an introduction and its headings aren't sections" {
  found = parse("""
    List of maintainers
    ===================
    \tM: Mail patches to: FullName <address@domain>
    \tF: drivers/net/ all files in and below drivers/net

    Devices
    -------
    SOUND
    -----
    F: sound/
    VIDEO
    F: video/
    """)
  expect found.sections.map(section => section.title) == ["SOUND", "VIDEO"]
  expect found.people.is_empty() and found.suspects.is_empty()
}

test "an empty value names nobody and claims nothing" {
  found = parse("\u{feff}A\nM:\nR: -\nF:")
  expect found.people.is_empty() and found.sections[0].includes.is_empty()
  expect found.sections[0].title == "A"
}

expect parse("\nF: net/") fails InvalidLine { number: 2, problem: :no_title }
expect parse("A\nF: a\nX: [[:no:]]") fails InvalidLine { number: 3, problem: :bad_pattern }

// Says what becomes of a line that's put between two sections' tags, and what's doubted.
fn reading_of(line: Str) -> Text {
  found = parse("NET\nF: net/\n{line}\nF: bus/") catch _ { return "refused" }
  titles = found.sections.map(section => section.title).join(", ")
  titles + doubts(found).map(((number, kind)) => " ({kind.name} at {number}?)").join("")
}

test reading_of {
  "X:Y BUS"                     => "NET, X:Y BUS (title at 3?)"
  "\nX:Y"                       => "NET, X:Y (title at 4?)"
  "\nM:N threads"               => "NET, M:N threads (title at 4?)"
  "F:README"                    => "NET (tag at 3?)"
  "S:Odd Fixes"                 => "NET (tag at 3?)"
  "\nF:fs/"                     => "NET (tag at 4?)"
  "\nX: Y BUS"                  => "NET (tag at 4?)"
  "\n BUS"                      => "NET (skipped at 4?)"
  "\n#9 BUS"                    => "NET (skipped at 4?)"
  "BUS\n X: bus/old/"           => "NET, BUS (skipped at 4?)"
  "X:fs/"                       => "NET"
  "\nM:ANN LEE <ANN@X>"         => "NET"
  "F: README"                   => "NET"
  "\n# A COMMENT\n\nX: fs/"     => "NET"
  "S: Maintained\n  but slowly" => "NET"
}

table Title        | text: Str {
  plain            | "NET"
  prose            | "Sound cards"
  like_exclusion   | "X:Y BUS"
  like_claim       | "F:1 CARS"
  like_person      | "M:N THREADS"
  like_unknown_tag | "I:O PORTS"
  with_colon       | "NFS: X: SERVER"
  one_letter       | "X"
}

table Tag | letter: Str | value: Str {
  ann     | "M"         | "Ann <ann@x>"
  bo      | "R"         | "bo@x"
  net     | "F"         | "net/"
  spaced  | "F"         | "my docs/*.[ch]"
  not_net | "X"         | "net/"
  not_bus | "X"         | "bus"
  status  | "S"         | "Odd Fixes"
  web     | "W"         | "https://x"
}

table Spacing | text: Str {
  tab         | "\t"
  space       | " "
  tight       | ""
}

// What may come between any two lines.
table Padding       | text: Str {
  nothing           | "\n"
  windows           | "\r\n"
  comment           | "\n# X: net/\n"
  underline         | "\n---\n"
  blank_and_comment | "\n \n# and\n"
}

data WrittenTag { tag: Tag, spacing: Spacing, padding: Padding }
type WrittenTags = List<WrittenTag> where 1 <= it.size <= 4
data WrittenSection { follows_blank: Bool, title: Title, padding: Padding, tags: WrittenTags }

test "each section reads back with its own lines, and no others" (written: List<WrittenSection>) {
  var text = ""
  for section in written {
    if section.follows_blank { text.add("\n") }
    text.add(section.title.text + section.padding.text)
    for line in section.tags {
      text.add("{line.tag.letter}:{line.spacing.text}{line.tag.value}{line.padding.text}")
    }
  }

  found = parse(text)
  expect found.sections.map(section => section.title)
    == written.map(section => copy section.title.text)
  for at, section in found.sections {
    tags = written[at].tags.map(line => line.tag)
    expect section.includes.map(pattern => pattern.text) == values_of(tags, "F")
    expect section.excludes.map(pattern => pattern.text) == values_of(tags, "X")
    expect names(found, section.maintainers) == if tags.has(:ann) { "Ann" } else { "" }
    expect names(found, section.reviewers) == if tags.has(:bo) { "bo@x" } else { "" }
  }
}

test "each tag of a section is read or warned of, wherever the section is" (
  has_introduction: Bool,
  sections: List<List<(Bool, Padding)>>,
) {
  var text = if has_introduction { "The tags are\n\n\tF: files\n" } else { "" }
  var numbers = List<Int>()  // Each tag claims the number of its line.
  for tags in sections {
    text.add("TITLE\n")
    for (is_indented, padding) in tags {
      number = text.count("\n") + 1
      numbers.push(number)
      text.add("{if is_indented { " " } else { "" }}F: {number}{padding.text}")
    }

    text.add("S: Maintained\n")
  }

  found = parse(text)
  claimed =
    found.sections.flat_map(section => section.includes.filter_map(one => one.text.to_int()))
  warned = doubts(found).map(((number, _)) => number)
  expect sections.is_empty() or (claimed + warned).sorted() == numbers
}

fn values_of(tags: [Tag], letter: Str) -> List<Text> {
  tags.filter(tag => tag.letter == letter).map(tag => copy tag.value)
}

table Start | text: Str {
  title     | ""
  m         | "M:"
  r         | " R: <"
  f         | "F: "
  x         | "X:*"
}

test "any text is read or refused" (lines: List<(Start, Text)>) {
  text = lines.map(((start, rest)) => "{start.text}{rest}").join("\n")
  found = parse("TITLE\n{text}") catch _ { return }
  for section in found.sections {
    expect Set.of(section.people()).size == section.people().size
    expect section.people().all(person => not found.people[person].label.is_empty())
  }
}
