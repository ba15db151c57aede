import ./addresses
import ./samples

fn names(found: Roster, people: [PersonId]) -> Text {
  people.map(person => found.people[person].name).join(", ")
}

test "a section has its people, lists, status and patterns" {
  found = parse(
    """
      NETWORKING
      R:\tBo <bo@example.org>
      M:\tAnn <ann@example.org>
      L:\tnet@example.org
      S:\tMaintained
      W:\thttps://example.org

      # Blank lines and comments don't end a section.
      F:\tnet/
        X:\tnet/wifi/
      N:\t[^a-z]net
      """.replace("\n", each("\n", "\r\n"))
  )
  [section] = found.sections else panic("expected one section")
  expect section.title == "NETWORKING" and section.status == "Maintained"
  expect names(found, section.people()) == "Ann, Bo"
  expect section.people().map(person => section.role_of(person)) == [:maintainer, :reviewer]
  expect section.mailing_lists == ["net@example.org"] and section.unapplied == ["N: [^a-z]net"]
  expect section.includes.map(pattern => pattern.text) == ["net/"]
  expect section.excludes.map(pattern => pattern.text) == ["net/wifi/"]
}

test "an introduction and its headings aren't sections" {
  found = parse("""
    List of maintainers
    ===================
    \tM: Mail patches to: FullName <address@domain>
    \tF: drivers/net/ all files in and below drivers/net

    Devices
    -------
    SOUND
    -----
    F: sound/
    VIDEO
    F: video/
    """)
  expect found.sections.map(section => section.title) == ["SOUND", "VIDEO"]
  expect found.people.is_empty() and found.doubts.is_empty()
}

test "one address is one person, however it's written" {
  found = parse("""
    A
    R: "Ann B. Cole" <ann@example.org> (the Rust parts)
    M: Annie <ANN@Example.org>
    B
    M: ann@example.org
    R: <ann@example.org>
    """)
  expect found.people == [
    Person {
      name: "Ann B. Cole",
      has_name: true,
      label: `"Ann B. Cole" <ann@example.org>`,
      key: "ann@example.org",
      in_header: `"Ann B. Cole" <ann@example.org>`,
    },
  ]
  expect found.sections.all(
    section => section.maintainers.size == 1 and section.reviewers.is_empty()
  )
}

test "a name that's only given later is still shown" {
  found = parse("A\nM: ann@x\nB\nM: Ann <ann@x>\nC\nM: Annie <ann@x>")
  expect found.people == [
    Person {
      name: "Ann",
      has_name: true,
      label: "Ann <ann@x>",
      key: "ann@x",
      in_header: "Ann <ann@x>",
    },
  ]
}

test "namesakes, and people with no address, are kept apart" {
  found = parse("A\nM: Ann <a@x>\nM: Ann <a@y>\nM: <b@x>\nM: @cy\nM: Di <>\nM: Ed <>")
  expect found.people.map(person => person.label).join(", ")
    == "Ann <a@x>, Ann <a@y>, b@x, @cy, Di <>, Ed <>"
}

// Ways to write a person, with a place for their name and for their address. `old@x` is nobody's.
table Form          | text: Str {
  usual             | "NAME <EMAIL>"
  bare              | "EMAIL"
  bracketed         | "<EMAIL>"
  name_after        | "EMAIL (NAME)"
  unbracketed       | "NAME EMAIL"
  in_parentheses    | "NAME (EMAIL)"
  padded            | "NAME < EMAIL >"
  unclosed          | "NAME <EMAIL"
  link              | "NAME <mailto:EMAIL>"
  with_comma        | "EMAIL, for NAME"
  bracket_in_name   | `"NAME <3" <EMAIL>`
  address_in_name   | `"NAME, once old@x" <EMAIL>`
  address_in_remark | "NAME <EMAIL> (copy old@x)"
  repeated          | "EMAIL (EMAIL)"
  pasted_link       | "NAME <EMAIL<mailto:EMAIL>>"
  stale_link        | "NAME <EMAIL<mailto:old@x>>"
  old_after         | "EMAIL, old@x"
  old_before        | "old@x, NAME <EMAIL>"
  old_before_padded | "old@x, NAME < EMAIL >"
  old_after_link    | "NAME <mailto:EMAIL>, <old@x>"
  old_on_both_sides | "old@x <EMAIL> <old@x>"
  old_after_bracket | `"NAME <3 old@x" <EMAIL>`
  with_handle       | "@NAME EMAIL"
  name_only         | "NAME"
  empty_brackets    | "NAME <>"
  placeholder       | "NAME <unknown>"
}

table Mailbox | email: Str {
  ann         | "ann@x"
  other_ann   | "ann@y"
  tagged      | "ann+net@x"
}

data Mention { form: Form, name: samples.Who, mailbox: Mailbox, is_in_capitals: Bool }

fn Mention.written(self) -> Text {
  email = if @is_in_capitals { @mailbox.email.upper_ascii() } else { copy @mailbox.email }
  @form.text.replace("NAME", @name.name).replace("EMAIL", email)
}

fn Mention.known_by(self) -> Text {
  if @form.text.contains("EMAIL") { copy @mailbox.email } else { @written() }
}

test "people are told apart by their address, or else by all that's written" (
  mentions: List<Mention>,
) {
  found = parse(mentions.map(mention => "TITLE\nM: {mention.written()}\n").join(""))
  ids = found.sections.map(section => section.maintainers[0])
  for at, mention in mentions {
    expect found.people[ids[at]].label.lower_ascii().contains(mention.known_by())
    for other in 0..at {
      expect (ids[at] == ids[other]) == (mention.known_by() == mentions[other].known_by())
    }
  }
}

test "a line's other addresses aren't shown, skipped or preferred" (mentions: List<Mention>) {
  var found = parse(mentions.map(mention => "TITLE\nM: {mention.written()}\n").join(""))
  found.skip("old@x")
  found.prefer("old@x")
  expect found.preferred.is_empty() and not found.can_skip("old@x")
  for id: PersonId, person in found.people {
    expect not found.is_skipped(id)
    expect not "{person.name} {person.label} {person.in_header else ""}".contains("old@x")
  }
}

test "a person is skipped and preferred as the list shows them, or by any form of their address" (
  mention: Mention,
  value: Mention,
) {
  var found = parse("A\nM: {mention.written()}")
  person = found.sections[0].maintainers[0]
  (given, is_theirs) = each(
    (found.people[person].label, true),
    (
      value.written(),
      value.known_by() == mention.known_by() and not value.form.text.contains("old@x"),
    ),
  )
  found.skip(given)
  found.prefer(given)
  expect found.is_skipped(person) == is_theirs and found.preferred.has(person) == is_theirs
  expect found.can_skip(given) == is_theirs and found.can_prefer(given) == is_theirs
}

test "an empty value names nobody and claims nothing" {
  found = parse("\u{feff}A\nM:\nR: -\nF:")
  expect found.people.is_empty() and found.sections[0].includes.is_empty()
  expect found.sections[0].title == "A"
}

expect parse("\nF: net/") fails InvalidLine { number: 2, problem: :no_title }
expect parse("A\nF: a\nX: [[:no:]]") fails InvalidLine { number: 3, problem: :bad_pattern }

// Says what becomes of a line that's put between two sections' tags, and what's doubted.
fn reading_of(line: Str) -> Text {
  found = parse("NET\nF: net/\n{line}\nF: bus/") catch _ { return "refused" }
  titles = found.sections.map(section => section.title).join(", ")
  titles + found.doubts.map(doubt => " ({doubt.kind.name} at {doubt.number}?)").join("")
}

test reading_of {
  "X:Y BUS"                     => "NET, X:Y BUS (title at 3?)"
  "\nX:Y"                       => "NET, X:Y (title at 4?)"
  "\nM:N threads"               => "NET, M:N threads (title at 4?)"
  "F:README"                    => "NET (tag at 3?)"
  "S:Odd Fixes"                 => "NET (tag at 3?)"
  "\nF:fs/"                     => "NET (tag at 4?)"
  "\nX: Y BUS"                  => "NET (tag at 4?)"
  "\n BUS"                      => "NET (skipped at 4?)"
  "\n#9 BUS"                    => "NET (skipped at 4?)"
  "BUS\n X: bus/old/"           => "NET, BUS (skipped at 4?)"
  "X:fs/"                       => "NET"
  "\nM:ANN LEE <ANN@X>"         => "NET"
  "F: README"                   => "NET"
  "\n# A COMMENT\n\nX: fs/"     => "NET"
  "S: Maintained\n  but slowly" => "NET"
}

table Title        | text: Str {
  plain            | "NET"
  prose            | "Sound cards"
  like_exclusion   | "X:Y BUS"
  like_claim       | "F:1 CARS"
  like_person      | "M:N THREADS"
  like_unknown_tag | "I:O PORTS"
  with_colon       | "NFS: X: SERVER"
  one_letter       | "X"
}

table Tag | letter: Str | value: Str {
  ann     | "M"         | "Ann <ann@x>"
  bo      | "R"         | "bo@x"
  net     | "F"         | "net/"
  spaced  | "F"         | "my docs/*.[ch]"
  not_net | "X"         | "net/"
  not_bus | "X"         | "bus"
  status  | "S"         | "Odd Fixes"
  web     | "W"         | "https://x"
}

table Spacing | text: Str {
  tab         | "\t"
  space       | " "
  tight       | ""
}

// What may come between any two lines.
table Padding       | text: Str {
  nothing           | "\n"
  windows           | "\r\n"
  comment           | "\n# X: net/\n"
  underline         | "\n---\n"
  blank_and_comment | "\n \n# and\n"
}

data WrittenTag { tag: Tag, spacing: Spacing, padding: Padding }
type WrittenTags = List<WrittenTag> where 1 <= it.size <= 4
data WrittenSection { follows_blank: Bool, title: Title, padding: Padding, tags: WrittenTags }

test "each section reads back with its own lines, and no others" (written: List<WrittenSection>) {
  var text = ""
  for section in written {
    if section.follows_blank { text.add("\n") }
    text.add(section.title.text + section.padding.text)
    for line in section.tags {
      text.add("{line.tag.letter}:{line.spacing.text}{line.tag.value}{line.padding.text}")
    }
  }

  found = parse(text)
  expect found.sections.map(section => section.title)
    == written.map(section => copy section.title.text)
  for at, section in found.sections {
    tags = written[at].tags.map(line => line.tag)
    expect section.includes.map(pattern => pattern.text) == values_of(tags, "F")
    expect section.excludes.map(pattern => pattern.text) == values_of(tags, "X")
    expect names(found, section.maintainers) == if tags.has(:ann) { "Ann" } else { "" }
    expect names(found, section.reviewers) == if tags.has(:bo) { "bo@x" } else { "" }
  }
}

test "each tag of a section is read or warned of, wherever the section is" (
  has_introduction: Bool,
  sections: List<List<(Bool, Padding)>>,
) {
  var text = if has_introduction { "The tags are\n\n\tF: files\n" } else { "" }
  var numbers = List<Int>()  // Each tag claims the number of its line.
  for tags in sections {
    text.add("TITLE\n")
    for (is_indented, padding) in tags {
      number = text.count("\n") + 1
      numbers.push(number)
      text.add("{if is_indented { " " } else { "" }}F: {number}{padding.text}")
    }

    text.add("S: Maintained\n")
  }

  found = parse(text)
  claimed =
    found.sections.flat_map(section => section.includes.filter_map(one => one.text.to_int()))
  warned = found.doubts.map(doubt => doubt.number)
  expect sections.is_empty() or (claimed + warned).sorted() == numbers
}

fn values_of(tags: [Tag], letter: Str) -> List<Text> {
  tags.filter(tag => tag.letter == letter).map(tag => copy tag.value)
}

table Start | text: Str {
  title     | ""
  m         | "M:"
  r         | " R: <"
  f         | "F: "
  x         | "X:*"
}

test "any text is read or refused" (lines: List<(Start, Text)>) {
  text = lines.map(((start, rest)) => "{start.text}{rest}").join("\n")
  found = parse("TITLE\n{text}") catch _ { return }
  for section in found.sections {
    expect Set.of(section.people()).size == section.people().size
    expect section.people().all(person => not found.people[person].label.is_empty())
  }
}

test "ignoring a title drops the claims of its sections, and nothing else" {
  var found = parse("A\nM: ann\nF: a\nB\nM: bo\nF: b\nX: b/c\na\nF: d\nAB\nF: e")
  before = copy found
  expect found.ignore("A")
  expect found.sections.map(section => section.includes.size) == [0, 1, 0, 1]
  expect found.sections[1].excludes.size == 1
  expect found.sections.map(section => section.people())
    == before.sections.map(section => section.people())
}

test "a person is skipped by their address, however it's written" (
  mention: Mention,
  skip: Mailbox,
) {
  var found = parse("A\nM: {mention.written()}")
  found.skip(skip.email.upper_ascii())
  is_theirs = mention.known_by() == skip.email
  expect found.is_skipped(found.sections[0].maintainers[0]) == is_theirs
  expect found.can_skip(skip.email) == is_theirs
}

test "a line that doesn't say which address is theirs is skipped by just the first" {
  var found = parse("A\nM: a@x, B@x\nM: Cy <cy@x>, b@x")
  address = each("a@x", "b@x")
  found.skip(address)
  expect found.sections[0].people().map(person => found.is_skipped(person))
    == [address == "a@x", false]
}

test "an address prefers just the people whom it would skip" {
  var found = parse("A\nM: a@x, B@x\nM: Cy <cy@x>, b@x\nR: Di <unknown>\nL: dev@x\nL: cy@x")
  address = each("a@x", "b@x", "CY@x", "Di <unknown>", "Di", "dev@x", "")
  found.prefer(address)
  found.skip(address)
  skipped = found.sections[0].people().filter(person => found.is_skipped(person))
  expect found.preferred == Set.of(skipped)
  expect found.can_prefer(address) == not skipped.is_empty()
}

test "a mailing list is known by its line's first address" {
  found = parse("A\nL: Dev <Dev@x> (ask owner@x)\nL: none")
  expect found.can_skip("dev@X") and not found.can_skip(each("owner@x", "none", ""))
}

fn in_header(line: Str) -> Text {
  found = parse("A\n{line}")
  boxes = found.people.filter_map(person => person.mailbox())
    + found.sections[0].mailing_lists.filter_map(list => addresses.mailing_list_mailbox(list))
  expect boxes.all(one => one.text.lower_ascii().trim_suffix(">").ends_with(one.key))
  boxes.map(one => one.text).join(" and ")
}

test in_header {
  "M: Doe, Jane <Jane@x> (the docs)" => `"Doe, Jane" <Jane@x>`
  `M: Ann "Red" <ann@x>`             => `"Ann \"Red\"" <ann@x>`
  `M: "" <ann@x>`                    => "ann@x"
  "M: ann@x (Ann)"                   => "ann@x"
  "M: ann@x (ann@x)"                 => "ann@x"
  "M: ann@x, bo@x"                   => "ann@x"
  "M: bo@x, Ann <ann@x>"             => "Ann <ann@x>"
  "M: Ann (was bo@x) <ann@x>"        => "Ann was <ann@x>"
  "M: ANN@x <ann@x>"                 => `"ANN@x" <ann@x>`
  "M: ann@x\nR: Ann <ANN@x>"         => "Ann <ANN@x>"
  "M: Ann <unknown>"                 => ""
  "M: Ann <ann@>"                    => ""
  "L: Dev@x (moderated by bo@x)"     => "Dev@x"
  "L: The list <dev@x>"              => "dev@x"
  "L: one@x, <two@x>"                => "one@x"
  "L: https://x/archive/dev@x"       => ""
  "L: none"                          => ""
}
