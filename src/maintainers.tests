fn names(found: Maintainers, people: [PersonId]) -> Text {
  people.map(person => found.people[person].name).join(", ")
}

test "a section has its people, lists, status and patterns" {
  found = parse(
    """
      NETWORKING
      R:\tBo <bo@example.org>
      M:\tAnn <ann@example.org>
      L:\tnet@example.org
      S:\tMaintained
      W:\thttps://example.org

      # Blank lines and comments don't end a section.
      F:\tnet/
        X:\tnet/wifi/
      N:\t[^a-z]net
      """.replace("\n", each("\n", "\r\n"))
  )
  [section] = found.sections else panic("expected one section")
  expect section.title == "NETWORKING" and section.status == "Maintained"
  expect names(found, section.people()) == "Ann, Bo"
  expect section.people().map(person => section.role_of(person)) == [:maintainer, :reviewer]
  expect section.mailing_lists == ["net@example.org"] and section.unapplied == ["N: [^a-z]net"]
  expect section.includes.map(pattern => pattern.text) == ["net/"]
  expect section.excludes.map(pattern => pattern.text) == ["net/wifi/"]
}

test "an introduction and its headings aren't sections" {
  found = parse("""
    List of maintainers
    ===================
    \tM: Mail patches to: FullName <address@domain>
    \tF: drivers/net/ all files in and below drivers/net

    Devices
    -------
    SOUND
    -----
    F: sound/
    VIDEO
    F: video/
    """)
  expect found.sections.map(section => section.title) == ["SOUND", "VIDEO"]
  expect found.people.is_empty()
}

test "one address is one person, however it's written" {
  found = parse("""
    A
    R: "Ann B. Cole" <ann@example.org> (the Rust parts)
    M: Annie <ANN@Example.org>
    B
    M: ann@example.org
    R: <ann@example.org>
    """)
  expect found.people
    == [Person { name: "Ann B. Cole", address: `"Ann B. Cole" <ann@example.org>` }]
  expect found.sections.all(
    section => section.maintainers.size == 1 and section.reviewers.is_empty()
  )
}

test "namesakes, and people with no address, are kept apart" {
  found = parse("A\nM: Ann <a@x>\nM: Ann <a@y>\nM: <b@x>\nM: @cy\nM: Di <>\nM: Ed <>")
  expect found.people.map(person => person.address).join(", ")
    == "Ann <a@x>, Ann <a@y>, b@x, @cy, Di <>, Ed <>"
}

test "an empty value names nobody and claims nothing" {
  found = parse("\u{feff}A\nM:\nR: -\nF:")
  expect found.people.is_empty() and found.sections[0].includes.is_empty()
  expect found.sections[0].title == "A"
}

expect parse("\nF: net/") fails InvalidLine { number: 2, problem: :no_title }
expect parse("A\nF: a\nX: [[:no:]]") fails InvalidLine { number: 3, problem: :bad_pattern }

table Start | text: Str {
  title     | ""
  m         | "M:"
  r         | " R: <"
  f         | "F: "
  x         | "X:*"
}

test "any text is read or refused" (lines: List<(Start, Text)>) {
  text = lines.map(((start, rest)) => "{start.text}{rest}").join("\n")
  found = parse("TITLE\n{text}") catch _ { return }
  for section in found.sections {
    expect Set.of(section.people()).size == section.people().size
    expect section.people().all(person => not found.people[person].address.is_empty())
  }
}
