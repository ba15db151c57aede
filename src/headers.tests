import ./line { printable }
import ./samples { SmallSection, Who }

fn mail_for(atlas: Atlas, marked: [FileId]) -> (Text, List<Text>) {
  found = address(atlas, marked, shortlist.pick(atlas, marked))
  unreached = found.unreached(atlas, marked).map(file => atlas.tree.paths[file])
  (printable(found.lines()), unreached)
}

fn mail_to(lines: Str) -> (Text, List<Text>) {
  atlas = samples.atlas_of("A\nF: a\n{lines}", "a")
  mail_for(atlas, samples.files(atlas, "a"))
}

test "a reviewer who's moved to To from Cc reviews the file there" {
  expect mail_to("M: Cy\nM: di@x\nL: dev@x") == ("To: di@x,\n    dev@x\n", [])
}

test "a file is unreached even if there's no header" { expect mail_to("M: Cy") == ("", ["a"]) }

test "a name can't add a line or an address" {
  expect mail_to("M: A\rBcc: b\x1b <ann@x>").0 == "To: \"A�Bcc: b�\" <ann@x>\n"
  expect mail_to("M: A\rBcc: b@x\x1b <ann@x>").0 == "To: A�Bcc <ann@x>\n"
}

test "someone whose address is written in two ways is mailed once" {
  atlas = samples.atlas_of("A\nM: a@x (a@x)\nF: a\nB\nM: Ann <A@x>\nF: b", "a\nb")
  expect mail_for(atlas, samples.files(atlas, "a b")) == ("To: Ann <A@x>\n", [])
}

// How each person is written, and how a header has them, were worked out by hand.
table written(person: Who) -> (Str, Str) {
  :ann => ("Ann <ann@x>", "Ann <ann@x>")
  :bo  => ("Okafor, Bo <bo@x> (docs)", `"Okafor, Bo" <bo@x>`)
  :cy  => ("cy", "")
  :di  => ("DI@x (Di)", "DI@x")
  :ed  => (`"E. \"Ed\"" <ed@x>`, `"E. \"Ed\"" <ed@x>`)
}

fn email_of(person: Who) -> Text {
  if person is :cy { "cy" } else { "{person.name}@x" }
}

table DrawnList | text: Str             | printed: Str {
  dev           | "dev@x (ask owner@x)" | "dev@x"
  dev_again     | "Developers <DEV@x>"  | "DEV@x"
  net           | "net@x"               | "net@x"
  personal      | "Ed@x"                | "Ed@x"
  nowhere       | "none"                | ""
}

type DrawnLists = List<DrawnList> where it.size <= 2
data DrawnSection { section: SmallSection, lists: DrawnLists }

fn drawn_atlas(drawn: [DrawnSection], skipped: [Text], preferred: [Text]) -> Atlas {
  var text = ""
  for one in drawn {
    text.add(one.section.written("TITLE", person => written(person).0))
    for list in one.lists { text.add("L: {list.text}\n") }
  }

  samples.atlas_of(text, samples.small_paths.join("\n"), skipped.join(" "), preferred.join(" "))
}

// A file's mergers would be its reviewers if only maintainers with addresses were named.
fn model_mergers(sections: [SmallSection], path: Str) -> List<Text> {
  merging = samples.without(sections, [:cy]).map(one => SmallSection { ..one, reviewers: [] })
  samples.model_reviewers(merging, path).map(name => "{name}@x")
}

fn email_in(entry: Str) -> Text { (entry.cut('<').1 else entry).trim_suffix(">").lower_ascii() }

fn model_header(name: Str, entries: [Text]) -> Text {
  if entries.is_empty() { "" } else { "{name}: {entries.join(",\n    ")}\n" }
}

// Many picks are right, so this takes the people from the program, and works out all the rest.
test "the headers agree with a model, and keep their rules" (
  drawn: List<DrawnSection>,
  is_marked: [Bool; 5],
  away: samples.FewPeople,
  is_dev_skipped: Bool,
  preferred: samples.FewPeople,
) {
  var skipped = away.map(person => email_of(person))
  if is_dev_skipped { skipped.push("dev@x") }
  atlas = drawn_atlas(drawn, skipped, each(List<Text>(), preferred.map(person => email_of(person))))
  sections = samples.without(drawn.map(one => one.section), away)
  files = atlas.tree.starting_with("").filter(file => is_marked[Int(file)])
  marked = files.map(file => atlas.tree.paths[file])
  (printed, unreached) = mail_for(atlas, files)

  listed = shortlist.pick(atlas, files).busiest_first().filter_map(one => {
    Who.all.first_where(person => email_of(person) == atlas.roster.people[one.person].key)
  })

  copied = drawn
    .flat_map(one => one.section.reviewers + one.section.maintainers)
    .filter(person => person is not :cy and not listed.has(person))
    .filter(person => printed.contains(written(person).1))
  var lists = List<Text>()
  for at, one in drawn {
    if marked.any(path => samples.model_claims(sections, path).any(found => found.0 == at)) {
      lists += one.lists
        .map(list => copy list.printed)
        .filter(list => not skipped.has(email_in(list)))
    }
  }

  var entries = List<Text>()
  for entry in (listed + copied).map(person => copy written(person).1) + lists {
    if entry != "" and not entries.any(other => email_in(other) == email_in(entry)) {
      entries.push(entry)
    }
  }

  addressed = listed.count(person => person is not :cy)
  in_to = if addressed == 0 { entries.size } else { addressed }
  expect printed == model_header("To", entries[..in_to]) + model_header("Cc", entries[in_to..])

  emails = entries.map(entry => email_in(entry))
  expect not emails.any(email => skipped.has(email))
  expect unreached == marked.filter(path => {
    not samples.model_reviewers(sections, path).any(name => emails[..in_to].has("{name}@x"))
  })

  var needed = Set<Text>()
  for path in marked {
    wanted = model_mergers(sections, path)
    reached = wanted.filter(email => emails.has(email))
    expect reached.is_empty() == wanted.is_empty()
    if reached is [only] { needed.add(only) }
  }

  // Someone whose address is a mailing list's would be there even if they were dropped.
  expect copied.all(person => {
    needed.has(email_of(person)) or lists.any(list => email_in(list) == email_of(person))
  })
}
