import ./samples

fn names(atlas: Atlas, list: Shortlist) -> List<Text> {
  list.recipients.map(recipient => atlas.roster.people[recipient.person].name).sorted()
}

// Each word is a marked file, whose letters are its reviewers.
fn picked_for(files: Str) -> Text {
  var sections = "", paths = ""
  for at, people in files.words().list() {
    paths.add("{at}\n")
    sections.add("SECTION\nF: {at}\n")
    for person in people.chars { sections.add("M: {person}\n") }
  }

  atlas = samples.atlas_of(sections, paths)
  names(atlas, pick(atlas, atlas.tree.starting_with(""))).join("")
}

expect picked_for("") == ""

test "one person who reviews it all is better than one for each file" {
  expect picked_for("ax bx cx") == "x"
}

test "a tie goes to whoever is named first" { expect picked_for("cab") == "c" }

test "the busiest reviewer is left off if the others are needed anyway" {
  expect picked_for("xa xa xb xb a b") == "ab"
}

test "an early choice is dropped once later ones cover its files" {
  expect picked_for("xa xb ac bd") == "ab"
}

test "the list is complete and has nobody to spare, by the model" (
  sections: List<samples.SmallSection>,
  is_marked: [Bool; 5],
) {
  atlas = samples.small_atlas(sections)
  marked = atlas.tree.starting_with("").filter(file => is_marked[Int(file)])
  list = pick(atlas, marked)
  listed = names(atlas, list)
  var needed = Set<Text>()
  for file in marked {
    expected = samples.model_reviewers(sections, atlas.tree.paths[file])
    covering = listed.filter(name => expected.has(name))
    expect list.unowned.has(file) == expected.is_empty()
    expect covering.is_empty() == expected.is_empty()
    if covering is [only] { needed.add(only) }
  }

  expect needed.keys().sorted() == listed
}
