import ./samples

fn names(atlas: Atlas, list: Shortlist) -> List<Text> {
  list.recipients.map(recipient => atlas.roster.people[recipient.person].name).sorted()
}

fn reviewers_for(sections: Str) -> Text {
  atlas = samples.lettered_atlas(sections)
  samples.letters_of(names(atlas, pick(atlas, atlas.tree.starting_with(""))))
}

expect pick(samples.atlas_of("", ""), []) == Shortlist {}

test "one person who reviews it all is better than one for each file" {
  expect reviewers_for("1ax 2bx 3cx") == "x"
}

test "a tie goes to whoever is named first" { expect reviewers_for("1cab") == "c" }

test "the busiest reviewer is left off if the others are needed anyway" {
  expect reviewers_for("1xa 2xa 3xb 4xb 5a 6b") == "ab"
}

test "an early choice is dropped once later ones cover its files" {
  expect reviewers_for("1xa 2xb 3ac 4bd") == "ab"
}

test "the list is complete and has nobody to spare, by the model" (
  sections: List<samples.SmallSection>,
  is_marked: [Bool; 5],
) {
  atlas = samples.small_atlas(sections)
  marked = atlas.tree.starting_with("").filter(file => is_marked[Int(file)])
  list = pick(atlas, marked)
  listed = names(atlas, list)
  var needed = Set<Text>()
  for file in marked {
    expected = samples.model_reviewers(sections, atlas.tree.paths[file])
    covering = listed.filter(name => expected.has(name))
    expect list.unowned.has(file) == expected.is_empty()
    expect covering.is_empty() == expected.is_empty()
    if covering is [only] { needed.add(only) }
  }

  expect needed.keys().sorted() == listed
}

test "a preferred person who's written in two ways is left off once, or not at all" {
  sections = "A\nM: a@x (a@x)\nF: a\nB\nM: Ann <A@x>\nF: b"
  atlas = samples.atlas_of(sections, "a\nb", preferred: "a@x")
  expect pick(atlas, []).left_off(atlas.roster).size == 1
  expect pick(atlas, samples.files(atlas, each("a", "b"))).left_off(atlas.roster).is_empty()
}

test "a preference changes no file's reviewers, and is either met or reported" (
  sections: List<samples.SmallSection>,
  is_marked: [Bool; 5],
  skipped: samples.FewPeople,
  preferred: samples.FewPeople,
) {
  plain = samples.small_atlas(sections, skipped)
  atlas = samples.small_atlas(sections, skipped, preferred)
  marked = atlas.tree.starting_with("").filter(file => is_marked[Int(file)])
  list = pick(atlas, marked)
  expect atlas.owners == plain.owners and list.unowned == pick(plain, marked).unowned
  expect list == pick(samples.small_atlas(sections, skipped, preferred.reversed()), marked)

  known = preferred.filter(person => sections.any(section => section.people().has(person)))
  wanted = Set.of(known.map(person => copy person.name)).keys().sorted()
  missing = list.left_off(atlas.roster).map(person => atlas.roster.people[person].name).sorted()
  expect missing == wanted.filter(name => not names(atlas, list).has(name))
  if missing == wanted { expect list == pick(plain, marked) }
}
